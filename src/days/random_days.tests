// Draws days at the yard, and runs each through the real server and the model of the wood.
import random
import server/scenarios
import ./model { Event, Report, run_day, Stop, Terminal, Turn }
import ./shop { Cents, Few, Millimetres, Section, Shop, Supply, Wanted }

with scenarios

const usual_shop = Shop {
  kerf: 3,
  shortest_offcut: 300,
  fee: 50,
  supplies: [
    [supply(200, [2_400]), supply(320, [3_000, 2_400, 4_800]), supply(545, [2_400])],
    [supply(410, [3_000]), supply(600, [3_600, 4_800]), supply(900, [3_600])],
    [supply(0, []), supply(1_140, [2_400, 3_000]), supply(1_500, [2_000])],
  ],
}

const odd_shops: List<Shop> = [
  // Only the blade differs.
  Shop { ..usual_shop, kerf: 6 },
  // The blade takes nothing, and every leftover is saved.
  Shop { ..usual_shop, kerf: 0, shortest_offcut: 1, fee: 0 },
  // The blade often runs off the end of a board.
  Shop { ..usual_shop, kerf: 100, shortest_offcut: 50, supplies: [[supply(1, [400, 650]); 3]; 3] },
  // No leftover is saved, one grade isn't sold, and there's only plain.
  Shop {
    ..usual_shop,
    shortest_offcut: 5_000,
    supplies: [[supply(999, [5_000, 5_000]), supply(0, []), supply(0, [900])], none, none],
  },
  // Boards are so short that exact fits and ties are common.
  Shop { kerf: 1, shortest_offcut: 3, fee: 1, supplies: [[supply(100_500, [12, 7]); 3]; 3] },
  // The blade differs, and plain has left the yard file.
  Shop { ..usual_shop, kerf: 5, supplies: [none, usual_shop.supplies[1], usual_shop.supplies[2]] },
]

fn supply(per_metre: Cents, lengths: [Millimetres]) -> Supply { Supply { per_metre, lengths } }

test "a short day agrees with the wood" (turns: List<Turn>) {
  run_day(usual_shop, usual_shop, turns.map(turn => Event.turn(turn)))
}

test "a short day at any yard agrees with the wood" (shop: Shop, other: Shop, events: List<Event>) {
  run_day(shop, other, events)
}

// Generated days are mostly too short for the rack to fill, and for a job to hold several offcuts.
test "a long day agrees with the wood" {
  set_time_limit(120s)
  var rng = random.new(each(1, 2, 3))
  wares = Wares { longest: 2_400, section_count: each(1, 3) }
  run_day(usual_shop, usual_shop, List.filled_by(500, _ => random_event(edit rng, wares)))
}

test "a long day at an odd yard agrees with the wood" {
  set_time_limit(120s)
  shop = each(odd_shops)
  stocked = shop.supplies.filter_map(supplies => copy supplies)
  longest = stocked[0][0].lengths.max() else panic("economy is sold")
  wares = Wares { longest, section_count: if stocked.size == 1 { 1 } else { 3 } }
  var rng = random.new(each(4, 5))
  run_day(shop, usual_shop, List.filled_by(500, _ => random_event(edit rng, wares)))
}

// What a day's customers ask for. They use the first `section_count` sections.
data Wares { longest: Millimetres, section_count: Few }

fn random_event(edit rng: random.Rng, wares: Wares) -> Event {
  match rng.below(20) {
    0 | 1 => :save(1 + rng.below(wares.longest), rng.below(3), random_section(edit rng, wares))
    2 | 3 => :discard(u8(rng.below(12)))
    4 => :resume(random_terminal(edit rng), u8(rng.below(256)))
    5 => :race(u8(rng.below(256)), random_report(edit rng), random_report(edit rng))
    6 => :restart(Stop.all[rng.below(3)], u8(rng.below(2)))
    else => :turn(random_turn(edit rng, wares))
  }
}

fn random_turn(edit rng: random.Rng, wares: Wares) -> Turn {
  Turn {
    terminal: random_terminal(edit rng),
    lines: [
      random_line(edit rng, wares),
      random_line(edit rng, wares),
      random_line(edit rng, wares),
    ],
    report: random_report(edit rng),
  }
}

fn random_section(edit rng: random.Rng, wares: Wares) -> Section {
  Section.all[rng.below(wares.section_count)]
}

fn random_terminal(edit rng: random.Rng) -> Terminal {
  if rng.below(2) == 0 { :left } else { :right }
}

fn random_report(edit rng: random.Rng) -> Report {
  match rng.below(13) {
    0 => :cancel
    1 => :done_twice
    2..=4 => :split(rng.below(101), rng.below(101))
    5..=7 => :out
    else => :done
  }
}

fn random_line(edit rng: random.Rng, wares: Wares) -> Wanted {
  Wanted {
    count: 1 + rng.below(3),
    length: 1 + rng.below(wares.longest),
    rank: rng.below(3),
    section: random_section(edit rng, wares),
  }
}
