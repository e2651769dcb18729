// The offcut rack, which holds the saved offcuts that no job has claimed.
import server/store
import ./refusal { Refusal }
import ./wood { Grade, Length, plain, Section, SectionKey }

// The number that's written on an offcut. They count from 1, and none is used twice.
pub type OffcutId = distinct Int

pub data Offcut { id: OffcutId, grade: Grade, length: Length, section: Section = plain }

data Row { grade: Grade, length: Length, section: Section = plain }

data RowIndexes { section: store.Index<SectionKey> }

RowIndexes is store.Indexes<OffcutId, Row> {
  fn add_keys(edit self, _id: OffcutId, row: Row) { @section.add(row.section.key()) }
}

pub type Rack {
  rows: store.Table<OffcutId, Row, store.InMemory, RowIndexes> = store.Table(),
  pub readonly ids_given: Size = 0,
}

pub Rack is store.Tables

// The offcut is on the rack, with just that id, grade, length and section.
pub spec fn Rack.holds(self, offcut: Offcut) -> Bool {
  @rows.row(offcut.id) is some(row)
    and row.grade == offcut.grade
    and row.length == offcut.length
    and row.section == offcut.section
}

// How many places the id may be in besides the rack. That's 1 if it has been given out and isn't on
// the rack. It would be -1 if the rack had an id that was never given out.
pub spec fn Rack.places_left(self, id: OffcutId) -> Int {
  Int(1 <= Int(id) <= @ids_given) - Int(@rows.row(id) is not none)
}

pub fn Rack.new() -> Rack { Rack {} }

// Numbers a new offcut, and puts it on the rack.
pub fn Rack.save(edit self, grade: Grade, length: Length, section: Section) -> Offcut {
  claim result.grade == grade and result.length == length and result.section == section

  // Its id is above all that were given before.
  claim Int(result.id) == @ids_given and @ids_given == old @ids_given + 1
  claim not (old self).holds(result)
  claim every other: Offcut {
    @holds(other) == ((old self).holds(other) or other == result)
  }

  @ids_given += 1
  id = OffcutId(@ids_given)
  @rows.insert(id, Row { grade, length, section })
  Offcut { id, grade, length, section }
}

pub fn Rack.discard(edit self, id: OffcutId) {
  claim succeeds == (old self).has(id) and @ids_given == old @ids_given
  claim every other: Offcut {
    @holds(other) == ((old self).holds(other) and other.id != id)
  }

  if not @rows.has(id) { fail Refusal.no_offcut }
  @rows.remove(id)
}

// Takes an offcut off the rack for a job, so that no other job can be given it.
pub fn Rack.hand_out(edit self, offcut: Offcut) {
  require @rows.get(offcut.id) == Row.of_offcut(offcut)
  claim (old self).holds(offcut) and @ids_given == old @ids_given
  claim every other: Offcut {
    @holds(other) == ((old self).holds(other) and other != offcut)
  }

  @rows.remove(offcut.id)
}

// Returns an offcut that was handed out, and is still whole.
pub fn Rack.put_back(edit self, offcut: Offcut) {
  claim not (old self).holds(offcut) and @ids_given == old @ids_given
  claim every other: Offcut {
    @holds(other) == ((old self).holds(other) or other == offcut)
  }

  @rows.insert(offcut.id, Row.of_offcut(offcut))
}

pub fn Rack.has(self, id: OffcutId) -> Bool { @rows.has(id) }

pub fn Rack.get(self, id: OffcutId) -> Offcut? { @rows.get(id)?.with_id(id) }

// Returns whether `rule` holds for each offcut that was put on the rack since `before`, or altered.
pub fn Rack.all_added(self, before: Rack, rule: fn(OffcutId) -> Bool) -> Bool {
  @rows.all_changes(before.rows, (id, _, now) => now is none or rule(id))
}

// Returns whether `rule` holds for each offcut that was taken off the rack since `before`.
pub fn Rack.all_removed(self, before: Rack, rule: fn(OffcutId) -> Bool) -> Bool {
  @rows.all_changes(before.rows, (id, _, now) => now is not none or rule(id))
}

// Returns whether the id was first given out since `before`.
pub fn Rack.is_new(self, before: Rack, id: OffcutId) -> Bool {
  before.ids_given < Int(id) <= @ids_given
}

// Returns one section's offcuts in the order of their ids.
pub fn Rack.offcuts(self, section: Section) -> List<Offcut> {
  claim every offcut: Offcut {
    result.count_of(offcut) == Int(@holds(offcut) and offcut.section == section)
  }

  // A row takes about ten times as long to reach through the index, so a section that has much of
  // the rack is quicker to pick out of it all.
  if @rows.count_by(it => it.section, section.key()) <= @rows.size() / 10 {
    return @offcuts_by_index(section)
  }

  var offcuts = @all_offcuts()
  offcuts.retain(offcut => offcut.section == section)
  offcuts
}

fn Rack.all_offcuts(self) -> List<Offcut> {
  claim every offcut: Offcut { result.count_of(offcut) == Int(@holds(offcut)) }

  @rows.all().map(row => row.value().with_id(row.key()))
}

fn Rack.offcuts_by_index(self, section: Section) -> List<Offcut> {
  claim every offcut: Offcut {
    result.count_of(offcut) == Int(@holds(offcut) and offcut.section == section)
  }

  ids = @rows.all_with_key(it => it.section, section.key()).keys()
  prove every id: OffcutId { ids.count_of(id) <= 1 }
  prove every id: OffcutId {
    ids.has(id) == (@rows.row(id) is some(row) and row.section == section)
  }

  var offcuts = List<Offcut>()
  for done, id in ids {
    invariant every offcut: Offcut {
      offcuts.count_of(offcut) == if @holds(offcut) { ids[..done].count_of(offcut.id) } else { 0 }
    }

    offcuts.push(@get(id) else panic("the index has only the rack's ids"))
  }

  offcuts
}

// Returns the first `count` offcuts whose numbers are above `after`, of one section or of them all.
pub fn Rack.page(self, after: OffcutId?, count: Size, section: Section?) -> List<Offcut> {
  rows = if section is some(one) {
    @rows.all_with_key(it => it.section, one.key()).after(after).limit(count).to_list()
  } else {
    @rows.all().after(after).limit(count).to_list()
  }

  rows.map(((id, row)) => row.with_id(id))
}

fn Row.of_offcut(offcut: Offcut) -> Row {
  Row { grade: offcut.grade, length: offcut.length, section: offcut.section }
}

fn Row.with_id(self, id: OffcutId) -> Offcut {
  Offcut { id, grade: @grade, length: @length, section: @section }
}
