// Parses a line into a request. README.md lists the commands.
import ./order { Count }
import ./rack { OffcutId }
import ./refusal { Refusal }
import ./state { Ticket }
import ./wood { Grade, Length, plain, Section, Span }

pub type Request =
  | at_counter(CounterRequest)
  | at_saw(SawRequest)
  | accept(Ticket)
  | resume(Ticket)
  | leave
  | show_job(Ticket)
  | list_jobs(after: Ticket?)
  | help
  | prices
  | list_rack(after: OffcutId?, section: Section?)
  | save_offcut(length: Length, grade: Grade, section: Section)
  | discard_offcut(id: OffcutId)

pub type CounterRequest =
  | add(count: Count, length: Length, grade: Grade, section: Section)
  | remove(line: Int)
  | clear
  | list
  | quote

pub type SawRequest =
  | next
  | done(step: Int)
  | split(step: Int, sound: List<Span>)
  | out(step: Int)
  | cancel(step: Int)

table Command | usage: Str {
  add         | "ADD count length grade [section]"
  remove      | "REMOVE line"
  clear       | "CLEAR"
  list        | "LIST"
  quote       | "QUOTE"
  accept      | "ACCEPT ticket"
  resume      | "RESUME ticket"
  next        | "NEXT"
  done        | "DONE step"
  split       | "SPLIT step [length ...]"
  out         | "OUT step"
  cancel      | "CANCEL step"
  leave       | "LEAVE"
  job         | "JOB ticket"
  jobs        | "JOBS [after]"
  help        | "HELP"
  prices      | "PRICES"
  rack        | "RACK [after [section]]"
  save        | "SAVE length grade [section]"
  discard     | "DISCARD offcut"
}

pub fn help() -> List<Text> { Command.all.map(command => "USAGE {command.usage}") }

pub fn parse(line: [u8]) -> Request {
  words = (line.utf8() else fail Refusal.unknown).words().list()
  name = words.first() else fail Refusal.unknown
  command = Command.from_name(name.lower_ascii()) else fail Refusal.unknown
  match (command, words[1..]) {
    (:add, [count, length, grade]) =>
      :at_counter(:add(parse_count(count), parse_length(length), parse_grade(grade), plain))
    (:add, [count, length, grade, section]) => :at_counter(
      :add(parse_count(count), parse_length(length), parse_grade(grade), parse_section(section))
    )
    (:remove, [number]) => :at_counter(:remove(parse_number(number)))
    (:clear, []) => :at_counter(:clear)
    (:list, []) => :at_counter(:list)
    (:quote, []) => :at_counter(:quote)
    (:accept, [ticket]) => :accept(parse_ticket(ticket))
    (:resume, [ticket]) => :resume(parse_ticket(ticket))
    (:next, []) => :at_saw(:next)
    (:done, [step]) => :at_saw(:done(parse_number(step)))
    (:split, [step, ..]) =>
      :at_saw(:split(parse_number(step), words[2..].map(word => Span(parse_length(word)))))
    (:out, [step]) => :at_saw(:out(parse_number(step)))
    (:cancel, [step]) => :at_saw(:cancel(parse_number(step)))
    (:leave, []) => :leave
    (:job, [ticket]) => :show_job(parse_ticket(ticket))
    (:jobs, []) => :list_jobs(none)
    (:jobs, [after]) => :list_jobs(parse_ticket(after))
    (:help, []) => :help
    (:prices, []) => :prices
    (:rack, []) => :list_rack(none, none)
    (:rack, [after]) => :list_rack(OffcutId(parse_number(after)), none)
    (:rack, [after, section]) => :list_rack(OffcutId(parse_number(after)), parse_section(section))
    (:save, [length, grade]) => :save_offcut(parse_length(length), parse_grade(grade), plain)
    (:save, [length, grade, section]) =>
      :save_offcut(parse_length(length), parse_grade(grade), parse_section(section))
    (:discard, [id]) => :discard_offcut(OffcutId(parse_number(id)))
    else => fail Refusal.arguments
  }
}

fn parse_number(word: Str) -> Int { word.parse_digits(10) else fail Refusal.number }

fn parse_count(word: Str) -> Count {
  number = word.parse_digits(10) else fail Refusal.count
  Count.of(number) else fail Refusal.count
}

fn parse_length(word: Str) -> Length {
  number = word.parse_digits(10) else fail Refusal.length
  Length.of(number) else fail Refusal.length
}

fn parse_grade(word: Str) -> Grade { Grade.from_name(word.lower_ascii()) else fail Refusal.grade }

fn parse_section(word: Str) -> Section { Section.read(word) else fail Refusal.section }

fn parse_ticket(word: Str) -> Ticket { Ticket.of(word) else fail Refusal.ticket }
