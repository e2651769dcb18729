// Reads the server's replies.
import ./shop { grades, Section, Wood }

// One line of a reply. `words` has all that follow its keyword, and `fields` those with an `=`.
pub data Record { keyword: Text, words: List<Text>, fields: Map<Text, Text> }

pub fn Record.text(self, name: Str) -> Text { @fields.get(name) else panic("no field {name}") }

pub fn Record.int(self, name: Str) -> Int {
  @text(name).to_int() else panic("{name} isn't a number")
}

pub fn Record.wood(self, length_field: Str) -> Wood {
  rank = grades.find(@text("grade")) else panic("no such grade")
  Wood { length: @int(length_field), rank, section: @section() }
}

// Plain is never named in a reply.
pub fn Record.section(self) -> Section {
  name = @fields.get("section") else return :plain
  Section.all[1..].first_where(section => section.spelling == name) else panic("no such section")
}

pub fn read_reply(reply: Str) -> List<Record> {
  reply.lines().map(line => {
    words = line.words().list()
    var fields = Map<Text, Text>()
    for word in words {
      if word.cut('=') is (name, some(value)) { fields[name] = value }
    }

    Record { keyword: words[0], words: words[1..].map(word => copy word), fields }
  })
}

// Returns the word after ERR, or none if the request was carried out.
pub fn refusal(reply: [Record]) -> Text? {
  if reply[0].keyword == "ERR" { reply[0].words[0] } else { none }
}

pub fn only(records: [Record], keyword: Str) -> Record {
  [record] = records.filter(one => one.keyword == keyword) else panic("expected one {keyword}")
  record
}
