// Finds an event by its name, in a procedure or a log, and refuses a second spelling of a name.
import unicode
import ./procedure { Event }
import ./syntax { Problem }

pub type Directory {
  pub readonly names: List<Text> = [],
  events: Map<List<Char>, Event> = Map(),  // by the `key_of` its name
}
  claim every _, event in @events { event < @names.size }

// The parser claims this. As a claim of the type, it would have the log's proofs assume that
// `key_of` returns.
pub spec fn Directory.finds_every_name(self) -> Bool {
  every event, name in @names { @events.get(key_of(name)) == event }
}

pub fn Directory.new() -> Directory { Directory {} }

// These names have to have been declared, as a procedure's were.
pub fn Directory.of(names: [Text]) -> Directory {
  claim result.names == names

  var directory = Directory {}
  for name in names {
    directory.add(name) catch e { panic("{e.message}") }
  }

  directory
}

// Fails if the name is already here, however it's spelled.
pub fn Directory.add(edit self, name: Str) {
  key = key_of(name)
  if @events.has(key) {
    fail Problem { message: "there's already an event named {name}" }
  }

  @events[key] = @names.size
  @names.push(name)
}

// Returns none if there's no such name, and fails if it was declared with another spelling.
pub fn Directory.find(self, name: Str) -> Event? {
  claim if succeeds and result is some(event) { event < @names.size and @names[event] == name }

  event = try @events.get(key_of(name))
  if @names[event] != name {
    fail Problem { message: "{name} is typed another way where it's declared: copy it from there" }
  }

  event
}

// A name's key is the same however its accents were typed, and whether a glottal stop was typed as
// an apostrophe, an ʻokina or a modifier letter apostrophe.
fn key_of(name: Str) -> List<Char> {
  unicode.nfc(name).char_list().map(char => if char is '\u{2bb}' | '\u{2bc}' { '\'' } else { char })
}
