// Parses a line into a request.
import ./parts { Kind, PartName }
import ./refusal { Refusal }

pub type Request = add(name: PartName, kind: Kind) | mark(name: PartName, kind: Kind) | query(Query)

pub type Query = parts(after: PartName?)

pub table Verb | form: Str {
  add          | "ADD name product|part"
  mark         | "MARK name product|part"
  parts        | "PARTS [after-name]"
}

// A line whose first word is a command. Its arguments haven't been checked yet.
pub data Command { verb: Verb, arguments: List<Text> }

pub fn split(line: [u8]) -> Command? {
  words = (try line.utf8()).words().list()
  verb = try Verb.from_name((try words.first()).lower_ascii())
  Command { verb, arguments: words[1..].map(word => copy word) }
}

pub fn parse(command: Command) -> Request {
  match (command.verb, command.arguments[..]) {
    (:add, [name, kind]) => :add(parse_name(name), parse_kind(kind))
    (:mark, [name, kind]) => :mark(parse_name(name), parse_kind(kind))
    (:parts, []) => :query(:parts(none))
    (:parts, [after]) => :query(:parts(parse_name(after)))
    else => fail Refusal.usage(command.verb.form)
  }
}

fn parse_name(word: Str) -> PartName { PartName.of(word) else fail Refusal.bad("name") }

fn parse_kind(word: Str) -> Kind { Kind.from_name(word) else fail Refusal.bad("kind") }
