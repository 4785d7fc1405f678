// Parses an engineer's line into a request. README.md lists the commands.
import ./moves { Scope }
import ./names { HomeId, Transformer, Wire }
import ./rejection { Rejection }
import ./reports { Report }

pub type Request =
  | add(HomeId)
  | remove(HomeId)
  | rekey(HomeId)
  | record(HomeId, Wire?)
  | verify(HomeId, Wire)
  | unverify(HomeId)
  | moved(HomeId, Wire)
  | skip(HomeId)
  | unskip(HomeId)
  | report(Report)
  | visits(Transformer?)

pub fn parse(line: [u8]) -> Request {
  text = line.utf8() else fail Rejection.unknown
  match text.words().list()[..] {
    ["ADD", home] => :add(parse_home(home))
    ["REMOVE", home] => :remove(parse_home(home))
    ["REKEY", home] => :rekey(parse_home(home))
    ["RECORD", home, "-"] => :record(parse_home(home), none)
    ["RECORD", home, wire] => :record(parse_home(home), parse_wire(wire))
    ["VERIFY", home, wire] => :verify(parse_home(home), parse_wire(wire))
    ["UNVERIFY", home] => :unverify(parse_home(home))
    ["MOVED", home, wire] => :moved(parse_home(home), parse_wire(wire))
    ["SKIP", home] => :skip(parse_home(home))
    ["UNSKIP", home] => :unskip(parse_home(home))
    ["WIRING"] => :report(:wiring)
    ["GROUPS"] => :report(:groups)
    ["SUSPECTS"] => :report(:suspects)
    ["LOADS"] => :report(:loads)
    ["MOVES"] => :report(:moves(:hillside))
    ["MOVES", place] => :report(:moves(parse_scope(place)))
    ["VISITS"] => :visits(none)
    ["VISITS", transformer] => :visits(parse_transformer(transformer))
    [word, ..] if is_command(word) => fail Rejection.args
    else => fail Rejection.unknown
  }
}

fn is_command(word: Str) -> Bool {
  word is "ADD" | "REMOVE" | "REKEY" | "RECORD" | "VERIFY" | "UNVERIFY" | "MOVED" | "SKIP"
    | "UNSKIP" | "WIRING" | "GROUPS" | "SUSPECTS" | "LOADS" | "MOVES" | "VISITS"
}

fn parse_home(word: Str) -> HomeId { names.parse_home(word) else fail Rejection.bad }
fn parse_wire(word: Str) -> Wire { names.parse_wire(word) else fail Rejection.bad }

fn parse_transformer(word: Str) -> Transformer {
  names.parse_transformer(word) else fail Rejection.bad
}

fn parse_scope(word: Str) -> Scope {
  if word.has('/') { :wire(parse_wire(word)) } else { :transformer(parse_transformer(word)) }
}
