// Parses an engineer's line into a request. README.md lists the commands.
import ./names { HomeId }
import ./rejection { Rejection }

pub type Request = | add(HomeId)

pub fn parse(line: [u8]) -> Request {
  text = line.utf8() else fail Rejection.unknown
  match text.words().list()[..] {
    ["ADD", home] => :add(parse_home(home))
    ["ADD", ..] => fail Rejection.args
    else => fail Rejection.unknown
  }
}

fn parse_home(word: Str) -> HomeId { names.parse_home(word) else fail Rejection.bad }
