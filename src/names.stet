// What homes and wires are called.
import bytes { Bytes }

pub type HomeId = Text where is_name(it)
pub type Transformer = Text where is_name(it)
pub type Phase = a | b | c

// One of a transformer's three supply wires, which is written as in "t1/a".
pub data Wire { transformer: Transformer, phase: Phase }

pub Wire is Bytes

pub Wire is Shown {
  fn text(self) -> Text { "{@transformer}/{@phase.name}" }
}

fn is_name(text: Str) -> Bool {
  1 <= text.size <= 64 and text.bytes.all(c => c is 'a'..='z' | '0'..='9' | '-' | '_' | '.')
}

// Case is ignored, so that one home can't be entered under two spellings.
pub fn parse_home(word: Str) -> HomeId? { HomeId.of(word.lower_ascii()) }
pub fn parse_transformer(word: Str) -> Transformer? { Transformer.of(word.lower_ascii()) }

pub fn parse_wire(word: Str) -> Wire? {
  lower = word.lower_ascii()
  (transformer, phase) = lower.cut('/')
  Wire { transformer: try Transformer.of(transformer), phase: try Phase.from_name(try phase) }
}

expect parse_home("Casa-12") == "casa-12"
expect parse_home(each("", "a b", "a/b", "x".repeat(65))) is none
expect parse_wire("T1/B") == Wire { transformer: "t1", phase: :b }
expect parse_wire(each("t1", "t1/", "/a", "t1/d", "t1/a/b")) is none
