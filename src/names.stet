// What homes are called.

pub type HomeId = Text where is_name(it)

fn is_name(text: Str) -> Bool {
  1 <= text.size <= 64 and text.bytes.all(c => c is 'a'..='z' | '0'..='9' | '-' | '_' | '.')
}

// Case is ignored, so that one home can't be entered under two spellings.
pub fn parse_home(word: Str) -> HomeId? { HomeId.of(word.lower_ascii()) }

expect parse_home("Casa-12") == "casa-12"
expect parse_home(each("", "a b", "a/b", "x".repeat(65))) is none
