// A meter's datagram, which is "SIGNATURE HOME" and then "TIME VOLTS WATTS" for each reading. The
// signature is the HMAC-SHA-256, in hex, of everything after the first space.
must only panic explicitly

import codec
import sha256
import ./names { HomeId }
import ./readings { Reading, Watts }
import ./state { MeterKey }

pub type Datagram { pub readonly home: HomeId, signature: List<u8>, signed_text: Text }

pub fn parse(bytes: [u8]) -> Datagram? {
  (hex, rest) = (try bytes.utf8()).cut(' ')
  signed_text = try rest
  home = try names.parse_home(try signed_text.words().first())
  Datagram { home, signature: try codec.from_hex(hex), signed_text }
}

pub fn Datagram.is_signed_with(self, key: MeterKey) -> Bool {
  sha256.hmac(key, @signed_text).matches(@signature)
}

// The start of the signature, which tells a meter which of its datagrams a reply is for.
pub fn Datagram.tag(self) -> Text { codec.hex(@signature.first_items(4)) }

// Returns none unless there's at least one reading, and all are well formed.
pub fn Datagram.batch(self) -> List<Reading>? {
  words = @signed_text.words().list()
  if words.size < 2 { return none }

  var batch = List<Reading>()
  for fields in words[1..].chunks(3) { batch.push(try parse_reading(fields)) }
  batch
}

fn parse_reading(fields: [Str]) -> Reading? {
  [seconds, volts, watts] = fields else return none
  Reading {
    minute: (try seconds.parse_digits(10)) / 60,
    volts: try readings.parse_volts(volts),
    watts: try Watts.of(try watts.to_int()),
  }
}
