import ./samples { key }

// OpenSSL made this signature.
const signature = "ff1fd4bc692c349e998f984ae26bb8d5f6f7307cfd32373aabfff69c798d907d"
const sample = "{signature} casa 1800000059 126.5 -40"

fn is_genuine(bytes: [u8]) -> Bool { parse(bytes) is some(found) and found.is_signed_with(key) }

test "a datagram names its home and holds its readings" {
  found = parse(sample) else panic("the sample is well formed")
  expect found.home == "casa"
  expect found.is_signed_with(key)
  expect found.tag() == signature[..8]
  expect found.batch() == [Reading { minute: 30_000_000, volts: 126.5, watts: -40 }]
}

test "a change to any byte of the signed text is noticed" {
  var bytes = copy sample.bytes
  bytes[each(signature.size..sample.size)] ^= 1
  expect not is_genuine(bytes)
}

test "the start of a signature isn't enough" {
  expect not is_genuine(signature[..each(0, 2, 8, 62)] + sample[signature.size..])
}

test "one malformed reading spoils the batch" {
  rest = each(
    "",
    "60 127",
    "60 127 5 120",
    "-60 127 5",
    "99999999999999999999 127 5",
    "60 -1 5",
    "60 1000.01 5",
    "60 127.001 5",
    "60 NaN 5",
    "60 127 1000001",
    "60 127 5 120 127 0.5",
  )
  expect parse("00 casa {rest}") is some(found) and found.batch() is none
}
