// What engineers and meters send in a scene. Ana's connection is used unless another is named.
import codec
import sha256
import server/scenarios { checkpoint, udp_connect_to, write_bytes }

pub const port = 8090

// ## Engineers

pub fn token_of(engineer: Str) -> Text { "a-long-token-for-{engineer}" }

// Opens a connection that has the engineer's name.
pub fn sign_in(engineer: Str) {
  expect send("AUTH {token_of(engineer)}", engineer) == "OK {engineer}"
}

// Returns the reply, which is empty if there wasn't one. The connection stays open.
pub fn send(request: Str, connection: Str = "ana") -> Text {
  write_bytes(connection, "{request}\n", 10s).bytes().utf8_lossy().trim_end()
}

// Each of these changes has to be accepted.
pub fn send_all(requests: [Str], connection: Str = "ana") {
  for request in requests { expect send(request, connection) == "OK" }
}

// Returns the key for the home's meter.
pub fn add_home(home: Str, connection: Str = "ana") -> Text {
  send("ADD {home}", connection).strip_prefix("OK ") else panic("the home wasn't added")
}

// Asks for a report, and returns its lines. They have to follow an "OK" that counts them.
pub fn report(request: Str, connection: Str = "ana") -> List<Text> {
  reply = send(request, connection)
  var lines = reply.split('\n').map(line => "{line}")
  heading = lines.remove(0)
  expect heading == "OK {lines.size}"
  lines
}

// ## Meters

// Sends a signed datagram from the home's meter, and returns the reply without its tag. The socket
// has the home's name, unless another is given.
pub fn send_readings(home: Str, key: Str, readings: Str, socket: Str? = none) -> Text {
  text = "{home} {readings}"
  signature = codec.hex(sha256.hmac(key, text).to_send())
  udp_connect_to(socket else home, port)
  reply = write_bytes(socket else home, "{signature} {text}", 5s).bytes().utf8_lossy()
  reply.trim_end().replace(" {signature[..8]}", "")
}

// The server's date, as a meter writes it.
pub fn seconds_now() -> Int { checkpoint().at / 1_000 }
