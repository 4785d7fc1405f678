// Carries out an engineer's request. A write returns only once it's on disk.
import codec
import server/rules
import ./protocol { Request }
import ./state { database, MeterKey }

// Returns the reply.
pub fn run(request: Request) -> Text {
  match request {
    :add(id) => {
      key = new_key()
      database.change(rules.no_caller(), (state, _) => state.add_home(id, key))
      "OK {key}"
    }
  }
}

fn new_key() -> MeterKey { MeterKey(codec.hex(Random.bytes(16))) }
