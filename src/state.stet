// What's saved. It holds only what people and meters have reported, and never a guess.
import server/saved_state
import server/store
import ./names { HomeId, Wire }
import ./rejection { Rejection }

const max_homes = 5_000

// The secret with which a home's meter signs its readings.
pub type MeterKey = Text where it.size == 32

pub data Home {
  key: MeterKey,
  recorded: Wire? = none,  // What the utility's records say, which may be wrong.
  verified: Wire? = none,  // What a crew found by hand.
}

pub type State { pub readonly homes: store.Table<HomeId, Home> = store.Table(max_rows: max_homes) }

pub State is store.Tables

pub State is saved_state.Stored {
  fn rules(_before: State, _after: State, edit _tx: saved_state.Tx) {}
}

pub const database = saved_state.Database<State>.new()

pub fn State.add_home(edit self, id: HomeId, key: MeterKey) {
  if @homes.has(id) { fail Rejection.exists }
  if @homes.size() >= max_homes { fail Rejection.full }
  @homes.insert(id, Home { key })
}

pub fn State.remove_home(edit self, id: HomeId) {
  if not @homes.has(id) { fail Rejection.missing }
  @homes.remove(id)
}

fn State.home(self, id: HomeId) -> Home { @homes.get(id) else fail Rejection.missing }

pub fn State.set_key(edit self, id: HomeId, key: MeterKey) {
  @homes.put(id, Home { ..@home(id), key })
}

pub fn State.set_record(edit self, id: HomeId, recorded: Wire?) {
  @homes.put(id, Home { ..@home(id), recorded })
}

pub fn State.verify(edit self, id: HomeId, wire: Wire) {
  // One crew's finding never silently replaces another's.
  claim if (old @homes).row(id) is some(home) and home.verified is some(earlier) {
    @homes.row(id) is some(after) and after.verified == earlier
  }

  claim if succeeds { @homes.row(id) is some(after) and after.verified == wire }

  home = @home(id)
  if home.verified is some(earlier) and earlier != wire { fail Rejection.verified }
  @homes.put(id, Home { ..home, verified: wire })
}

pub fn State.unverify(edit self, id: HomeId) {
  @homes.put(id, Home { ..@home(id), verified: none })
}
