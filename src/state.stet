// What's saved.
import server/saved_state
import server/store
import ./names { HomeId }
import ./rejection { Rejection }

const max_homes = 5_000

// The secret with which a home's meter signs its readings.
pub type MeterKey = Text where it.size == 32

pub data Home { key: MeterKey }

pub type State { pub readonly homes: store.Table<HomeId, Home> = store.Table(max_rows: max_homes) }

pub State is store.Tables

pub State is saved_state.Stored {
  fn rules(_before: State, _after: State, edit _tx: saved_state.Tx) {}
}

pub const database = saved_state.Database<State>.new()

pub fn State.add_home(edit self, id: HomeId, key: MeterKey) {
  if @homes.has(id) { fail Rejection.exists }
  if @homes.size() >= max_homes { fail Rejection.full }
  @homes.insert(id, Home { key })
}
