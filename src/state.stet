// What's saved. It holds only what people and meters have reported, and never a guess.
import server/saved_state
import server/store
import ./names { HomeId, Wire }
import ./readings { Hour, hour_of, Minute, Reading, window_start }
import ./rejection { Rejection }

pub const max_homes = 5_000

// The secret with which a home's meter signs its readings.
pub type MeterKey = Text where it.size == 32

pub data Home {
  key: MeterKey,
  recorded: Wire? = none,    // What the utility's records say, which may be wrong.
  verified: Wire? = none,    // What a crew found by hand.
  moved_at: Minute? = none,  // When a crew last put it on another wire.
  is_skipped: Bool = false,  // Whether VISITS should name another home, if it can.
}

// A row for each reading would take too much memory, and a row for each day too long to rewrite.
data HourOfReadings { in_order: List<Reading> = [] }

pub type State {
  pub readonly homes: store.Table<HomeId, Home> = store.Table(max_rows: max_homes),
  hours: store.Table<(HomeId, Hour), HourOfReadings> = store.Table(),
}

pub fn State.new() -> State { State {} }

pub State is store.Tables

pub State is saved_state.Stored {
  fn rules(_before: State, _after: State, edit _tx: saved_state.Tx) {}
}

pub const database = saved_state.Database<State>.new()

// ## Homes

pub fn State.add_home(edit self, id: HomeId, key: MeterKey) {
  claim @homes.differs_only_at(old @homes, id)
  claim if (old @homes).row(id) is not none { fails and identical(@homes, old @homes) }

  // A new home isn't verified or marked.
  claim if succeeds {
    @homes.row(id) is some(home) and home.verified is none and not home.is_skipped
  }

  if @homes.has(id) { fail Rejection.exists }
  if @homes.size() >= max_homes { fail Rejection.full }
  @homes.insert(id, Home { key })
}

pub fn State.remove_home(edit self, id: HomeId) {
  claim @homes.differs_only_at(old @homes, id)
  claim every key: (HomeId, Hour) {
    if key.0 != id { identical(@hours.row(key), (old @hours).row(key)) }
  }

  if not @homes.has(id) { fail Rejection.missing }
  @homes.remove(id)
  _ = @hours.remove_range(:under(id))
}

fn State.home(self, id: HomeId) -> Home { @homes.get(id) else fail Rejection.missing }

pub fn State.set_key(edit self, id: HomeId, key: MeterKey) {
  // Nothing changes but this home's key.
  claim identical(@hours, old @hours) and @homes.differs_only_at(old @homes, id)
  claim match (old @homes).row(id) {
    some(home) => succeeds and @homes.row(id) == Home { ..home, key }
    none => fails and identical(@homes, old @homes)
  }

  @homes.put(id, Home { ..@home(id), key })
}

pub fn State.set_record(edit self, id: HomeId, recorded: Wire?) {
  // Nothing changes but this home's record.
  claim identical(@hours, old @hours) and @homes.differs_only_at(old @homes, id)
  claim match (old @homes).row(id) {
    some(home) => succeeds and @homes.row(id) == Home { ..home, recorded }
    none => fails and identical(@homes, old @homes)
  }

  @homes.put(id, Home { ..@home(id), recorded })
}

pub fn State.set_skipped(edit self, id: HomeId, is_skipped: Bool) {
  // Nothing changes but this home's mark.
  claim identical(@hours, old @hours) and @homes.differs_only_at(old @homes, id)
  claim match (old @homes).row(id) {
    some(home) => succeeds and @homes.row(id) == Home { ..home, is_skipped }
    none => fails and identical(@homes, old @homes)
  }

  // With nothing to change, nothing is written, so a full disk doesn't get in the way.
  home = @home(id)
  if home.is_skipped != is_skipped { @homes.put(id, Home { ..home, is_skipped }) }
}

pub fn State.verify(edit self, id: HomeId, wire: Wire) {
  // One crew's finding never silently replaces another's.
  claim if (old @homes).row(id) is some(home) and home.verified is some(earlier) {
    @homes.row(id) is some(after) and after.verified == earlier
  }

  claim if succeeds { @homes.row(id) is some(after) and after.verified == wire }
  claim @homes.differs_only_at(old @homes, id)

  // It clears the home's mark, unless it's refused.
  claim if succeeds { @homes.row(id) is some(after) and not after.is_skipped }
  claim if fails { identical(@homes, old @homes) }

  home = @home(id)
  if home.verified is some(earlier) and earlier != wire { fail Rejection.verified }
  @homes.put(id, Home { ..home, verified: wire, is_skipped: false })
}

pub fn State.unverify(edit self, id: HomeId) {
  claim @homes.differs_only_at(old @homes, id)
  claim @homes.row(id)?.is_skipped == (old @homes).row(id)?.is_skipped

  @homes.put(id, Home { ..@home(id), verified: none })
}

// The crew that moved a home knows which wire it's on now.
pub fn State.note_move(edit self, id: HomeId, wire: Wire, now: Minute) {
  claim @homes.differs_only_at(old @homes, id)
  claim if succeeds {
    @homes.row(id) is some(after) and after.verified == wire and after.moved_at == now
  }

  claim if succeeds { @homes.row(id) is some(after) and not after.is_skipped }

  @homes.put(id, Home { ..@home(id), verified: wire, moved_at: now, is_skipped: false })
}

// ## Readings

// What became of a batch of readings.
pub data Tally { added: Size = 0, repeated: Size = 0, untimely: Size = 0 }

// The first reading for a minute is final, so a datagram that's repeated or replayed is harmless.
pub fn State.add_readings(
  edit self,
  id: HomeId,
  signed_with: MeterKey,
  batch: [Reading],
  now: Minute,
) -> Tally {
  // Nothing that a meter sends can change what was verified or recorded.
  claim identical(@homes, old @homes)

  // Nor can it change another home's readings.
  claim every key: (HomeId, Hour) {
    if key.0 != id { identical(@hours.row(key), (old @hours).row(key)) }
  }

  // Only the home's current key will do.
  claim succeeds == (@homes.row(id) is some(home) and home.key == signed_with)

  if @home(id).key != signed_with { fail Rejection.missing }
  var tally = Tally {}
  for reading in batch {
    if not reading.is_timely(now) {
      tally.untimely += 1
    } else if @add_reading(id, reading) {
      tally.added += 1
    } else {
      tally.repeated += 1
    }
  }

  tally
}

// Returns false if the home already has a reading for that minute.
fn State.add_reading(edit self, id: HomeId, reading: Reading) -> Bool {
  key = (id, hour_of(reading.minute))
  var hour = @hours.get(key) else HourOfReadings {}
  position = hour.in_order.partition_point(earlier => earlier.minute < reading.minute)
  if hour.in_order.get(position)?.minute == reading.minute { return false }
  hour.in_order.insert(position, reading)
  @hours.put(key, hour)
  true
}

// Returns the home's readings that are in the window, oldest first, and leaves out blackouts.
pub fn State.recent_readings(self, id: HomeId, now: Minute) -> List<Reading> {
  // Reports have no other way to the readings, so none of them sees a blackout.
  claim every reading in result { reading.volts >= 50 }

  var recent = List<Reading>()
  for row in @hours.all().under(id) { recent.extend(row.value().in_order) }
  recent.retain(reading => window_start(now) <= reading.minute <= now and not reading.is_blackout())
  recent
}

pub fn State.remove_old_readings(edit self, id: HomeId, now: Minute) {
  claim identical(@homes, old @homes)

  // No hour is touched whose last minute is under a day old.
  claim every key: (HomeId, Hour) {
    if 60 * key.1 + 59 > now - 24 * 60 { identical(@hours.row(key), (old @hours).row(key)) }
  }

  first_hour = hour_of(window_start(now))
  for key in @hours.all().under(id).before((id, first_hour)).keys() { @hours.remove(key) }
}
