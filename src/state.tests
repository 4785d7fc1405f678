import ./samples { key, now }

fn state_with(homes: [HomeId]) -> State {
  var state = State {}
  for id in homes { state.add_home(id, key) }
  state
}

fn at(minutes: [Minute], watts: readings.Watts = 100) -> List<Reading> {
  minutes.map(minute => Reading { minute, volts: 127, watts })
}

test "readings come back in order, and the first for each minute is the one that's kept" {
  var state = state_with(["casa", "casa-2"])
  expect state.add_readings("casa", key, at([now, now - 61, now - 5, now]), now)
    == Tally { added: 3, repeated: 1 }
  expect state.add_readings("casa", key, at([now - 5], watts: 999), now) == Tally { repeated: 1 }
  expect state.recent_readings("casa", now) == at([now - 61, now - 5, now])
  expect state.recent_readings("casa-2", now).is_empty()
}

test "the order in which readings arrive makes no difference" (ages: List<u8>) {
  var state = state_with(["casa"]), minutes = ages.map(age => now - Int(age))
  _ = state.add_readings("casa", key, at(minutes), now)
  minutes.sort()
  minutes.dedup()
  expect state.recent_readings("casa", now) == at(minutes)
}

test "a reading is dropped if it's a day old or well ahead, and one just ahead waits its turn" {
  var state = state_with(["casa"])
  expect state.add_readings("casa", key, at([now - 1_440, now - 1_439, now + 2, now + 3]), now)
    == Tally { added: 2, untimely: 2 }
  expect state.recent_readings("casa", now) == at([now - 1_439])
  expect state.recent_readings("casa", now + 2) == at([now + 2])
}

test "an hour's readings are deleted once all of it has left the window" {
  var state = state_with(["casa", "casa-2"])
  for id in state.homes.all().keys() { _ = state.add_readings(id, key, at([now - 1, now]), now) }
  state.remove_old_readings("casa-2", now + 1_438)
  expect state.recent_readings("casa-2", now) == at([now - 1, now])
  state.remove_old_readings("casa-2", now + 1_439)
  expect state.recent_readings("casa-2", now) == at([now])
  expect state.recent_readings("casa", now) == at([now - 1, now])
}

test "a home that's removed and added again starts with no readings" {
  var state = state_with(["casa", "casa-2"])
  for id in state.homes.all().keys() { _ = state.add_readings(id, key, at([now - 90, now]), now) }
  state.remove_home("casa")
  expect state.add_readings("casa", key, at([now]), now) fails :missing
  state.add_home("casa", key)
  expect state.recent_readings("casa", now).is_empty()
  expect state.recent_readings("casa-2", now).size == 2
}

test "there's room for 5,000 homes" {
  var state = state_with(List.filled_by(5_000, i => HomeId("casa-{i}")))
  expect state.add_home("one-more", key) fails :full
}
