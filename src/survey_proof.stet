// Proves that a record, a key or a mark can't sway a survey. Nothing calls these functions, but
// `stet prove` checks their claims, so they aren't dead code. A claim can't make a call that edits
// the state, so each function makes its change between two surveys, and claims that they agree.
part of survey

// Entering, changing or clearing a record changes no home's wire or group in the next survey.
pub fn record_changes_nothing(edit saved: State, id: HomeId, record: Wire?, now: Minute) -> Bool
    fails nothing {
  claim result

  before = gather_facts(saved, now)
  saved.set_record(id, record) catch _ {}
  after = gather_facts(saved, now)

  proof wiring.records_are_ignored(before, after)
  ours = wiring.work_out(before)
  theirs = wiring.work_out(after)
  ours.size == theirs.size and every i in 0..ours.size {
    ours[i].id == theirs[i].id
      and ours[i].placement == theirs[i].placement
      and ours[i].group == theirs[i].group
  }
}

// A meter's key is a secret. The entries don't depend on it, so no report can give it away.
pub fn key_changes_nothing(edit saved: State, id: HomeId, key: MeterKey, now: Minute) -> Bool
    fails nothing {
  claim result

  before = gather_facts(saved, now)
  spec counts = count_readings(saved, now)
  saved.set_key(id, key) catch _ {}
  after = gather_facts(saved, now)
  prove identical(counts, count_readings(saved, now))
  prove identical(before, after)
  wiring.work_out(before) == wiring.work_out(after)
}

// The other five reports are made from the entries alone, so a mark changes none of them.
pub fn mark_changes_nothing(edit saved: State, id: HomeId, is_skipped: Bool, now: Minute) -> Bool
    fails nothing {
  claim result

  before = gather_facts(saved, now)
  spec counts = count_readings(saved, now)
  saved.set_skipped(id, is_skipped) catch _ {}
  after = gather_facts(saved, now)
  prove identical(counts, count_readings(saved, now))
  prove identical(before, after)
  wiring.work_out(before) == wiring.work_out(after)
}
