// Works out the wiring from what's saved at one moment. Nothing is cached, so a report reflects
// every change that was confirmed before it was asked for.
import cores
import semaphore { Semaphore }
import ./readings { average_watts, Minute, minute_of }
import ./rejection { Rejection }
import ./state { database, State }
import ./traces { Trace }
import ./wiring { Entry, Facts }

// A survey holds a distance for every pair of homes, so surveys take turns.
pub shared port Turns = Semaphore

pub fn new_turns() -> Semaphore { Semaphore.new(1) }

pub fn run() -> List<Entry> {
  entries = semaphore.with_permit(Turns, () => survey_now()) catch _ { fail Rejection.busy }
  entries else fail Rejection.busy
}

// Returns none if it was canceled. Meters are served while it runs.
fn survey_now() -> List<Entry>? {
  saved = database.state()
  now = minute_of(Clock.now())
  homes = try cores.compute(() => gather_facts(saved, now))
  cores.compute(() => wiring.work_out(homes))
}

fn gather_facts(saved: State, now: Minute) -> List<Facts> {
  // No home comes twice, and each comes with the verification that was saved for it.
  claim result.size == saved.homes.size()
  claim every i in 0..result.size {
    every j in 0..i { result[i].id != result[j].id }
  }

  claim every facts in result {
    saved.homes.row(facts.id) is some(home) and facts.verified == home.verified
  }

  saved.homes.all().to_list().map(((id, home)) => {
    recent = saved.recent_readings(id, now)
    trace = Trace(recent.filter(reading => home.was_on_same_wire(reading.minute)), now)
    Facts {
      id,
      recorded: home.recorded,
      verified: home.verified,
      trace,
      watts: average_watts(recent),
    }
  })
}
