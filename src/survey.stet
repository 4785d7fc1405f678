// Works out the wiring from what's saved at one moment. Nothing is cached, so a report reflects
// every change that was confirmed before it was asked for.
part survey_proof

import cores
import semaphore { Semaphore }
import ./names { HomeId, Wire }
import ./readings { average_watts, Minute, minute_of, needed_for_load, Reading }
import ./rejection { Rejection }
import ./state { database, MeterKey, State }
import ./traces { Trace }
import ./wiring { Entry, Facts }

// A survey holds a distance for every pair of homes, so surveys take turns.
pub shared port Turns = Semaphore

pub fn new_turns() -> Semaphore { Semaphore.new(1) }

// The marks are kept apart from the entries, so that only VISITS is ever shown them.
pub data Survey { entries: List<Entry>, skipped: Set<HomeId> }

pub fn run() -> Survey {
  claim if succeeds { result.entries.all_distinct(entry => entry.id) }
  claim if succeeds { wiring.named_groups_are_placed(result.entries) }
  claim if succeeds {
    any survey_now() returned some(survey) { identical(result, survey) }
  }

  survey = semaphore.with_permit(Turns, () => survey_now()) catch _ { fail Rejection.busy }
  survey else fail Rejection.busy
}

// Returns none if it was canceled. Meters are served while it runs.
fn survey_now() -> Survey? {
  claim if succeeds and result is some(survey) { survey.entries.all_distinct(entry => entry.id) }
  claim if succeeds and result is some(survey) { wiring.named_groups_are_placed(survey.entries) }

  // Nothing is changed between one step and the next.
  claim if succeeds and result is some(survey) {
    any gather_facts(_, _) returned homes { survey.entries == wiring.work_out(homes) }
  }

  // The marks come from the same state as the entries.
  claim if succeeds and result is some(survey) {
    any gather_facts(state, _) returned _ {
      every id: HomeId {
        survey.skipped.has(id) == (state.homes.row(id)?.is_skipped == true)
      }
    }
  }

  saved = database.state()
  now = minute_of(Clock.now())
  skipped = skipped_homes(saved)
  homes = try cores.compute(() => gather_facts(saved, now))
  Survey { entries: try cores.compute(() => wiring.work_out(homes)), skipped }
}

fn skipped_homes(saved: State) -> Set<HomeId> {
  claim every id: HomeId { result.has(id) == (saved.homes.row(id)?.is_skipped == true) }

  Set.of(saved.homes.all().to_list().filter(((_, home)) => home.is_skipped).map(((id, _)) => id))
}

fn gather_facts(saved: State, now: Minute) -> List<Facts> {
  // No home comes twice, and each comes with the verification that was saved for it.
  claim result.size == saved.homes.size()
  claim every i in 0..result.size {
    every j in 0..i { result[i].id != result[j].id }
  }

  claim every facts in result {
    saved.homes.row(facts.id) is some(home) and facts.verified == home.verified
  }

  // They come in the order of their names. Each has its own record and average load, and a trace
  // that comes from its readings and the time of its last move alone.
  claim every i in 0..result.size {
    saved.homes.entries()[i] is (id, home)
      and result[i].id == id
      and result[i].recorded == home.recorded
      and result[i].watts == average_watts(
        saved.recent_readings(id, now),
        needed_for_load(count_readings(saved, now)),
      )
      and identical(
        result[i].trace,
        trace_since(home.moved_at, saved.recent_readings(id, now), now),
      )
  }

  // A load is known just when its home has enough readings, beside all the others.
  claim every i in 0..result.size {
    (result[i].watts is not none)
      == readings.is_enough_for_load(count_readings(saved, now)[i], count_readings(saved, now))
  }

  needed = needed_for_load(count_readings(saved, now))
  saved.homes.all().to_list().map(((id, home)) => {
    recent = saved.recent_readings(id, now)
    Facts {
      id,
      recorded: home.recorded,
      verified: home.verified,
      trace: trace_since(home.moved_at, recent, now),
      watts: average_watts(recent, needed),
    }
  })
}

fn count_readings(saved: State, now: Minute) -> List<Size> {
  claim result.size == saved.homes.size()
  claim every i in 0..result.size {
    result[i] == saved.recent_readings(saved.homes.entries()[i].0, now).size
  }

  saved.homes.all().to_list().map(((id, _)) => saved.recent_readings(id, now).size)
}

// A moved home's earlier voltages would give its old neighbors the name of its new wire.
fn trace_since(moved_at: Minute?, recent: [Reading], now: Minute) -> Trace {
  Trace(
    recent.filter(reading => if moved_at is some(minute) { reading.minute > minute } else { true }),
    now,
  )
}
