// Deletes readings once they've left the window. They show when people are at home, so they aren't
// kept for longer than they're needed.
import tasks
import server/rules
import ./readings { minute_of }
import ./state { database }

const sweep_interval = 10m

// Other writers wait for a change, and after an outage every row of every home has expired.
const homes_per_change = 200

// Runs until it's canceled.
pub fn run() {
  loop {
    sweep() catch e {
      Log.line("can't delete old readings, and will try again: {e}")
    }

    if tasks.sleep(sweep_interval) is not :woke { return }
  }
}

fn sweep() {
  ids = database.state().homes.all().keys()
  for batch in ids.chunks(homes_per_change) {
    database.change(rules.no_caller(), (state, tx) => {
      for id in batch { state.remove_old_readings(id, minute_of(tx.now)) }
    })
  }
}
