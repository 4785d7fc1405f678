// Carries out an engineer's request. A write returns only once it's on disk.
import codec
import cores
import server/rules
import ./protocol { Request }
import ./readings { minute_of }
import ./rejection { Rejection }
import ./reports
import ./state { database, MeterKey, State }
import ./survey { Survey }
import ./visits

// Returns the reply.
pub fn run(request: Request) -> Text {
  // A report is made from a survey's own entries, in which no home comes twice.
  claim before reports.lines(_, entries) {
    entries.all_distinct(entry => entry.id)
      and last survey.run returned surveyed
      and surveyed.entries == entries
  }

  // So is VISITS, with the marks of that same survey.
  claim before visits.lines(entries, skipped, _) {
    visits.is_wiring_list(entries)
      and last survey.run returned surveyed
      and surveyed.entries == entries
      and surveyed.skipped == skipped
  }

  // A verification is made, replaced or withdrawn only when an engineer asks for just that.
  claim before State.verify(_, id, wire) { request == :verify(id, wire) }
  claim before State.note_move(_, id, wire, _) { request == :moved(id, wire) }
  claim before State.unverify(_, id) { request == :unverify(id) }
  claim before State.remove_home(_, id) { request == :remove(id) }

  // So is a mark set or cleared.
  claim before State.set_skipped(_, id, is_skipped) {
    request == if is_skipped { :skip(id) } else { :unskip(id) }
  }

  match request {
    :add(id) => save_with_new_key((state, key) => state.add_home(id, key))
    :rekey(id) => save_with_new_key((state, key) => state.set_key(id, key))
    :remove(id) => save(state => state.remove_home(id))
    :record(id, wire) => save(state => state.set_record(id, wire))
    :verify(id, wire) => save(state => state.verify(id, wire))
    :unverify(id) => save(state => state.unverify(id))
    :moved(id, wire) => {
      now = minute_of(Clock.now())
      save(state => state.note_move(id, wire, now))
    }
    :skip(id) => save(state => state.set_skipped(id, true))
    :unskip(id) => save(state => state.set_skipped(id, false))
    :report(report) => {
      entries = survey.run().entries
      listing(cores.compute(() => reports.lines(report, entries)) else fail Rejection.busy)
    }
    :visits(transformer) => {
      Survey { entries, skipped } = survey.run()
      lines = cores.compute(() => visits.lines(entries, skipped, transformer))
      listing(lines else fail Rejection.busy)
    }
  }
}

fn listing(lines: [Text]) -> Text { (["OK {lines.size}"] + lines).join("\n") }

fn save(apply: pure fn(edit State) fails Rejection uses nothing) -> Text {
  database.change(rules.no_caller(), (state, _) => apply(edit state))
  "OK"
}

fn save_with_new_key(apply: pure fn(edit State, MeterKey) fails Rejection uses nothing) -> Text {
  key = MeterKey(codec.hex(Random.bytes(16)))
  "{save(state => apply(edit state, key))} {key}"
}
