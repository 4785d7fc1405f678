import ./names { HomeId }
import ./readings { Watts }
import ./wiring { Group }

fn wire(phase: Phase) -> Wire { Wire { transformer: "t1", phase } }

// Three homes on phase a, of which the verified one would be the best to move.
fn crowded_phase() -> List<Entry> {
  group = Group { number: 0, name: :named(wire(:a)) }
  [
    Entry { id: "anchor", group, placement: :verified(wire(:a)), watts: 1_000 },
    Entry { id: "bar", group, placement: :inferred(wire(:a)), watts: 980 },
    Entry { id: "shed", group, placement: :inferred(wire(:a)), watts: 20 },
  ]
}

fn alone_on(phase: Phase, watts: Watts?) -> Entry {
  Entry { id: HomeId("on-{phase.name}"), placement: :verified(wire(phase)), watts }
}

fn moves_with(others: [Entry]) -> List<Text> {
  entries = crowded_phase() + others
  suggest("t1", entries, find_unplaced(entries)).map(move => "{move.home} to {move.to.name}")
}

test "an empty phase is used when every home is placed, and the group keeps its verified home" {
  expect moves_with([]) == ["bar to b"]
}

test "a phase with no known home isn't taken for empty while any home is unassigned" {
  stray = Entry { id: "stray", placement: :unassigned(:tied), watts: 1_000 }
  expect moves_with([stray]).is_empty()
  expect moves_with([stray, alone_on(:c, 10)]) == ["bar to c"]
}

test "nothing is moved to a phase that may be carrying an unnamed group" {
  group = Group { number: 1, name: :unnamed }
  nameless = Entry { id: "nameless", group, placement: :unassigned(:unnamed), watts: 9_000 }
  expect moves_with([nameless, alone_on(:c, 10)]).is_empty()
}

test "nothing is moved to a phase whose only meter is silent" {
  expect moves_with([alone_on(:b, none)]) == ["bar to c"]
}
