import ./readings { Watts }
import ./wiring { Group }

fn wire(phase: Phase) -> Wire { Wire { transformer: "t1", phase } }

// Three homes on phase a, of which the verified one would be the best to move.
fn crowded_phase() -> List<Entry> {
  group = Group { number: 0, name: :named(wire(:a)) }
  [
    Entry { id: "anchor", group, placement: :verified(wire(:a)), watts: 1_000 },
    Entry { id: "bar", group, placement: :inferred(wire(:a)), watts: 980 },
    Entry { id: "shed", group, placement: :inferred(wire(:a)), watts: 20 },
  ]
}

fn alone_on(phase: Phase, watts: Watts?) -> Entry {
  Entry { id: HomeId("on-{phase.name}"), placement: :verified(wire(phase)), watts }
}

fn moves_among(entries: [Entry]) -> List<Text> {
  homes = entries.filter(entry => entry.placement is not :unassigned(_))
  unassigned = entries.filter(entry => entry.placement is :unassigned(_))
  suggest("t1", homes, unassigned).moves.map(move => "{move.home} to {move.to.name}")
}

fn moves_with(others: [Entry]) -> List<Text> { moves_among(crowded_phase() + others) }

// A home with this record adds nothing to an allowance on t1.
const elsewhere = Wire { transformer: "t2", phase: :a }

test "an empty phase is used when every home is placed, and the group keeps its verified home" {
  expect moves_with([]) == ["bar to b"]
}

test "a phase with no known home isn't taken for empty while any home is unassigned" {
  stray = Entry { id: "stray", recorded: elsewhere, placement: :unassigned(:tied), watts: 1_000 }
  expect moves_with([stray]).is_empty()
  expect moves_with([stray, alone_on(:c, 10)]) == ["bar to c"]
}

test "nothing is moved to a phase that may be carrying an unnamed group" {
  group = Group { number: 1, name: :unnamed }
  nameless = Entry {
    id: "nameless",
    recorded: elsewhere,
    group,
    placement: :unassigned(:unnamed),
    watts: 9_000,
  }

  expect moves_with([nameless, alone_on(:c, 10)]).is_empty()
}

test "nothing is moved to a phase whose only home's load isn't known" {
  expect moves_with([alone_on(:b, none)]) == ["bar to c"]

  // Here the gap is wide enough to cover the allowance.
  expect moves_among(homes_on(:a, [500, 500, 500, 500]) + [alone_on(:b, none), alone_on(:c, 2_000)])
    .is_empty()
}

// ## Allowances

// A named group of homes, which are called a0, a1 and so on.
fn homes_on(phase: Phase, watts: [Watts]) -> List<Entry> {
  group = Group { number: Int(phase), name: :named(wire(phase)) }
  List.filled_by(watts.size, i => Entry {
    id: HomeId("{phase.name}{i}"),
    group,
    placement: if i == 0 { :verified(wire(phase)) } else { :inferred(wire(phase)) },
    watts: watts[i],
  })
}

fn stray_of(watts: Watts?) -> Entry { Entry { id: "stray", placement: :unassigned(:tied), watts } }

test "a home in doubt counts whatever phase its record names" {
  stray = Entry { ..stray_of(1_000), recorded: each(none, wire(:a), wire(:b), wire(:c)) }
  expect moves_with([stray, alone_on(:c, 10)]).is_empty()
}

test "the smaller gap has to be over a tenth of the average phase's known load" {
  homes = homes_on(:a, [10_900, 100]) + homes_on(:b, [9_000]) + homes_on(:c, [10_000])
  expect moves_among(homes + [stray_of(999)]) == ["a1 to b"]
  expect moves_among(homes + [stray_of(1_000)]).is_empty()
}

test "an unknown load counts as the largest on the transformer, even if that's an export" {
  homes = homes_on(:a, [500, 500, 500, 500]) + [alone_on(:b, 0), stray_of(none)]
  expect moves_among(homes + homes_on(:c, [-1_450, 1_000, 1_000, 1_000])) == ["a1 to b"]
  expect moves_among(homes + homes_on(:c, [-1_451, 1_000, 1_000, 1_000])).is_empty()
}

test "the choice among the moves that qualify goes by the whole gap" {
  homes = homes_on(:a, [300, 500, 200]) + homes_on(:b, [0]) + homes_on(:c, [500])
  expect moves_among(homes + [stray_of(400)]) == ["a1 to b"]
}

test "an unknown load on the source only stops a move that an export could make useless" {
  homes = homes_on(:a, [500, 500, 500]) + [alone_on(:a, none)] + homes_on(:c, [500, 500])
  expect moves_among(homes + [alone_on(:b, 499)]) == ["a1 to b"]
  expect moves_among(homes + [alone_on(:b, 500)]).is_empty()
}

test "a transformer with no known load has no moves" {
  expect moves_among([alone_on(:a, none), stray_of(500)]).is_empty()
}

// ## Disputes

test "a disputed wire's load still counts toward the average phase's" {
  homes = homes_on(:a, [10_900, 100]) + homes_on(:b, [9_000])
  group = Group { number: 2, name: :disputed }
  expect moves_among(homes + [Entry { ..alone_on(:c, 39_999), group }]) == ["a1 to b"]
  expect moves_among(homes + [Entry { ..alone_on(:c, 40_000), group }]).is_empty()
}

// ## One wire's moves

fn moves_for(scope: Scope, entries: [Entry]) -> List<Text> {
  advise_for(scope, entries)
    .flat_map(advice => advice.moves.map(move => "{move.home} to {move.to.name}"))
}

// Phase a's move is to b, which b's own move lightens first. Without that, b carries 1,300 W.
fn chain(watts_on_a: Watts) -> List<Entry> {
  homes_on(:a, [Watts(watts_on_a - 200), 200]) + homes_on(:b, [600, 700]) + homes_on(:c, [0])
}

test "a wire keeps a move that narrows its gap at all, and not one that only reverses it" {
  for watts in [1_500, 1_501] {
    expect moves_for(:hillside, chain(Watts(watts))) == ["b1 to c", "a1 to b"]
  }

  expect moves_for(:wire(wire(:a)), chain(1_500)).is_empty()
  expect moves_for(:wire(wire(:a)), chain(1_501)) == ["a1 to b"]
}

test "a wire's move has to help by itself wherever the homes in doubt are" {
  for watts in [1_550, 1_551] {
    expect moves_for(:hillside, chain(Watts(watts)) + [stray_of(50)]) == ["b1 to c", "a1 to b"]
  }

  expect moves_for(:wire(wire(:a)), chain(1_550) + [stray_of(50)]).is_empty()
  expect moves_for(:wire(wire(:a)), chain(1_551) + [stray_of(50)]) == ["a1 to b"]
}
