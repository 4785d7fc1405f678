const no_doubt = Doubt { unassigned_watts: 0, unknown_watts: [0; 3] }

// Returns the totals at the start and after each move, when any home may go to any phase.
fn steps(homes: [(Phase, Watts)]) -> List<Totals> {
  var totals: Totals = [0, 0, 0], possible = List<Move>()
  for i, (from, watts) in homes {
    totals[Int(from)] += watts
    for to in Phase.all {
      possible.push(Move { home: HomeId("h{i}"), watts, from, to })
    }
  }

  var history: List<Totals> = [totals]
  for move in choose(totals, no_doubt, possible) {
    totals[Int(move.from)] -= move.watts
    totals[Int(move.to)] += move.watts
    history.push(totals)
  }

  history
}

test "one well chosen home is moved instead of several small ones" {
  expect steps([(:a, 100), (:a, 200), (:a, 300), (:a, 700), (:b, 1_000), (:c, 700)])
    == [[1_300, 1_000, 700], [1_000, 1_000, 1_000]]
}

test "homes that are all on one phase are spread over three" {
  history = steps(List.filled(9, (Phase.a, Watts(500))))
  expect history.size == 7
  expect history[6] == [1_500, 1_500, 1_500]
}

test "no crew is sent for a small gap, a small gain or a swap of places" {
  expect steps([(:a, 100), (:a, 5_000), (:b, 4_800), (:c, 4_800)]).size == 1
  expect steps([(:a, 49), (:a, 5_000)]).size == 1
  expect steps([(:a, 5_000)]).size == 1
}

fn spread(totals: Totals) -> Int {
  in_order = totals.sorted()
  in_order[2] - in_order[0]
}

test "wherever the crew stops, the load is more even than before" (homes: List<(Phase, Watts)>) {
  history = steps(homes)
  for i in 1..history.size {
    expect spread(history[i]) <= spread(history[i - 1])
    expect history[i].sum(watts => watts * watts) < history[i - 1].sum(watts => watts * watts)
  }
}

test "a move that's left out neither stops later ones nor counts as made, and a kept one does" {
  moves = [("too-big", 600), ("first", 200), ("used-up", 100), ("last", 99)].map(
    ((home, watts)) => Move { home: HomeId(home), watts: Watts(watts), from: :a, to: :b }
  )
  kept = keep_helpful([500, 0, 0], no_doubt, moves)
  expect kept.map(move => move.home[..]) == ["first", "last"]
}
