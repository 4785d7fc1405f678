import ./hillside { Plan, traces_of }

test "the table and its summaries agree with comparing each pair" {
  plan = Plan { wires: each(0, 1, 2, 16, 17, 35), homes_per_wire: 1, minutes: 75 }
  homes = traces_of(hillside.build(plan))
  distances = Distances(homes)
  roughness = Roughness(homes)
  var all = List<Distance>()
  for a, home in homes {
    var row = List<Distance>()
    for b, other in homes {
      expected = if a == b { none } else { traces.distance(home, other, roughness) }
      expect distances.between(a, b) == expected
      if expected is some(distance) { row.push(distance) }
    }

    expect distances.to_nearest()[a] == row.min()
    all.append(row)
  }

  expect distances.upper_quartile() == all.sorted().get(all.size * 3 / 4)
}

test "homes are far closer to their own wire than to the next" {
  distances = Distances(traces_of(hillside.build(Plan { wires: 2, homes_per_wire: 3 })))
  expect distances.average([0], [0, 1, 2]) is some(0..=4_000)
  expect distances.average([0], [3, 4, 5]) is some(8_000..=12_000)
  expect distances.average([0], [0]) is none
}
