import ./hillside { facts_of, Plan }

expect choose(60, [9_000, 500, none], 2_000) == :group(1)
expect choose(59, [9_000, 500, none], 2_000) == :too_few
expect choose(60, [2_000], 2_000) == :group(0)
expect choose(60, [2_001], 2_000) == :no_match
expect choose(60, [], 2_000) == :no_match
expect choose(60, [none], 2_000) == :no_match

test "a runner-up has to be clearly behind, even if it's out of reach" {
  expect choose(60, [500, 500], 2_000) == :tied
  expect choose(60, [750, 500], 2_000) == :tied
  expect choose(60, [751, 500], 2_000) == :group(1)
  expect choose(60, [0, 10], 2_000) == :tied
  expect choose(60, [1_900, 2_100], 2_000) == :tied
}

fn matches_of(plan: Plan, visited: [Int]) -> List<Match> {
  homes = facts_of(hillside.build(plan), visited)
  find(homes.map(home => home.trace), homes.map(home => home.verified))
}

test "homes known to be on different phases reveal a gap that a swaying transformer would hide" {
  plan = Plan { seed: each(1, 2, 3), transformer_sway: 4.0, meter_noise: each(0.1, 0.7) }
  found = matches_of(plan, [3, 9, 15])
  for a, first in found {
    expect first is :group(_)
    for b, second in found { expect (first == second) == (a / 6 == b / 6) }
  }
}

test "once the gap between phases is known, the uneven steps along a long wire don't split it" {
  plan = Plan { seed: each(0, 1, 2, 3), homes_per_wire: 25, minutes: 1_440 }
  found = matches_of(plan, [12, 37, 62])
  for home, own in found { expect own is :group(_) and own == found[home / 25 * 25] }
}

test "a home stays in its group only while that group clearly wins" {
  expect confirm(0, [500, 751, none], 2_000) == :group(0)
  expect confirm(0, [500, 750, none], 2_000) == :tied
  expect confirm(0, [1_500, 500], 2_000) == :tied
  expect confirm(0, [2_001, none], 2_000) == :no_match
  expect confirm(0, [none, 500], 2_000) == :no_match
}
