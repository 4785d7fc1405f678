// Decides which group, if any, each home's readings put it in.
import ./clusters
import ./distances { Distances }
import ./traces { Distance, min_changes, Trace }

pub type Match =
  | too_few   // There aren't enough readings to say.
  | no_match  // No group is close enough.
  | tied      // Two groups are about as close.
  | group(Size)

// A difference as small as this never settles a match.
const min_lead = 10

// Returns a match for each home. `across_phases` has pairs of homes that are known to be on
// different phases of one transformer.
pub fn find(homes: [Trace], across_phases: [(Size, Size)]) -> List<Match> {
  claim result.size == homes.size
  claim every i in 0..homes.size { (result[i] is :too_few) == (homes[i].change_count < 60) }

  distances = Distances(homes)
  phase_gap = clusters.median(across_phases.filter_map(((a, b)) => distances.between(a, b)))
  scale = clusters.measure_scale(distances, phase_gap)
  proposed = clusters.propose(distances, scale)
  first = List.filled_by(homes.size, home => {
    choose(homes[home].change_count, to_each(proposed, home, distances), scale.reach)
  })

  settle(first, proposed.size, distances, scale.reach)
}

// The homes that chose a cluster may not be those that it was proposed with. So each is matched
// again, against the groups as they now stand, until nobody leaves. Nobody joins, so this ends, and
// a home isn't let in just because its other good match broke up.
fn settle(first: [Match], group_count: Size, distances: Distances, reach: Distance) -> List<Match> {
  var found = copy first
  loop {
    groups = list_groups(found, group_count)
    next = List.filled_by(found.size, home => match found[home] {
      :group(own) => confirm(own, to_each(groups, home, distances), reach)
      else => found[home]
    })

    if next == found { return found }
    found = next
  }
}

fn list_groups(found: [Match], group_count: Size) -> List<List<Size>> {
  var groups = List.filled(group_count, List<Size>())
  for home, own in found {
    if own is :group(number) { groups[number].push(home) }
  }

  groups
}

fn to_each(groups: [List<Size>], home: Size, distances: Distances) -> List<Distance?> {
  groups.map(group => distances.average([home], group))
}

// A home that now prefers another group has had two good matches.
fn confirm(own: Size, to_groups: [Distance?], reach: Distance) -> Match {
  if to_groups[own] is none { return :no_match }
  again = choose(min_changes, to_groups, reach)
  if again is :group(other) and other != own { :tied } else { again }
}

// `to_groups` has the home's distance to each group, or none where they can't be compared.
fn choose(change_count: Size, to_groups: [Distance?], reach: Distance) -> Match {
  // A home joins a group exactly when it has enough readings, and that group is a clear winner.
  claim (result is :too_few) == (change_count < 60)
  claim every group in 0..to_groups.size {
    (result == :group(group)) == (change_count >= 60 and wins_clearly(to_groups, group, reach))
  }

  // A home is never put in one group when another matches it as well, or better.
  claim if result is :group(chosen) {
    chosen < to_groups.size
      and to_groups[chosen] is some(own)
      and every other in 0..to_groups.size {
        if other != chosen and to_groups[other] is some(rival) { rival > own }
      }
  }

  if change_count < min_changes { return :too_few }
  (best, own) = closest(to_groups) else return :no_match
  if own > reach { return :no_match }
  for other, distance in to_groups {
    if other != best and distance is some(rival) and is_as_good(rival, own) { return :tied }
  }

  :group(best)
}

// The lead is a ratio, because a swaying grid shrinks all the distances alike.
fn is_as_good(rival: Int, best: Int) -> Bool { rival <= best + max(best / 2, min_lead) }

fn closest(to_groups: [Distance?]) -> (Size, Distance)? {
  claim match result {
    some((best, own)) => best < to_groups.size
      and to_groups[best] == own
      and every distance in to_groups {
        if distance is some(other) { own <= other }
      }
    none => every distance in to_groups { distance is none }
  }

  best = try to_groups.find_min_by(distance => if distance is some(known) {
    Int(known)
  } else {
    Int.max_value()
  })

  (best, try to_groups[best])
}

spec fn wins_clearly(to_groups: [Distance?], group: Int, reach: Int) -> Bool {
  0 <= group < to_groups.size
    and to_groups[group] is some(own)
    and own <= reach
    and every other in 0..to_groups.size {
      if other != group and to_groups[other] is some(rival) {
        2 * rival > 3 * own and rival - own > 10
      }
    }
}
