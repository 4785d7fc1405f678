// Decides which group, if any, each home's readings put it in.
import ./clusters
import ./distances { Distances }
import ./traces { Distance, min_changes, Trace }

pub type Match =
  | too_few   // There aren't enough readings to say.
  | no_match  // No group is close enough.
  | tied      // Two groups are about as close.
  | group(Size)

// A difference as small as this never settles a match.
const min_lead = 10

// Returns a match for each home. `across_phases` has pairs of homes that are known to be on
// different phases of one transformer.
pub fn find(homes: [Trace], across_phases: [(Size, Size)]) -> List<Match> {
  claim result.size == homes.size
  claim every i in 0..homes.size { (result[i] is :too_few) == (homes[i].change_count < 60) }

  distances = Distances(homes)
  phase_gap = clusters.median(across_phases.filter_map(((a, b)) => distances.between(a, b)))
  scale = clusters.measure_scale(distances, phase_gap)
  groups = clusters.propose(distances, scale)
  List.filled_by(homes.size, home => {
    to_groups = groups.map(group => distances.average([home], group))
    choose(homes[home].change_count, to_groups, scale.reach)
  })
}

// `to_groups` has the home's distance to each group, or none where they can't be compared.
fn choose(change_count: Size, to_groups: [Distance?], reach: Distance) -> Match {
  // A home joins a group exactly when it has enough readings, and that group is a clear winner.
  claim (result is :too_few) == (change_count < 60)
  claim every group in 0..to_groups.size {
    (result == :group(group)) == (change_count >= 60 and wins_clearly(to_groups, group, reach))
  }

  // A home is never put in one group when another matches it as well, or better.
  claim if result is :group(chosen) {
    chosen < to_groups.size
      and to_groups[chosen] is some(own)
      and every other in 0..to_groups.size {
        if other != chosen and to_groups[other] is some(rival) { rival > own }
      }
  }

  if change_count < min_changes { return :too_few }
  (best, own) = closest(to_groups) else return :no_match
  if own > reach { return :no_match }
  for other, distance in to_groups {
    if other != best and distance is some(rival) and is_as_good(rival, own) { return :tied }
  }

  :group(best)
}

// The lead is a ratio, because a swaying grid shrinks all the distances alike.
fn is_as_good(rival: Int, best: Int) -> Bool { rival <= best + max(best / 2, min_lead) }

fn closest(to_groups: [Distance?]) -> (Size, Distance)? {
  claim match result {
    some((best, own)) => best < to_groups.size
      and to_groups[best] == own
      and every distance in to_groups {
        if distance is some(other) { own <= other }
      }
    none => every distance in to_groups { distance is none }
  }

  best = try to_groups.find_min_by(distance => if distance is some(known) {
    Int(known)
  } else {
    Int.max_value()
  })

  (best, try to_groups[best])
}

spec fn wins_clearly(to_groups: [Distance?], group: Int, reach: Int) -> Bool {
  0 <= group < to_groups.size
    and to_groups[group] is some(own)
    and own <= reach
    and every other in 0..to_groups.size {
      if other != group and to_groups[other] is some(rival) {
        2 * rival > 3 * own and rival - own > 10
      }
    }
}
