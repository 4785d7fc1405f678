// Decides which group, if any, each home's readings put it in.
import ./clusters
import ./distances { Distances, is_same }
import ./names { Wire }
import ./phase_gap
import ./traces { Distance, min_changes, Trace }

pub type Match =
  | too_few   // There aren't enough readings to say.
  | no_match  // No group is close enough.
  | tied      // Two groups, or homes verified on two wires, are about as close.
  | group(Size)

// A difference as small as this never settles a match.
const min_lead = 10

// Returns a match for each home.
pub fn find(homes: [Trace], verified: [Wire?]) -> List<Match> {
  require verified.size == homes.size
  claim result.size == homes.size
  claim every i in 0..homes.size { (result[i] is :too_few) == (homes[i].change_count < 60) }

  // A home's group is a clear winner among the groups that are returned.
  claim every home in 0..homes.size { is_clearly_placed(home, numbers(result), Distances(homes)) }

  // It was one among the proposed clusters too, which include the lone homes.
  spec proposed = propose(Distances(homes), verified)
  claim every home in 0..homes.size {
    if result[home] is :group(number) {
      wins_clearly(to_each(proposed.groups, home, Distances(homes)), number, proposed.reach)
    }
  }

  // That cluster is well short of the distance between phases, where the crews have shown it.
  claim every home in 0..homes.size {
    if result[home] is :group(number)
        and phase_gap.measure(verified, Distances(homes)) is some(gap) {
      Distances(homes).mean_to(home, proposed.groups[number]) is some(own)
        and (4 * own <= 3 * gap.usual or own <= 10)
    }
  }

  // No home that was verified outside its group, on another wire, matches it as well.
  claim every home in 0..homes.size {
    has_no_rival(home, numbers(result), verified, Distances(homes))
  }

  // It passes the tests for chance with the closest home in the group that's returned.
  claim every home in 0..homes.size { has_evidence(home, numbers(result), homes, Distances(homes)) }

  distances = Distances(homes)
  Proposal { groups, reach } = propose(distances, verified)
  judge = Judge { homes, verified, distances, group_count: groups.size, reach }
  first = List.filled_by(homes.size, home => {
    own = choose(homes[home].change_count, to_each(groups, home, distances), reach)
    if own is :group(number) and judge.may_be_chance(home, groups[number], :first) {
      :no_match
    } else {
      own
    }
  })

  judge.settle(first)
}

data Proposal { groups: List<List<Size>>, reach: Distance }

fn propose(distances: Distances, verified: [Wire?]) -> Proposal {
  claim result.reach <= 4_000
  claim if phase_gap.measure(verified, distances) is some(gap) {
    4 * result.reach <= 3 * gap.usual or result.reach <= 10
  }

  scale = clusters.measure_scale(distances, phase_gap.measure(verified, distances))
  Proposal { groups: clusters.propose(distances, scale), reach: scale.reach }
}

// What stays the same while the homes are matched, round after round.
type Judge {
  homes: [Trace],
  verified: [Wire?],
  distances: read Distances,
  group_count: Size,
  reach: Distance,
} where verified.size == homes.size

type Round = first | later

// Goes by the home in the group that's most like this one.
fn Judge.may_be_chance(self, home: Size, group: [Size], round: Round) -> Bool {
  (nearest, _) = closest(group.map(other => @distances.between(home, other))) else return true
  (own, other) = (@homes[home], @homes[group[nearest]])

  // A new meter may have seen too little to pass with anyone. It leaves before its older neighbors
  // are tested, or those that it's closest to would fail along with it.
  if round is :first and other.change_count < own.change_count { return false }
  not traces.is_beyond_chance(own, other)
}

// The homes that chose a cluster may not be those that it was proposed with. So each is matched
// again, against the groups as they now stand, until nobody leaves. Nobody joins, so this ends, and
// a home isn't let in just because its other good match broke up.
fn Judge.settle(self, first: [Match]) -> List<Match> {
  require @verified.size == first.size
  claim every home in 0..first.size { has_no_rival(home, numbers(result), @verified, @distances) }
  claim every home in 0..first.size { has_evidence(home, numbers(result), @homes, @distances) }
  claim is_thinned(result, first)
  claim if @reach <= 4_000 {
    every home in 0..first.size { is_clearly_placed(home, numbers(result), @distances) }
  }

  var found = copy first
  loop {
    next = @match_again(found)
    if next == found { return found }
    found = next
  }
}

fn Judge.match_again(self, found: [Match]) -> List<Match> {
  require @verified.size == found.size
  claim is_thinned(result, found)
  claim every home in 0..found.size {
    if result[home] == found[home] { has_no_rival(home, numbers(found), @verified, @distances) }
  }

  claim every home in 0..found.size {
    if result[home] == found[home] { has_evidence(home, numbers(found), @homes, @distances) }
  }

  claim every home in 0..found.size {
    if result[home] == found[home] and @reach <= 4_000 {
      is_clearly_placed(home, numbers(found), @distances)
    }
  }

  groups = list_groups(found, @group_count)
  List.filled_by(found.size, home => match found[home] {
    :group(own) if @may_be_chance(home, groups[own], :later) => :no_match
    :group(own) if @is_torn(home, own, found, groups[own]) => :tied
    :group(own) => confirm(own, to_each(groups, home, @distances), @reach)
    else => found[home]
  })
}

// Homes that lie between two wires vouch for each other in a group's average. So each also has to
// be clearly closer to a verified home in its group than to any outside that's on another wire.
fn Judge.is_torn(self, home: Size, own: Size, found: [Match], group: [Size]) -> Bool {
  proved require @verified.size == found.size and found.get(home) == :group(own)
  proved require group == members(numbers(found), own)
  claim result
    or @distances.mean_to(home, group) is none
    or has_no_rival(home, numbers(found), @verified, @distances)

  if @verified[home] is not none { return false }
  to_group = @distances.average([home], group) else return false
  anchor = group
      .filter(other => @verified[other] is not none)
      .min_by(other => @distances.between(home, other) else to_group)
    else return false
  to_anchor = @distances.between(home, anchor) else to_group
  any other in 0..found.size {
    @verified[other] is not none
      and found[other] != :group(own)
      and @distances.between(home, other) is some(rival)
      and is_as_good(rival, to_anchor)
      and @verified[other] != @verified[anchor]
  }
}

fn list_groups(found: [Match], group_count: Size) -> List<List<Size>> {
  claim result.size == group_count
  claim every own in found {
    if own is :group(number) { number < group_count }
  }

  claim every number in 0..group_count { result[number] == members(numbers(found), number) }

  var groups = List.filled(group_count, List<Size>())
  for home, own in found {
    invariant every number in 0..group_count {
      groups[number]
        == range_list(0, home).filter(i => numbers(found).get(i) is some(some(n)) and n == number)
    }

    if own is :group(number) { groups[number].push(home) }
  }

  groups
}

fn to_each(groups: [List<Size>], home: Size, distances: Distances) -> List<Distance?> {
  claim result.size == groups.size
  claim every i in 0..groups.size { is_same(result[i], distances.mean_to(home, groups[i])) }

  groups.map(group => distances.average([home], group))
}

// A home that now prefers another group has had two good matches.
fn confirm(own: Size, to_groups: [Distance?], reach: Distance) -> Match {
  claim if wins_clearly(to_groups, own, reach) {
    result == :group(own)
  } else {
    result is :no_match | :tied
  }

  if to_groups[own] is none { return :no_match }
  again = find_winner(to_groups, reach)
  if again is :group(other) and other != own { :tied } else { again }
}

// `to_groups` has the home's distance to each group, or none where they can't be compared.
fn choose(change_count: Size, to_groups: [Distance?], reach: Distance) -> Match {
  // A home joins a group exactly when it has enough readings, and that group is a clear winner.
  claim (result is :too_few) == (change_count < 60)
  claim every group in 0..to_groups.size {
    (result == :group(group)) == (change_count >= 60 and wins_clearly(to_groups, group, reach))
  }

  // A home is never put in one group when another matches it as well, or better.
  claim if result is :group(chosen) {
    chosen < to_groups.size
      and to_groups[chosen] is some(own)
      and every other in 0..to_groups.size {
        if other != chosen and to_groups[other] is some(rival) { rival > own }
      }
  }

  if change_count < min_changes { :too_few } else { find_winner(to_groups, reach) }
}

fn find_winner(to_groups: [Distance?], reach: Distance) -> Match {
  (best, own) = closest(to_groups) else return :no_match
  if own > reach { return :no_match }
  for other, distance in to_groups {
    if other != best and distance is some(rival) and is_as_good(rival, own) { return :tied }
  }

  :group(best)
}

// The lead is a ratio, because a swaying grid shrinks all the distances alike.
fn is_as_good(rival: Int, best: Int) -> Bool { rival <= best + max(best / 2, min_lead) }

// Returns the position of the least distance that's known, and that distance.
fn closest(apart: [Distance?]) -> (Size, Distance)? {
  claim match result {
    some((best, own)) => best < apart.size and apart[best] == own and every distance in apart {
      if distance is some(other) { own <= other }
    }
    none => every distance in apart { distance is none }
  }

  best = try apart.find_min_by(distance => if distance is some(known) {
    Int(known)
  } else {
    Int.max_value()
  })

  (best, try apart[best])
}

spec fn wins_clearly(to_groups: [Distance?], group: Int, reach: Int) -> Bool {
  0 <= group < to_groups.size
    and to_groups[group] is some(own)
    and own <= reach
    and every other in 0..to_groups.size {
      if other != group and to_groups[other] is some(rival) {
        2 * rival > 3 * own and rival - own > 10
      }
    }
}

// `groups` has the number of each home's group. If this home is in one, it's near the others there,
// and every other group that it can be compared with is more than half as far again.
pub spec fn is_clearly_placed(home: Int, groups: [Size?], distances: Distances) -> Bool {
  some(some(number)) = groups.get(home) else return true
  distances.mean_to(home, members(groups, number)) is some(own)
    and own <= 4_000
    and every group in groups {
      if group is some(other)
          and other != number
          and distances.mean_to(home, members(groups, other)) is some(rival) {
        2 * rival > 3 * own and rival - own > 10
      }
    }
}

// If the home's group could give it a wire, one of the verified homes there is clearly closer than
// all those outside that were verified on other wires.
pub spec fn has_no_rival(
  home: Int,
  groups: [Size?],
  verified: [Wire?],
  distances: Distances,
) -> Bool {
  if verified.size != groups.size or not (0 <= home < groups.size) { return false }
  if groups[home] is none or verified[home] is not none { return true }
  (every i in 0..groups.size { groups[i] != groups[home] or verified[i] is none })
    or any anchor in 0..groups.size {
      groups[anchor] == groups[home]
        and verified[anchor] is not none
        and every rival in 0..groups.size {
          if groups[rival] != groups[home]
              and verified[rival] is not none
              and verified[rival] != verified[anchor] {
            is_clearly_closer(home, anchor, rival, groups, distances)
          }
        }
    }
}

// Whether `rival` is more than half as far again from the home as `anchor`, which is in its group.
// If the home can't be compared with the anchor, the whole group stands in for that.
pub spec fn is_clearly_closer(
  home: Int,
  anchor: Int,
  rival: Int,
  groups: [Size?],
  distances: Distances,
) -> Bool {
  some(some(number)) = groups.get(home) else return false
  far: Int = distances.at(home, rival) else return true
  to_anchor: Int? = if distances.at(home, anchor) is some(direct) {
    Int(direct)
  } else {
    distances.mean_to(home, members(groups, number))
  }

  to_anchor is some(near) and 2 * far > 3 * near and far - near > 10
}

// If the home is in a group, it's beyond chance with the closest other home there.
spec fn has_evidence(home: Int, groups: [Size?], homes: [Trace], distances: Distances) -> Bool {
  some(some(_)) = groups.get(home) else return true
  home < homes.size and any other in 0..homes.size {
    is_closest_in_group(home, other, groups, distances)
      and traces.is_beyond_chance(homes[home], homes[other])
  }
}

// Whether `other` is another home in this home's group, and none there is closer.
pub spec fn is_closest_in_group(
  home: Int,
  other: Int,
  groups: [Size?],
  distances: Distances,
) -> Bool {
  some(some(number)) = groups.get(home) else return false
  members(groups, number).has(other)
    and distances.at(home, other) is some(near)
    and every member in members(groups, number) {
      if distances.at(home, member) is some(far) { near <= far }
    }
}

spec fn members(groups: [Size?], number: Int) -> [Int] {
  range_list(0, groups.size).filter(i => groups.get(i) is some(some(n)) and n == number)
}

pub spec fn numbers(found: [Match]) -> [Size?] {
  found.map(own => if own is :group(number) { number } else { none })
}

// Homes may have left their groups, and nothing else has changed.
spec fn is_thinned(after: [Match], before: [Match]) -> Bool {
  after.size == before.size and every home in 0..before.size {
    after[home] == before[home] or (before[home] is :group(_) and after[home] is :no_match | :tied)
  }
}
