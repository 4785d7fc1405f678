// Proposes groups of homes that dip together. This is a heuristic, so matches.stet decides whether
// each home really belongs in one.
import ./distances { Distances }
import ./phase_gap { PhaseGap }
import ./traces { Distance, max_reach, min_reach }

// These are rules of thumb. The tests on simulated hillsides show what a change to one costs.

// If the usual nearest neighbor is this much of the gap between phases away, it's a stranger.
const lone_percent = 50

// The reach ends this far along the way from a neighbor to a stranger, since a wrong guess does
// more harm than none.
const reach_percent = 25

// Half of all homes are further than usual from their neighbors, so the reach is at least this much
// of that usual distance.
const min_reach_percent = 150

// A step that's this much of the gap between phases is too short to lead to another. Without this,
// the uneven steps along a long wire would split it.
const small_step_percent = 4

// A link that's over this much of a wire's usual step is a leap.
const leap_percent = 250

// A cluster gets a finer scale if its neighbors are nearer than this much of the usual.
const unusually_near_percent = 50

// Real neighbors are usually nearer than this, which is a correlation of 0.9.
const max_usual_near = 1_000

// In a smaller cluster, two meters in one building would set the median.
const min_homes_for_own_scale = 4

pub data Scale {
  near: Distance,        // The usual distance from a home to its nearest neighbor.
  small_step: Distance,  // No link this short is taken for a leap to another wire.
  reach: Distance,       // The greatest distance at which homes count as being on one wire.
}

// No fixed reach would do, because where the grid itself sways, every home correlates well with
// every other. So this looks at how close neighbors are, and how far apart strangers are.
//
// A wide gap mustn't join homes that would stay apart if no gap were known. So its usual width only
// limits the reach, and only the width that's sure lengthens a small step.
pub fn measure_scale(distances: Distances, phase_gap: PhaseGap?) -> Scale {
  claim if phase_gap is some(gap) { 4 * result.reach <= 3 * gap.usual or result.reach <= 10 }

  near: Int = median(distances.to_nearest().filter_map(each => each))
    else return Scale { near: 0, small_step: min_reach, reach: min_reach }

  // Most homes are alone on their wires, so `near` says nothing about how close neighbors are.
  if phase_gap is some(gap) and 100 * near >= lone_percent * Int(gap.usual) {
    reach = Distance(percent_of(gap.usual, reach_percent).clamp(min_reach, max_reach))
    return Scale { near: Distance(near), small_step: reach, reach }
  }

  strangers = distances.upper_quartile() else panic("some pair was compared")
  far: Int = min(strangers, phase_gap?.usual else strangers)
  toward_strangers = near + percent_of(far - near, reach_percent)
  reach = max(percent_of(near, min_reach_percent), toward_strangers).clamp(min_reach, max_reach)
  within_gap = percent_of(phase_gap?.at_least else 0, small_step_percent)
  small_step = max(leap_after(near), within_gap).clamp(min_reach, reach)
  Scale { near: Distance(near), small_step: Distance(small_step), reach: Distance(reach) }
}

// A transformer that sways more than the rest shrinks all its own distances, so by the hillside's
// scale its phases can pass for one wire. Its homes are then unusually near to their neighbors, and
// this shrinks the scale by as much.
fn Scale.for_cluster(self, near: Distance) -> Scale {
  // If most homes are alone on their wires, @near is a distance between strangers.
  usual: Int = min(@near, max_usual_near)
  if 100 * Int(near) >= unusually_near_percent * usual { return self }
  reach = (max_reach * Int(near) / usual).clamp(min_reach, @reach)
  small_step = (Int(@small_step) * near / usual).clamp(min_reach, reach)
  Scale { near, small_step: Distance(small_step), reach: Distance(reach) }
}

fn percent_of(distance: Int, percent: Int) -> Int { distance * percent / 100 }

fn median(values: [Distance]) -> Distance? { values.sorted().get(values.size / 2) }

// Returns clusters that between them hold each home once. A home that's like no other is alone.
pub fn propose(distances: Distances, scale: Scale) -> List<List<Size>> {
  nearest = distances.to_nearest()

  // A home that can't be compared has no links, but would change which of two equal ones is taken.
  comparable =
    List.filled_by(nearest.size, home => Size(home)).filter(home => nearest[home] is not none)
  links = shortest_links(comparable, distances).sorted_by(link => link.distance)
  var scales = List.filled(distances.home_count(), scale)
  for cluster in join_closest(distances, links, scales) {
    if cluster.size < min_homes_for_own_scale { continue }
    near = median(cluster.filter_map(home => nearest[home])) else panic("they have links")
    for home in cluster { scales[home] = scale.for_cluster(near) }
  }

  join_closest(distances, links, scales)
}

// The closest homes are joined first. Two clusters are joined only if they're within reach on
// average, so that one home that resembles two wires can't pull them together. `scales` has one for
// each home, and a link goes by the finer of its two.
fn join_closest(distances: Distances, links: [Link], scales: [Scale]) -> List<List<Size>> {
  var clusters = List.filled_by(distances.home_count(), home => Cluster { homes: [home] })
  var cluster_of = List.filled_by(distances.home_count(), home => Size(home))
  for link in links {
    (from, to) = (scales[link.from], scales[link.to])
    scale = if from.near < to.near { from } else { to }
    kept = cluster_of[link.from]
    joining = cluster_of[link.to]
    if is_leap(link, clusters[kept], clusters[joining], scale) { continue }
    apart = distances.average(clusters[kept].homes, clusters[joining].homes)
      else panic("they have a link")
    if apart > scale.reach { continue }

    moved = replace(edit clusters[joining].homes, [])
    for home in moved { cluster_of[home] = kept }
    clusters[kept].homes.append(moved)
    clusters[kept].longest_link = link.distance
  }

  clusters.map(cluster => cluster.homes).filter(homes => not homes.is_empty())
}

data Cluster { homes: List<Size>, longest_link: Distance = 0 }

// Along one wire, each home is a small step from the next. A much longer step leads to another
// wire, even if a swaying transformer has brought its phases within reach of each other.
fn is_leap(link: Link, a: Cluster, b: Cluster, scale: Scale) -> Bool {
  link.distance > scale.small_step
    and link.distance > leap_after(max(a.longest_link, b.longest_link))
}

fn leap_after(usual_step: Int) -> Int { percent_of(usual_step, leap_percent) }

data Link { from: Size, to: Size, distance: Distance }

// A minimum spanning forest, by Prim's algorithm. It has no cycles, so no link is inside a cluster,
// and `propose` looks at each pair of homes at most once.
fn shortest_links(homes: [Size], distances: Distances) -> List<Link> {
  var links = List<Link>()
  var waiting = homes.map(home => Waiting { home })
  while waiting.find_min_by(each => each.length()) is some(position) {
    joined = waiting.swap_remove(position)
    if joined.link is some(link) { links.push(link) }
    for edit other in waiting {
      distance = distances.between(joined.home, other.home) else continue
      if distance < other.length() {
        other.link = Link { from: joined.home, to: other.home, distance }
      }
    }
  }

  links
}

// A home that isn't in the forest yet, and its shortest link to one that is.
data Waiting { home: Size, link: Link? = none }

fn Waiting.length(self) -> Int {
  if @link is some(link) { link.distance } else { Int.max_value() }
}
