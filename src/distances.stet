// The distance between every two homes. A home is known here by its position in the list.
import ./traces { Distance, Roughness, Trace }

// This many traces stay in the processor's cache while all the others pass by.
const block_size = 16

// Each home's row has its distances to the homes before it.
pub type Distances { rows: List<List<Distance?>> }

pub fn Distances.new(homes: [Trace]) -> Distances {
  claim every home in 0..homes.size {
    every other in 0..home {
      result.at(home, other) == traces.distance(homes[home], homes[other], Roughness(homes))
    }
  }

  roughness = Roughness(homes)
  var rows = List.filled_by(homes.size, home => List<Distance?>.filled(home, none))
  for first in 0..homes.size by block_size {
    // The rows of the earlier blocks are finished.
    invariant every a in 0..min(first, homes.size) {
      every b in 0..a { rows[a][b] == traces.distance(homes[a], homes[b], roughness) }
    }

    end = min(first + block_size, homes.size)
    for other in 0..end {
      invariant every a in 0..end {
        every b in 0..a {
          if a < first or b < other { rows[a][b] == traces.distance(homes[a], homes[b], roughness) }
        }
      }

      for home in max(first, other + 1)..end {
        rows[home][other] = traces.distance(homes[home], homes[other], roughness)
      }
    }
  }

  Distances { rows }
}

pub fn Distances.home_count(self) -> Size { @rows.size }

// Returns none if the two can't be compared. A home is no evidence about itself, so it isn't
// compared with itself.
pub fn Distances.between(self, a: Size, b: Size) -> Distance? {
  claim result == @at(a, b)

  if a == b { none } else { @rows[max(a, b)][min(a, b)] }
}

// The average over each pair, one from each side, that can be compared.
pub fn Distances.average(self, these: [Size], those: [Size]) -> Distance? {
  claim if these.size == 1 { is_same(result, @mean_to(these[0], those)) }

  var total = 0, count = 0
  for i, a in these {
    for j, b in those {
      invariant if i == 0 {
        total == @total_to(a, those[..j]) and count == @count_to(a, those[..j])
      }

      distance = @between(a, b) else continue
      total += distance
      count += 1
    }
  }

  if count == 0 { none } else { Distance(total / count) }
}

// Each home's distance to its nearest neighbor. Going by rows is far quicker than by homes.
pub fn Distances.to_nearest(self) -> List<Distance?> {
  var nearest = List.filled(@rows.size, Int.max_value())
  for home, row in @rows {
    for other, each in row {
      distance = each else continue
      if distance < nearest[home] { nearest[home] = distance }
      if distance < nearest[other] { nearest[other] = distance }
    }
  }

  nearest.map(distance => Distance.of(distance))
}

// The distance that three quarters of all pairs are within.
pub fn Distances.upper_quartile(self) -> Distance? {
  var counts = List.filled(traces.max_distance + 1, 0)
  for row in @rows {
    for each in row {
      if each is some(distance) { counts[distance] += 1 }
    }
  }

  total = counts.sum()
  var seen = 0
  for distance, count in counts {
    seen += count
    if 4 * seen > 3 * total { return Distance(distance) }
  }

  none
}

pub spec fn Distances.at(self, a: Int, b: Int) -> Distance? {
  if a == b { return none }
  row = @rows.get(max(a, b)) else return none
  row.get(min(a, b)) else none
}

// A home's average distance to those of the others that it can be compared with.
pub spec fn Distances.mean_to(self, home: Int, others: [Int]) -> Int? {
  count = @count_to(home, others)
  if count == 0 { none } else { @total_to(home, others) / count }
}

spec fn Distances.count_to(self, home: Int, others: [Int]) -> Int {
  others.count(other => @at(home, other) is not none)
}

spec fn Distances.total_to(self, home: Int, others: [Int]) -> Int {
  others.sum(other => Int(@at(home, other) else 0))
}

pub spec fn is_same(found: Distance?, exact: Int?) -> Bool {
  match found {
    some(distance) => exact == Int(distance)
    none => exact is none
  }
}
