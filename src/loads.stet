// Adds up the load on each wire.
import ./names { Phase, Transformer, Wire }
import ./wiring { Entry }

// `unknown_count` counts the homes whose load isn't known, and so isn't in `watts`.
pub data Load { watts: Int, homes: Size, unknown_count: Size }

// With no wire, this is the load of the unassigned homes.
pub fn on(wire: Wire?, entries: [Entry]) -> Load {
  claim result.watts == net_watts(wire, entries)
  claim result.unknown_count == unknown_count(wire, entries)

  homes = entries.filter(entry => entry.placement.wire() == wire)
  known = homes.filter_map(entry => entry.watts)
  Load { watts: known.sum(), homes: homes.size, unknown_count: homes.size - known.size }
}

// The homes that are placed on each transformer, in the order of the transformers' names.
pub fn by_transformer(entries: [Entry]) -> List<(Transformer, List<Entry>)> {
  claim result.all_distinct(pair => pair.0)
  claim every (transformer, homes) in result { homes == placed_on(transformer, entries) }
  claim every entry in entries {
    if entry.placement.wire() is some(wire) {
      any pair in result { pair.0 == wire.transformer }
    }
  }

  var placed = Map<Transformer, List<Entry>>()
  for i, entry in entries {
    invariant every transformer: Transformer {
      match placed.get(transformer) {
        some(homes) => homes == placed_on(transformer, entries[..i])
        none => placed_on(transformer, entries[..i]).size == 0
      }
    }

    if entry.placement.wire() is some(wire) {
      placed.get_or_insert(wire.transformer, []).push(entry)
    }
  }

  placed.map((transformer, homes) => (transformer, homes)).sorted_by(pair => pair.0[..])
}

pub fn wires_of(transformer: Transformer) -> List<Wire> {
  Phase.all.map(phase => Wire { transformer, phase })
}

pub spec fn placed_on(transformer: Transformer, entries: [Entry]) -> [Entry] {
  entries.filter(entry => entry.placement.wire()?.transformer == transformer)
}

// The known loads with their signs, so that an export takes load off its wire.
pub spec fn net_watts(wire: Wire?, entries: [Entry]) -> Int {
  entries.sum(entry => if entry.placement.wire() == wire { entry.watts else 0 } else { 0 })
}

pub spec fn unknown_count(wire: Wire?, entries: [Entry]) -> Int {
  entries.count(entry => entry.placement.wire() == wire and entry.watts is none)
}
