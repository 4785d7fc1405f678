// Adds up the load on each wire.
import ./names { Phase, Transformer, Wire }
import ./wiring { Entry }

// `unmeasured` counts the homes whose load isn't known, and so isn't in `watts`.
pub data Load { watts: Int, homes: Size, unmeasured: Size }

// With no wire, this is the load of the unassigned homes.
pub fn on(wire: Wire?, entries: [Entry]) -> Load {
  homes = entries.filter(entry => entry.placement.wire() == wire)
  measured = homes.filter_map(entry => entry.watts)
  Load { watts: measured.sum(), homes: homes.size, unmeasured: homes.size - measured.size }
}

// The transformers that any home is placed on, in order.
pub fn transformers(entries: [Entry]) -> List<Transformer> {
  Set.of(entries.filter_map(entry => entry.placement.wire()?.transformer)).keys().sorted()
}

pub fn wires_of(transformer: Transformer) -> List<Wire> {
  Phase.all.map(phase => Wire { transformer, phase })
}
