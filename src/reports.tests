import random
import ./names { HomeId, Phase }
import ./readings { Watts }

// A home as the server sees it, with the wire that it's really on and the load that it really has.
data RealHome { entry: Entry, wire: Wire, watts: Watts }

const transformers: List<Transformer> = ["t1", "t2"]

// Every guess is right, and every record names the right transformer. A silent home is no heavier
// than the heaviest that's known on its transformer.
fn draw_hillside(edit rng: random.Rng) -> List<RealHome> {
  var homes = List<RealHome>()
  for transformer in transformers {
    var heaviest = 0
    for wire in loads.wires_of(transformer) {
      group = Group { number: homes.size, name: :named(wire) }
      for position in 0..rng.below(12) {
        watts = draw_watts(edit rng)
        placement: Placement = if position == 0 { :verified(wire) } else { :inferred(wire) }
        entry = Entry { id: HomeId("h{homes.size}"), group, placement, watts }
        homes.push(RealHome { entry, wire, watts })
        heaviest = max(heaviest, watts.abs())
      }
    }

    for _ in 0..rng.below(4) {
      homes.push(draw_stray(edit rng, HomeId("h{homes.size}"), transformer, heaviest))
    }
  }

  homes
}

// Draws a home whose wire or load, or both, the server doesn't know.
fn draw_stray(
  edit rng: random.Rng,
  id: HomeId,
  transformer: Transformer,
  heaviest: Int,
) -> RealHome {
  wire = Wire { transformer, phase: Phase.all[rng.below(3)] }
  recorded: Wire? = if rng.chance(0.5) {
    Wire { ..wire, phase: Phase.all[rng.below(3)] }
  } else {
    none
  }

  if rng.chance(0.5) {
    watts = draw_watts(edit rng)
    group: Group? = if rng.chance(0.5) { Group { number: 999, name: :unnamed } } else { none }
    placement: Placement = :unassigned(if group is none { :tied } else { :unnamed })
    return RealHome { entry: Entry { id, recorded, group, placement, watts }, wire, watts }
  }

  placement: Placement = if rng.chance(0.5) { :verified(wire) } else { :unassigned(:too_few) }
  RealHome {
    entry: Entry { id, recorded, placement },
    wire,
    watts: Watts(heaviest * if rng.chance(0.5) { -1 } else { 1 }),
  }
}

// Some homes export power.
fn draw_watts(edit rng: random.Rng) -> Watts {
  Watts(rng.below(1_000) * if rng.chance(0.2) { -1 } else { 1 })
}

fn real_gap(homes: [RealHome], from: Wire, to: Wire) -> Int {
  (real_load(homes, from) - real_load(homes, to)).abs()
}

fn real_load(homes: [RealHome], wire: Wire) -> Int {
  homes.filter(home => home.wire == wire).sum(home => home.watts)
}

// Makes the moves that MOVES lists, and returns how many there were.
fn expect_moves_help(edit homes: List<RealHome>) -> Size {
  listed = lines(:moves(:hillside), homes.map(home => home.entry))
  for line in listed {
    [id, source, destination, watts] = line.words().list() else panic("a move has four words")
    from = names.parse_wire(source) else panic("it's a wire")
    to = names.parse_wire(destination) else panic("it's a wire")
    moved = homes.find_where(home => home.entry.id == id) else panic("it's a home")
    expect homes[moved].wire == from
    expect watts.to_int() == Int(homes[moved].watts)

    before = real_gap(homes, from, to)
    homes[moved].wire = to
    expect real_gap(homes, from, to) < before
  }

  listed.size
}

test "each move brings its phases' real loads closer, whatever the server can't see" (seed: u32) {
  var rng = random.new(seed), moves_made = 0
  for _ in 0..100 {
    var homes = draw_hillside(edit rng)
    moves_made += expect_moves_help(edit homes)
  }

  expect moves_made > 0
}

// A crew verifies an inferred home on some other wire, which puts its whole group in dispute.
fn verify_wrongly(edit rng: random.Rng, edit homes: List<RealHome>) {
  mistaken = rng.choice(homes.filter(home => home.entry.placement is :inferred(_))) else return
  others = transformers.flat_map(loads.wires_of).filter(wire => wire != mistaken.wire)
  for edit home in homes {
    if home.entry.group != mistaken.entry.group { continue }
    home.entry.group = home.entry.group.map(group => Group { ..group, name: :disputed })
    if home.entry.id == mistaken.entry.id {
      home.entry.placement = :verified(others[rng.below(others.size)])
    } else if home.entry.placement is :inferred(_) {
      home.entry.placement = :unassigned(:disputed)
    }
  }
}

test "a wrong verification that's disputed does no harm, and no move touches its wires" (
  seed: u32,
) {
  var rng = random.new(seed), moves_made = 0
  for _ in 0..100 {
    var homes = draw_hillside(edit rng)
    verify_wrongly(edit rng, edit homes)
    entries = homes.map(home => home.entry)
    moves_made += expect_moves_help(edit homes)
    for suspect in lines(:suspects, entries) {
      [_, wire, "verified", "disputed"] = suspect.words().list() else continue
      expect not lines(:moves(:hillside), entries).any(line => line.words().has(wire))
    }
  }

  expect moves_made > 0
}
