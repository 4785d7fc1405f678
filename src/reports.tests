import random
import ./names { HomeId, Phase }
import ./readings { Watts }

// A home as the server sees it, with the wire that it's really on and the load that it really has.
data RealHome { entry: Entry, wire: Wire, watts: Watts }

const transformers: List<Transformer> = ["t1", "t2"]

// Every guess is right, and every record names the right transformer. An unknown load is no heavier
// than the heaviest that's known on its transformer.
fn draw_hillside(edit rng: random.Rng) -> List<RealHome> {
  var homes = List<RealHome>()
  for transformer in transformers {
    var heaviest = 0
    for wire in loads.wires_of(transformer) {
      group = Group { number: homes.size, name: :named(wire) }
      for position in 0..rng.below(12) {
        watts = draw_watts(edit rng)
        placement: Placement = if position == 0 { :verified(wire) } else { :inferred(wire) }
        entry = Entry { id: HomeId("h{homes.size}"), group, placement, watts }
        homes.push(RealHome { entry, wire, watts })
        heaviest = max(heaviest, watts.abs())
      }
    }

    for _ in 0..rng.below(4) {
      homes.push(draw_stray(edit rng, HomeId("h{homes.size}"), transformer, heaviest))
    }
  }

  homes
}

// Draws a home whose wire or load, or both, the server doesn't know.
fn draw_stray(
  edit rng: random.Rng,
  id: HomeId,
  transformer: Transformer,
  heaviest: Int,
) -> RealHome {
  wire = Wire { transformer, phase: Phase.all[rng.below(3)] }
  recorded: Wire? = if rng.chance(0.5) {
    Wire { ..wire, phase: Phase.all[rng.below(3)] }
  } else {
    none
  }

  if rng.chance(0.5) {
    watts = draw_watts(edit rng)
    group: Group? = if rng.chance(0.5) { Group { number: 999, name: :unnamed } } else { none }
    placement: Placement = :unassigned(if group is none { :tied } else { :unnamed })
    return RealHome { entry: Entry { id, recorded, group, placement, watts }, wire, watts }
  }

  placement: Placement = if rng.chance(0.5) { :verified(wire) } else { :unassigned(:too_few) }
  RealHome {
    entry: Entry { id, recorded, placement },
    wire,
    watts: Watts(heaviest * if rng.chance(0.5) { -1 } else { 1 }),
  }
}

// Some homes export power.
fn draw_watts(edit rng: random.Rng) -> Watts {
  Watts(rng.below(1_000) * if rng.chance(0.2) { -1 } else { 1 })
}

fn real_gap(homes: [RealHome], from: Wire, to: Wire) -> Int {
  (real_load(homes, from) - real_load(homes, to)).abs()
}

fn real_load(homes: [RealHome], wire: Wire) -> Int {
  homes.filter(home => home.wire == wire).sum(home => home.watts)
}

// Makes the moves that MOVES lists, and returns how many there were.
fn expect_moves_help(edit homes: List<RealHome>, scope: Scope = :hillside) -> Size {
  listed = lines(:moves(scope), homes.map(home => home.entry))
  for line in listed {
    [id, source, destination, watts] = line.words().list() else panic("a move has four words")
    from = names.parse_wire(source) else panic("it's a wire")
    to = names.parse_wire(destination) else panic("it's a wire")
    moved = homes.find_where(home => home.entry.id == id) else panic("it's a home")
    expect homes[moved].wire == from
    expect watts.to_int() == Int(homes[moved].watts)

    before = real_gap(homes, from, to)
    homes[moved].wire = to
    expect real_gap(homes, from, to) < before
  }

  listed.size
}

test "each move brings its phases' real loads closer, whatever the server can't see" (seed: u32) {
  var rng = random.new(seed), moves_made = 0
  for _ in 0..100 {
    var homes = draw_hillside(edit rng)
    moves_made += expect_moves_help(edit homes)
  }

  expect moves_made > 0
}

// A crew verifies an inferred home on some other wire, which puts its whole group in dispute.
fn verify_wrongly(edit rng: random.Rng, edit homes: List<RealHome>) {
  mistaken = rng.choice(homes.filter(home => home.entry.placement is :inferred(_))) else return
  others = transformers.flat_map(loads.wires_of).filter(wire => wire != mistaken.wire)
  for edit home in homes {
    if home.entry.group != mistaken.entry.group { continue }
    home.entry.group = home.entry.group.map(group => Group { ..group, name: :disputed })
    if home.entry.id == mistaken.entry.id {
      home.entry.placement = :verified(others[rng.below(others.size)])
    } else if home.entry.placement is :inferred(_) {
      home.entry.placement = :unassigned(:disputed)
    }
  }
}

test "a wrong verification that's disputed does no harm, and no move touches its wires" (
  seed: u32,
) {
  var rng = random.new(seed), moves_made = 0
  for _ in 0..100 {
    var homes = draw_hillside(edit rng)
    verify_wrongly(edit rng, edit homes)
    entries = homes.map(home => home.entry)
    moves_made += expect_moves_help(edit homes)
    for suspect in lines(:suspects, entries) {
      [_, wire, "verified", "disputed"] = suspect.words().list() else continue
      expect not lines(:moves(:hillside), entries).any(line => line.words().has(wire))
    }
  }

  expect moves_made > 0
}

// ## Moves for a crew that's sent to one place

const wires: List<Wire> = transformers.flat_map(loads.wires_of)

// A quarter of these have a wrong verification.
fn draw_any_hillside(edit rng: random.Rng) -> List<RealHome> {
  var homes = draw_hillside(edit rng)
  if rng.chance(0.25) { verify_wrongly(edit rng, edit homes) }
  homes
}

// A plain version of one wire's moves. It takes the lines of plain MOVES that start from the wire,
// and makes each one that helps on the worst hillside that the entries allow.
fn plain_moves_off(source: Wire, entries: [Entry]) -> List<Text> {
  var homes = copy entries, listed = List<Text>()
  for line in lines(:moves(:hillside), entries) {
    [id, from, to, _] = line.words().list() else panic("a move has four words")
    if from != "{source}" { continue }
    destination = names.parse_wire(to) else panic("it's a wire")
    var after = copy homes
    for edit home in after {
      if home.id == id { home.placement = :verified(destination) }
    }

    if worst_gap(after, source, destination).abs() < worst_gap(homes, source, destination) {
      homes = after
      listed.push(line)
    }
  }

  listed
}

// Whatever the server can't see lightens the source, or loads the destination.
fn worst_gap(homes: [Entry], from: Wire, to: Wire) -> Int {
  heaviest = homes
      .filter(home => home.placement.wire()?.transformer == from.transformer)
      .map(home => (home.watts else 0).abs())
      .max()
    else 0
  homes.sum(home => match home.placement.wire() {
    some(wire) if wire == from => home.watts else -heaviest
    some(wire) if wire == to => -(home.watts else heaviest)
    some(_) => 0
    none if home.recorded is some(wire) and wire.transformer != from.transformer => 0
    none => -(home.watts else heaviest).abs()
  })
}

test "a transformer gets just the lines of MOVES that name it" (seed: u32) {
  var rng = random.new(seed)
  for _ in 0..20 {
    entries = draw_any_hillside(edit rng).map(home => home.entry)
    for transformer in transformers {
      expect lines(:moves(:transformer(transformer)), entries)
        == lines(:moves(:hillside), entries).filter(line => line.contains(" {transformer}/"))
    }
  }
}

// Few hillsides have a move that needs another wire's, so this draws until it has met one.
test "a wire gets all its lines that really help when no other wire's are made" (seed: u32) {
  var rng = random.new(seed), has_left_one_out = false
  while not has_left_one_out {
    homes = draw_any_hillside(edit rng)
    entries = homes.map(home => home.entry)
    var moves_made = 0
    for wire in wires {
      expect lines(:moves(:wire(wire)), entries) == plain_moves_off(wire, entries)
      var rewired = copy homes
      moves_made += expect_moves_help(edit rewired, :wire(wire))
    }

    has_left_one_out = moves_made < lines(:moves(:hillside), entries).size
  }
}
