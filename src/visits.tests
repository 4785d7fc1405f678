import random
import ./hillside { facts_of, Plan }
import ./names { Phase, Wire }
import ./readings { Watts }
import ./wiring { GroupName, Placement }

// ## A plain version, from the rules' own words

// `about` is the line's group, or its single home.
data Row { reason: Text, about: List<Entry>, counted: List<Entry>, choices: List<Entry> }

// The entries have to be in the order of their names.
fn plain_rows(entries: [Entry]) -> List<Row> {
  var rows = List<Row>()
  for group in Set.of(entries.filter_map(entry => entry.group)) {
    about = entries.filter(entry => entry.group == group)
    verified = about.filter(entry => entry.placement is :verified(_))
    inferred = about.filter(entry => entry.placement is :inferred(_))
    if group.name is :disputed {
      choices = List.filled_by(verified.size + 1, n => verified.filter(entry => {
        verified.count(other => other.placement.wire() == entry.placement.wire()) == n
      }))

      counted = about.filter(entry => entry.placement is :unassigned(_))
      rows.push(Row { reason: "disputed", about, counted, choices: choices.flat_map(each => each) })
    } else if group.name is :unnamed {
      rows.push(Row { reason: "unnamed", about, counted: about, choices: about })
    } else if verified.size == 1 {
      rows.push(Row { reason: "unchecked", about, counted: inferred, choices: inferred })
    }
  }

  for entry in entries {
    if entry.placement is :unassigned(why) and why is :tied | :no_match | :too_few {
      rows.push(Row { reason: why.name, about: [entry], counted: [entry], choices: [entry] })
    }
  }

  rows
}

fn plain_lines(entries: [Entry], skipped: Set<HomeId>, transformer: Transformer?) -> List<Text> {
  var listed = List<(Int, Int, Text)>()
  for row in plain_rows(entries) {
    if transformer is some(name) and not row.about.any(home => is_on_or_in_doubt(home, name)) {
      continue
    }

    open = row.choices.filter(choice => not skipped.has(choice.id))
    loads = row.counted.filter_map(home => home.watts)
    watts = loads.sum(load => max(load, -load))
    home = (open + row.choices)[0].id
    line = "{home} {row.reason} {watts} {row.counted.size} {row.counted.size - loads.size}"
    part = match row.reason[..] {
      "disputed" => 0
      "unchecked" => 2
      else => 1
    }

    listed.push(
      if open.is_empty() { (3 + part, -watts, "{line} skipped") } else { (part, -watts, line) }
    )
  }

  // A space sorts before anything in a name, so lines sort as their homes do.
  listed.sorted().map(each => each.2)
}

fn is_on_or_in_doubt(home: Entry, transformer: Transformer) -> Bool {
  match home.placement {
    :verified(wire) | :inferred(wire) => wire.transformer == transformer
    :unassigned(_) => home.recorded is none or home.recorded?.transformer == transformer
  }
}

// ## Drawn wiring lists

fn draw_wire(edit rng: random.Rng) -> Wire {
  Wire { transformer: Transformer("t{rng.below(2)}"), phase: Phase.all[rng.below(2)] }
}

// There are few loads to draw from, so that lines often tie.
fn draw_entries(edit rng: random.Rng) -> List<Entry> {
  var entries = List<Entry>()
  for number in 0..rng.below(10) {
    size = if rng.chance(0.4) { 1 } else { 2 + rng.below(6) }
    share = rng.float()
    verified: List<Wire?> = List.filled_by(size, _ => {
      if rng.chance(share * share) { draw_wire(edit rng) } else { none }
    })

    (name, guess): (GroupName, Placement) = match Set.of(verified.filter_map(it => it)).keys() {
      [] => (:unnamed, :unassigned(:unnamed))
      [wire] => (:named(wire), :inferred(wire))
      else => (:disputed, :unassigned(:disputed))
    }

    alone: Placement = :unassigned([Reason.tied, :no_match, :too_few][rng.below(3)])
    for finding in verified {
      entries.push(Entry {
        id: HomeId("{rng.below(12)}-{entries.size}"),
        recorded: if rng.chance(0.8) { draw_wire(edit rng) } else { none },
        group: if size > 1 { Group { number, name } } else { none },
        placement: if finding is some(wire) {
          :verified(wire)
        } else if size > 1 {
          guess
        } else {
          alone
        },
        watts: if rng.chance(0.8) { Watts(100 * (rng.below(5) - 2)) } else { none },
      })
    }
  }

  entries.sorted_by(entry => entry.id[..])
}

test "VISITS agrees with a plain version, whatever is marked" (seed: u32) {
  var rng = random.new(seed)
  for _ in 0..20 {
    entries = draw_entries(edit rng)
    share = rng.float()
    skipped = Set.of(entries.filter(_ => rng.chance(share)).map(entry => entry.id))
    transformers: List<Transformer?> = [none, "t0", "t1", "t9"]
    for transformer in transformers {
      expect lines(entries, skipped, transformer) == plain_lines(entries, skipped, transformer)
    }
  }
}

// ## A crew that follows the list

// As README.md says, the crew corrects a verification that's wrong, and skips one that's right.
test "a crew that always takes the first line finds a mistake, and ends with every home right" {
  houses = hillside.build(Plan { seed: each(1, 2, 3), homes_per_wire: 10, branching: 0.3 })
  var homes = facts_of(houses, [0, 10, 20, 30, 40, 50])
  mistaken = wiring.work_out(homes)
      .find_where(entry => entry.group?.name is some(:named(_)) and entry.placement is :verified(_))
    else panic("some group is named")
  homes[mistaken].verified = Wire { transformer: "t9", phase: :a }

  var skipped = Set<HomeId>(), visits = 0
  while lines(wiring.work_out(homes), skipped, none).first() is some(line) {
    i = homes.find_where(home => line.starts_with("{home.id} ")) else panic("it names a home")
    if homes[i].verified == houses[i].wire { skipped.add(homes[i].id) }
    homes[i].verified = houses[i].wire
    visits += 1
    expect 2 * visits <= houses.size
  }

  for i, entry in wiring.work_out(homes) { expect entry.placement.wire() == houses[i].wire }
}
