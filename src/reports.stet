// Turns the wiring into the lines that an engineer reads.
part reports_words

import ./balance { Move }
import ./loads { Load }
import ./moves { Advice, Scope }
import ./names { Transformer, Wire }
import ./wiring { Entry, Group, GroupName, Placement }

pub type Report = wiring | groups | suspects | loads | moves(Scope)

pub fn lines(report: Report, entries: [Entry]) -> List<Text> {
  // WIRING has a line for each entry, with its wire and whether that was verified.
  claim if report is :wiring {
    result.size == entries.size and every i in 0..entries.size { states(result[i], entries[i]) }
  }

  // No home is named twice in GROUPS, whether on one line or on two.
  claim if report is :groups and entries.all_distinct(entry => entry.id) {
    names_none_twice(result)
  }

  // Each line of GROUPS has one group's name and then just its homes, and no group is left out.
  claim if report is :groups {
    (every line in result {
      any entry in entries { entry.group is some(group) and shows(line, group, entries) }
    })
      and every entry in entries {
        if entry.group is some(group) {
          any line in result { shows(line, group, entries) }
        }
      }
  }

  // MOVES has a line for each move that's advised for these entries, in order, and no others.
  claim if report is :moves(:hillside) { result == moves.advise(entries).flat_map(move_lines) }
  claim if report is :moves(scope) {
    result == moves.advise_for(scope, entries).flat_map(move_lines)
  }

  match report {
    :wiring => entries.map(entry => "{entry.id} {describe(entry.placement)}")
    :groups => group_lines(entries)
    :suspects => entries.filter_map(record_error) + entries.filter_map(dispute)
    :loads => load_lines(entries)
    :moves(scope) => moves.advise_for(scope, entries).flat_map(move_lines)
  }
}

fn describe(placement: Placement) -> Text {
  match placement {
    :verified(wire) => "{wire} verified"
    :inferred(wire) => "{wire} inferred"
    :unassigned(reason) => "- {reason.name}"
  }
}

fn group_lines(entries: [Entry]) -> List<Text> {
  claim if entries.all_distinct(entry => entry.id) { names_none_twice(result) }
  claim every line in result {
    any entry in entries { entry.group is some(group) and shows(line, group, entries) }
  }

  claim every entry in entries {
    if entry.group is some(group) {
      any line in result { shows(line, group, entries) }
    }
  }

  groups = Set.of(entries.filter_map(entry => entry.group)).keys()
  listed = groups.map(group => group_line(group, entries))
  prove every entry in entries {
    if entry.group is some(group) { groups.has(group) }
  }

  proof one_line_each(listed, groups, entries)
  listed
}

fn group_line(group: Group, entries: [Entry]) -> Text {
  claim shows(result, group, entries)

  var line = describe_name(group.name)
  for i, entry in entries {
    invariant shows(line, group, entries[..i])

    if entry.group == group { line.add(" {entry.id}") }
  }

  line
}

fn describe_name(name: GroupName) -> Text {
  claim not result.has(' ')
  claim if name is :named(wire) { result == written(wire) } else { not result.has('/') }

  match name {
    :named(wire) => "{wire}"
    :unnamed => "unnamed"
    :disputed => "disputed"
  }
}

// A home that's unassigned casts no doubt on its record.
fn record_error(entry: Entry) -> Text? {
  recorded = try entry.recorded
  if recorded == try entry.placement.wire() { return none }
  "{entry.id} {describe(entry.placement)} recorded {recorded}"
}

fn dispute(entry: Entry) -> Text? {
  if not entry.is_disputed() { return none }
  "{entry.id} {describe(entry.placement)} disputed"
}

fn load_lines(entries: [Entry]) -> List<Text> {
  placed = loads.by_transformer(entries).flat_map(((transformer, homes)) => {
    loads.wires_of(transformer).map(wire => "{wire} {describe_load(loads.on(wire, homes))}")
  })

  placed + ["- {describe_load(loads.on(none, entries))}"]
}

fn describe_load(load: Load) -> Text { "{load.watts} {load.homes} {load.unknown_count}" }

fn move_lines(advice: Advice) -> List<Text> {
  claim result.size == advice.moves.size
  claim every i in 0..result.size { spells(result[i], advice.transformer, advice.moves[i]) }

  advice.moves.map(move => {
    from = Wire { transformer: advice.transformer, phase: move.from }
    to = Wire { transformer: advice.transformer, phase: move.to }
    "{move.home} {from} {to} {move.watts}"
  })
}
