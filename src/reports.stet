// Turns the wiring into the lines that an engineer reads.
import ./loads { Load }
import ./moves
import ./names { Wire }
import ./wiring { Entry, Group, GroupName, Placement }

pub type Report = wiring | groups | suspects | loads | moves

pub fn lines(report: Report, entries: [Entry]) -> List<Text> {
  match report {
    :wiring => entries.map(entry => "{entry.id} {describe(entry.placement)}")
    :groups => group_lines(entries)
    :suspects => entries.filter_map(record_error) + entries.filter_map(dispute)
    :loads => load_lines(entries)
    :moves => move_lines(entries)
  }
}

fn describe(placement: Placement) -> Text {
  match placement {
    :verified(wire) => "{wire} verified"
    :inferred(wire) => "{wire} inferred"
    :unassigned(reason) => "- {reason.name}"
  }
}

fn group_lines(entries: [Entry]) -> List<Text> {
  Set.of(entries.filter_map(entry => entry.group)).map(group => {
    members = entries.filter(entry => entry.group == group).map(entry => "{entry.id}")
    "{describe_name(group.name)} {members.join(" ")}"
  })
}

fn describe_name(name: GroupName) -> Text {
  match name {
    :named(wire) => "{wire}"
    :unnamed => "unnamed"
    :disputed => "disputed"
  }
}

// A home that's unassigned casts no doubt on its record.
fn record_error(entry: Entry) -> Text? {
  recorded = try entry.recorded
  if recorded == try entry.placement.wire() { return none }
  "{entry.id} {describe(entry.placement)} recorded {recorded}"
}

// The verification stands, but this home dips with one that was verified on another wire.
fn dispute(entry: Entry) -> Text? {
  if entry.placement is not :verified(_) or entry.group?.name != :disputed { return none }
  "{entry.id} {describe(entry.placement)} disputed"
}

fn load_lines(entries: [Entry]) -> List<Text> {
  placed = loads.by_transformer(entries).flat_map(((transformer, homes)) => {
    loads.wires_of(transformer).map(wire => "{wire} {describe_load(loads.on(wire, homes))}")
  })

  placed + ["- {describe_load(loads.on(none, entries))}"]
}

fn describe_load(load: Load) -> Text { "{load.watts} {load.homes} {load.unmeasured}" }

fn move_lines(entries: [Entry]) -> List<Text> {
  unassigned = entries.filter(entry => entry.placement is :unassigned(_))
  loads.by_transformer(entries).flat_map(((transformer, homes)) => {
    moves.suggest(transformer, homes, unassigned).map(move => {
      from = Wire { transformer, phase: move.from }
      to = Wire { transformer, phase: move.to }
      "{move.home} {from} {to} {move.watts}"
    })
  })
}
