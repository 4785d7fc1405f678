// Reads a report's lines as an engineer's program would, for the claims about them.
part of reports

// The words of a line of GROUPS, after the first.
spec fn homes_in(line: [u8]) -> [[u8]] { line.parts(' ')[1..] }

spec fn shows(line: [u8], group: Group, entries: [Entry]) -> Bool {
  line.parts(' ') == [describe_name(group.name).bytes] + ids_in(group, entries)
}

spec fn ids_in(group: Group, entries: [Entry]) -> [[u8]] {
  entries.filter(entry => entry.group == group).map(entry => entry.id.bytes)
}

spec fn names_none_twice(listed: [Text]) -> Bool {
  every i in 0..listed.size {
    homes_in(listed[i]).all_distinct(word => word) and every j in 0..i {
      every word in homes_in(listed[i]) { not homes_in(listed[j]).has(word) }
    }
  }
}

spec fn spells(line: [u8], transformer: Transformer, move: Move) -> Bool {
  from = written(Wire { transformer, phase: move.from })
  to = written(Wire { transformer, phase: move.to })
  line == move.home.bytes + " " + from + " " + to + " " + signed_decimal(move.watts)
}

spec fn states(line: [u8], entry: Entry) -> Bool {
  line
    == entry.id.bytes + " " + match entry.placement {
      :verified(wire) => written(wire) + " verified"
      :inferred(wire) => written(wire) + " inferred"
      :unassigned(reason) => "- ".bytes + reason.name
    }
}

spec fn written(wire: Wire) -> [u8] { wire.transformer.bytes + "/" + wire.phase.name }

proof fn one_line_each(listed: [Text], groups: [Group], entries: [Entry]) {
  require listed.size == groups.size and groups.all_distinct(group => group)
  require every i in 0..groups.size { shows(listed[i], groups[i], entries) }
  claim if entries.all_distinct(entry => entry.id) { names_none_twice(listed) }
  claim every group in groups {
    any line in listed { shows(line, group, entries) }
  }

  if entries.all_distinct(entry => entry.id) {
    // Each word belongs to a home of that line's group, and a home has only one group.
    prove every i in 0..groups.size {
      every word in homes_in(listed[i]) {
        any entry in entries { entry.id.bytes == word and entry.group == groups[i] }
      }
    }
  }
}
