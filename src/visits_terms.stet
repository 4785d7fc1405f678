// The terms for the claims about visits.
part of visits

// This is true of every survey's entries.
pub spec fn is_wiring_list(entries: [Entry]) -> Bool {
  entries.all_distinct(entry => entry.id) and wiring.named_groups_are_placed(entries)
}

// The home to visit is one of the line's choices, and is marked only if the others are too.
spec fn is_well_chosen(visit: Visit, entries: [Entry], skipped: Set<HomeId>) -> Bool {
  any chosen in entries {
    chosen.id == visit.home and is_choice(chosen, visit) and every other in entries {
      if skipped.has(visit.home) and is_choice(other, visit) { skipped.has(other.id) }
    }
  }
}

spec fn is_choice(entry: Entry, visit: Visit) -> Bool {
  belongs_to(visit.subject, entry)
    and (entry.placement is :verified(_)) == (visit.need == :unassigned(:disputed))
}

spec fn spells(line: [u8], visit: Visit) -> Bool {
  reason = match visit.need {
    :unassigned(why) => why.name.bytes
    :unchecked => "unchecked".bytes
  }

  watts = visit.counted.sum(home => if home.watts is some(load) { load.abs() } else { 0 })
  unknown_count = visit.counted.count(home => home.watts is none)
  line
    == visit.home.bytes
      + " "
      + reason
      + " "
      + signed_decimal(watts)
      + " "
      + signed_decimal(visit.counted.size)
      + " "
      + signed_decimal(unknown_count)
      + if visit.is_skipped { " skipped".bytes } else { "".bytes }
}

spec fn counts_its_own(visit: Visit, entries: [Entry]) -> Bool {
  visit.counted
    == homes_of(visit.subject, entries).filter(entry => entry.placement is not :verified(_))
}

// What `plan` claims of each visit.
spec fn is_right(visit: Visit, entries: [Entry], skipped: Set<HomeId>) -> Bool {
  counts_its_own(visit, entries)
    and visit.is_skipped == skipped.has(visit.home)
    and is_well_chosen(visit, entries, skipped)
}

spec fn homes_of(subject: Subject, entries: [Entry]) -> [Entry] {
  entries.filter(entry => belongs_to(subject, entry))
}

spec fn belongs_to(subject: Subject, entry: Entry) -> Bool {
  match subject {
    :group(group) => entry.group == group
    :single(id) => entry.group is none and entry.id == id
  }
}
