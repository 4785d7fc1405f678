// Works out where a crew's next visit would do the most good.
part visits_terms

import ./moves
import ./names { HomeId, Transformer }
import ./wiring { Entry, Group, Reason }

// A group is unchecked if its name rests on one verification.
type Need = unassigned(Reason) | unchecked

// What one visit is about.
type Subject = group(Group) | single(HomeId)

data Visit { subject: Subject, home: HomeId, need: Need, counted: List<Entry>, is_skipped: Bool }

// With a transformer, these are only the lines that may be about its homes.
pub fn lines(entries: [Entry], skipped: Set<HomeId>, transformer: Transformer?) -> List<Text> {
  claim if plan(entries, skipped, transformer) returns visits {
    result.size == visits.size and every i in 0..visits.size { spells(result[i], visits[i]) }
  }

  plan(entries, skipped, transformer).map(describe)
}

fn plan(entries: [Entry], skipped: Set<HomeId>, transformer: Transformer?) -> List<Visit> {
  // Every unassigned home is counted on exactly one line, whatever is marked.
  claim if transformer is none and is_wiring_list(entries) {
    every entry in entries {
      if entry.placement is :unassigned(_) { result.count(visit => visit.counted.has(entry)) == 1 }
    }
  }

  // A line counts its own group's homes, or its single home, apart from those that are verified.
  claim every visit in result { counts_its_own(visit, entries) }

  // A line names a marked home only if all its choices are marked, and just then it's skipped.
  claim every visit in result {
    visit.is_skipped == skipped.has(visit.home) and is_well_chosen(visit, entries, skipped)
  }

  // No crew is sent to a marked home while there's a line that it could act on.
  claim every i in 0..result.size {
    every j in 0..i {
      if result[j].is_skipped { result[i].is_skipped }
    }
  }

  visits = gather(entries, skipped, transformer)

  // A home belongs to one subject, and no two visits share one.
  prove every entry in entries {
    every visit in visits {
      visit.counted.has(entry) == (visit.subject == subject_of(entry) and not is_verified(entry))
    }
  }

  visits.sorted_by(visit => {
    (visit.is_skipped, tier(visit.need), -unsigned_watts(visit.counted), visit.home[..])
  })
}

fn gather(entries: [Entry], skipped: Set<HomeId>, transformer: Transformer?) -> List<Visit> {
  claim result.all_distinct(visit => visit.subject)
  claim every visit in result { is_right(visit, entries, skipped) }
  claim if transformer is none and is_wiring_list(entries) {
    every entry in entries {
      if entry.placement is :unassigned(_) {
        any visit in result { belongs_to(visit.subject, entry) }
      }
    }
  }

  by_subject = entries.group_by(subject_of)
  prove every subject, homes in by_subject { homes == homes_of(subject, entries) }
  by_subject.filter_map((subject, homes) => {
    if not homes.any(home => may_be_on(transformer, home)) { return none }
    visit_for(subject, homes, skipped)
  })
}

fn may_be_on(transformer: Transformer?, home: Entry) -> Bool {
  wanted = transformer else return true
  wire = home.placement.wire() else return moves.is_in_doubt(home, wanted)
  wire.transformer == wanted
}

fn subject_of(entry: Entry) -> Subject {
  if entry.group is some(group) { :group(group) } else { :single(entry.id) }
}

// Disputes come first, since they stop moves.
table tier(need: Need) -> Int {
  :unassigned(:disputed) => 0
  :unassigned(_)         => 1
  :unchecked             => 2
}

fn visit_for(subject: Subject, homes: [Entry], skipped: Set<HomeId>) -> Visit? {
  claim if result is some(visit) { visit.subject == subject }
  claim every entries: List<Entry> {
    if homes == homes_of(subject, entries) {
      match result {
        some(visit) => is_right(visit, entries, skipped)
        none => not is_wiring_list(entries)
          or every home in homes { home.placement is not :unassigned(_) }
      }
    }
  }

  need = try need_of(homes)
  in_order = choices(need, homes)
  first = in_order.first() else panic("a group has two homes, and a dispute two that are verified")
  home = in_order.first_where(id => not skipped.has(id)) else first
  counted = homes.filter(each => not is_verified(each))
  Visit { subject, home, need, counted, is_skipped: skipped.has(home) }
}

fn need_of(homes: [Entry]) -> Need? {
  first = try homes.first()
  match first.group?.name {
    some(:disputed) => :unassigned(:disputed)
    some(:unnamed) => :unassigned(:unnamed)
    some(:named(_)) => if homes.count(is_verified) == 1 { :unchecked } else { none }
    none => if first.placement is :unassigned(reason) { :unassigned(reason) } else { none }
  }
}

// In a dispute, the verifications that fewest others agree with are the likeliest to be wrong.
fn choices(need: Need, homes: [Entry]) -> List<HomeId> {
  claim every id in result {
    any home in homes {
      home.id == id and is_verified(home) == (need == :unassigned(:disputed))
    }
  }

  claim every home in homes {
    if is_verified(home) == (need == :unassigned(:disputed)) { result.has(home.id) }
  }

  if need != :unassigned(:disputed) {
    return homes.filter(home => not is_verified(home)).map(home => home.id).sorted()
  }

  verified = homes.filter(is_verified)
  on_wire = verified.group_by(home => home.placement)
  verified.sorted_by(home => (on_wire[home.placement].size, home.id[..])).map(home => home.id)
}

fn is_verified(home: Entry) -> Bool { home.placement is :verified(_) }

// Signs are dropped, so that an export doesn't hide its neighbors' load.
fn unsigned_watts(homes: [Entry]) -> Int { homes.sum(home => (home.watts else 0).abs()) }

fn describe(visit: Visit) -> Text {
  claim spells(result, visit)

  reason = if visit.need is :unassigned(why) { why.name } else { "unchecked" }
  unknown_count = visit.counted.count(home => home.watts is none)
  mark = if visit.is_skipped { " skipped" } else { "" }
  "{visit.home} {reason} {unsigned_watts(visit.counted)} {visit.counted.size} {unknown_count}{mark}"
}
