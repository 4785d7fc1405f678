// Names each group from its verified homes, and so places each home on a wire. The utility's
// records play no part in this, since they're what it's meant to check.
import ./distances { Distances }
import ./matches { Match }
import ./names { HomeId, Wire }
import ./readings { Watts }
import ./traces { Trace }

// What's known about a home.
pub data Facts {
  id: HomeId,
  recorded: Wire? = none,
  verified: Wire? = none,
  trace: Trace,
  watts: Watts? = none,
}

// A group is disputed if its verified homes are on different wires.
pub type GroupName = named(Wire) | unnamed | disputed
pub data Group { number: Size, name: GroupName }

pub type Reason = too_few | no_match | tied | unnamed | disputed
pub type Placement = verified(Wire) | inferred(Wire) | unassigned(Reason)

pub fn Placement.wire(self) -> Wire? {
  match self {
    :verified(wire) | :inferred(wire) => wire
    :unassigned(_) => none
  }
}

// One line of the wiring list.
pub data Entry {
  id: HomeId,
  recorded: Wire? = none,
  group: Group? = none,
  placement: Placement,
  watts: Watts? = none,
}

// The verification stands, but this home dips with one that was verified on another wire.
pub fn Entry.is_disputed(self) -> Bool { @placement is :verified(_) and @group?.name == :disputed }

pub fn work_out(homes: [Facts]) -> List<Entry> {
  // Each home has exactly one entry, and an entry has room for only one group.
  claim result.size == homes.size and every i in 0..homes.size { result[i].id == homes[i].id }

  // It has the home's own load and record.
  claim every i in 0..homes.size {
    result[i].watts == homes[i].watts and result[i].recorded == homes[i].recorded
  }

  // A connection verified by hand is never overruled, and a guess is never passed off as verified.
  claim every i in 0..homes.size {
    match homes[i].verified {
      some(wire) => result[i].placement == :verified(wire)
      none => result[i].placement is not :verified(_)
    }
  }

  // A home with too few readings stays unassigned.
  claim every i in 0..homes.size {
    if homes[i].trace.change_count < 60 and homes[i].verified is none {
      result[i].placement == :unassigned(:too_few) and result[i].group is none
    }
  }

  // A home with two equally good matches is in no group: its own is clearly the closest of all the
  // groups in these entries, and has another home in it.
  claim every i in 0..homes.size {
    matches.is_clearly_placed(i, group_numbers(result), Distances(homes.map(home => home.trace)))
  }

  // Nor is its wire guessed while it's about as like a home that was verified on another wire as
  // it's like those that name its group.
  claim every i in 0..homes.size {
    every j in 0..homes.size {
      if result[i].placement is :inferred(wire)
          and homes[j].verified is some(other)
          and other != wire {
        any k in 0..homes.size {
          homes[k].verified == wire
            and result[k].group == result[i].group
            and matches.is_clearly_closer(
              i,
              k,
              j,
              group_numbers(result),
              Distances(homes.map(home => home.trace)),
            )
        }
      }
    }
  }

  // A home in a group passes both tests for chance with the closest other home that's listed there.
  claim every i in 0..homes.size {
    if result[i].group is not none {
      any j in 0..homes.size {
        matches.is_closest_in_group(
          i,
          j,
          group_numbers(result),
          Distances(homes.map(home => home.trace)),
        ) and traces.is_beyond_chance(homes[i].trace, homes[j].trace)
      }
    }
  }

  // A home that's in no group stays unassigned, unless it was verified.
  claim every i in 0..homes.size {
    if result[i].group is none and homes[i].verified is none {
      result[i].placement is :unassigned(_)
    }
  }

  // A home gets a guess exactly when its group has a home verified on that wire, and none
  // elsewhere.
  claim every i in 0..homes.size {
    every wire: Wire {
      (result[i].placement == :inferred(wire))
        == (homes[i].verified is none
          and result[i].group is some(group)
          and is_named(result, group.number, wire))
    }
  }

  // A group is called after that wire, and all its homes call it the same.
  claim every entry in result {
    if entry.group is some(group) {
      (every wire: Wire {
        (group.name == :named(wire)) == is_named(result, group.number, wire)
      })
        and every other in result {
          if other.group?.number == group.number { other.group == group }
        }
    }
  }

  claim named_groups_are_placed(result)

  // If two of its homes were verified on different wires, it's disputed.
  claim every entry in result {
    every other in result {
      if entry.group is some(group)
          and other.group?.number == group.number
          and entry.placement is :verified(wire)
          and other.placement is :verified(theirs)
          and theirs != wire {
        group.name == :disputed
      }
    }
  }

  // Its wire and group come from a function that's never shown a record.
  spec located = locate(homes.map(home => home.trace), homes.map(home => home.verified))
  claim located.size == homes.size and every i in 0..homes.size {
    result[i].group == located[i].group and result[i].placement == located[i].placement
  }

  verified = homes.map(home => home.verified)
  spots = locate(homes.map(home => home.trace), verified)
  entries = List.filled_by(homes.size, i => {
    home = homes[i]
    Spot { group, placement } = spots[i]
    Entry { id: home.id, recorded: home.recorded, group, placement, watts: home.watts }
  })

  spec found = matches.find(homes.map(home => home.trace), verified)
  prove group_numbers(entries) == matches.numbers(found)
  prove every number: Size {
    every wire: Wire {
      is_named(entries, number, wire) == all_agree(verified, found, number, wire)
    }
  }

  entries
}

// Only the voltages and the verifications decide a home's wire and group. Records play no part.
pub proof fn records_are_ignored(these: [Facts], those: [Facts]) {
  require these.size == those.size
  require every i in 0..these.size {
    identical(these[i].trace, those[i].trace) and these[i].verified == those[i].verified
  }

  claim if work_out(these) returns ours and work_out(those) returns theirs {
    every i in 0..these.size {
      ours[i].placement == theirs[i].placement and ours[i].group == theirs[i].group
    }
  }

  prove identical(these.map(home => home.trace), those.map(home => home.trace))
  prove identical(these.map(home => home.verified), those.map(home => home.verified))
}

data Spot { group: Group?, placement: Placement }

fn locate(traces: [Trace], verified: [Wire?]) -> List<Spot> {
  place_all(verified, matches.find(traces, verified))
}

fn place_all(verified: [Wire?], found: [Match]) -> List<Spot> {
  require found.size == verified.size
  claim result.size == verified.size

  // A home that has no clear match stays unassigned.
  claim every i in 0..verified.size {
    if found[i] is not :group(_) and verified[i] is none {
      result[i].placement is :unassigned(_) and result[i].group is none
    }
  }

  // A guess is made only if a home in the same group was verified on that wire, and none elsewhere.
  claim every i in 0..verified.size {
    if result[i].placement is :inferred(wire) {
      found[i] is :group(number) and all_agree(verified, found, number, wire)
    }
  }

  claim every i in 0..verified.size {
    match found[i] {
      :group(number) => result[i].group
        == Group { number, name: name_group(verified, found, number) }
      else => result[i].group is none
    }
  }

  claim every i in 0..verified.size {
    if result[i].group is some(group) {
      every wire: Wire {
        (group.name == :named(wire)) == all_agree(verified, found, group.number, wire)
      }
    }
  }

  claim every i in 0..verified.size {
    match verified[i] {
      some(wire) => result[i].placement == :verified(wire)
      none => if result[i].group?.name is some(:named(wire)) {
        result[i].placement == :inferred(wire)
      } else {
        result[i].placement is :unassigned(_)
      }
    }
  }

  claim every i in 0..verified.size {
    if verified[i] is not none { result[i].group?.name != :unnamed }
  }

  List.filled_by(verified.size, i => {
    (group, guess) = guess_for(found[i], verified, found)
    Spot { group, placement: if verified[i] is some(wire) { :verified(wire) } else { guess } }
  })
}

fn guess_for(own: Match, verified: [Wire?], found: [Match]) -> (Group?, Placement) {
  require found.size == verified.size

  match own {
    :too_few => (none, :unassigned(:too_few))
    :no_match => (none, :unassigned(:no_match))
    :tied => (none, :unassigned(:tied))
    :group(number) => {
      group = Group { number, name: name_group(verified, found, number) }
      match group.name {
        :named(wire) => (group, :inferred(wire))
        :unnamed => (group, :unassigned(:unnamed))
        :disputed => (group, :unassigned(:disputed))
      }
    }
  }
}

fn name_group(verified: [Wire?], found: [Match], number: Size) -> GroupName {
  require found.size == verified.size
  claim every wire: Wire {
    (result == :named(wire)) == all_agree(verified, found, number, wire)
  }

  claim every i in 0..verified.size {
    if found[i] == :group(number) and verified[i] is not none { result != :unnamed }
  }

  var name = GroupName.unnamed
  for i, finding in verified {
    invariant every j in 0..i {
      if found[j] == :group(number) and verified[j] is some(seen) { name == :named(seen) }
    }

    invariant if name is :named(seen) {
      any j in 0..i { found[j] == :group(number) and verified[j] == seen }
    }

    if found[i] != :group(number) { continue }
    wire = finding else continue
    if name is :named(earlier) and earlier != wire { return :disputed }
    name = :named(wire)
  }

  name
}

// No home is left unassigned in a group that has a wire.
pub spec fn named_groups_are_placed(entries: [Entry]) -> Bool {
  every entry in entries {
    if entry.group?.name is some(:named(_)) { entry.placement is not :unassigned(_) }
  }
}

spec fn group_numbers(entries: [Entry]) -> [Size?] { entries.map(entry => entry.group?.number) }

// Going by the entries alone, the group has a verified home, and all of those are on this wire.
spec fn is_named(entries: [Entry], number: Size, wire: Wire) -> Bool {
  (any entry in entries {
    entry.group?.number == number and entry.placement == :verified(wire)
  })
    and every entry in entries {
      if entry.group?.number == number and entry.placement is :verified(other) { other == wire }
    }
}

// The group has a verified home, and all its verified homes are on this wire.
spec fn all_agree(verified: [Wire?], found: [Match], number: Size, wire: Wire) -> Bool {
  found.size == verified.size
    and (any i in 0..verified.size { found[i] == :group(number) and verified[i] == wire })
    and every i in 0..verified.size {
      if found[i] == :group(number) and verified[i] is some(other) { other == wire }
    }
}
