// Works out where a crew's next visit would do the most good.
import ./moves
import ./names { HomeId, Transformer }
import ./wiring { Entry, Group, Reason }

// A group is unchecked if its name rests on one verification.
type Need = unassigned(Reason) | unchecked

// What one visit is about.
type Subject = group(Group) | single(HomeId)

data Visit { home: HomeId, need: Need, counted: List<Entry>, is_skipped: Bool }

// With a transformer, these are only the lines that may be about its homes.
pub fn lines(entries: [Entry], skipped: Set<HomeId>, transformer: Transformer?) -> List<Text> {
  plan(entries, skipped, transformer).map(describe)
}

fn plan(entries: [Entry], skipped: Set<HomeId>, transformer: Transformer?) -> List<Visit> {
  entries.group_by(subject_of)
    .values()
    .filter(homes => homes.any(home => may_be_on(transformer, home)))
    .filter_map(homes => visit_for(homes, skipped))
    .sorted_by(visit => {
      (visit.is_skipped, tier(visit.need), -known_watts(visit.counted), visit.home[..])
    })
}

fn may_be_on(transformer: Transformer?, home: Entry) -> Bool {
  wanted = transformer else return true
  wire = home.placement.wire() else return moves.is_in_doubt(home, wanted)
  wire.transformer == wanted
}

fn subject_of(entry: Entry) -> Subject {
  if entry.group is some(group) { :group(group) } else { :single(entry.id) }
}

// Disputes come first, since they stop moves.
table tier(need: Need) -> Int {
  :unassigned(:disputed) => 0
  :unassigned(_)         => 1
  :unchecked             => 2
}

// `homes` are those of one subject.
fn visit_for(homes: [Entry], skipped: Set<HomeId>) -> Visit? {
  need = try need_of(homes)
  in_order = choices(need, homes)
  first = in_order.first() else panic("a group has two homes, and a dispute two that are verified")
  home = in_order.first_where(id => not skipped.has(id)) else first
  counted = homes.filter(each => not is_verified(each))
  Visit { home, need, counted, is_skipped: skipped.has(home) }
}

fn need_of(homes: [Entry]) -> Need? {
  first = try homes.first()
  match first.group?.name {
    some(:disputed) => :unassigned(:disputed)
    some(:unnamed) => :unassigned(:unnamed)
    some(:named(_)) => if homes.count(is_verified) == 1 { :unchecked } else { none }
    none => if first.placement is :unassigned(reason) { :unassigned(reason) } else { none }
  }
}

// In a dispute, the verifications that fewest others agree with are the likeliest to be wrong.
fn choices(need: Need, homes: [Entry]) -> List<HomeId> {
  if need != :unassigned(:disputed) {
    return homes.filter(home => not is_verified(home)).map(home => home.id).sorted()
  }

  verified = homes.filter(is_verified)
  on_wire = verified.group_by(home => home.placement)
  verified.sorted_by(home => (on_wire[home.placement].size, home.id[..])).map(home => home.id)
}

fn is_verified(home: Entry) -> Bool { home.placement is :verified(_) }

// Signs are dropped, so that an export doesn't hide its neighbors' load.
fn known_watts(homes: [Entry]) -> Int { homes.sum(home => (home.watts else 0).abs()) }

fn describe(visit: Visit) -> Text {
  reason = if visit.need is :unassigned(why) { why.name } else { "unchecked" }
  unknown = visit.counted.count(home => home.watts is none)
  mark = if visit.is_skipped { " skipped" } else { "" }
  "{visit.home} {reason} {known_watts(visit.counted)} {visit.counted.size} {unknown}{mark}"
}
