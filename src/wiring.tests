import random
import ./hillside { facts_of, House, Plan }
import ./names { Phase, Transformer }
import ./readings { Hundredths, Reading, Volts }
import ./samples { dipping_at, now, series }
import ./traces { Roughness }

test "one verified home names each wire, whatever the records say" {
  houses = hillside.build(Plan { seed: each(1, 2, 3), grid_sway: each(0.2, 4.0) })
  var homes = facts_of(houses, [0, 7, 14, 21, 28, 35])
  for edit home in homes { home.recorded = houses[0].wire }
  for i, entry in work_out(homes) {
    wire = houses[i].wire
    expect entry.placement == if i % 7 == 0 { :verified(wire) } else { :inferred(wire) }
  }
}

test "a wire that nobody verified doesn't borrow its neighbor's name" {
  houses = hillside.build(Plan { seed: each(1, 2, 3), grid_sway: each(0.2, 4.0) })
  entries = work_out(facts_of(houses, [0]))
  expect entries[1..6].all(entry => entry.placement == :inferred(houses[0].wire))
  expect entries[6..].all(entry => entry.placement == :unassigned(:unnamed))
}

test "a home needs 61 readings in a row, unless it was verified" {
  var houses = hillside.build(Plan { wires: 2, loss: 0.0 })
  houses[1].readings.clear()
  houses[2].readings.truncate(60)
  houses[3].readings.truncate(61)
  entries = work_out(facts_of(houses, [0, 1]))
  expect entries[1].placement == :verified(houses[0].wire)
  expect entries[2].placement == :unassigned(:too_few)
  expect entries[3].placement == :inferred(houses[0].wire)
}

fn halfway(a: House, b: House) -> House {
  blend = List.filled_by(a.readings.size, i => Reading {
    ..a.readings[i],
    volts: Volts((a.readings[i].volts + b.readings[i].volts).div(2, :half_even)),
  })

  House { wire: a.wire, readings: blend }
}

test "a home halfway between two unrelated wires is out of reach of both" {
  var houses = hillside.build(Plan { seed: each(1, 2, 3), wires: 2, minutes: 1_440, loss: 0.0 })
  houses.push(halfway(houses[3], houses[9]))
  expect work_out(facts_of(houses, [0, 6]))[12].placement == :unassigned(:no_match)
}

// Here two wires share their transformer's sway, which brings both within reach.
test "a home that matches two wires equally stays unassigned, and if it's verified it names neither" {
  plan = Plan { seed: each(1, 2, 3), minutes: 1_440, transformer_sway: 1.0, loss: 0.0 }
  var houses = hillside.build(plan)
  houses.push(halfway(houses[3], houses[9]))
  entries = work_out(facts_of(houses, [0, 6]))
  expect entries[36].placement == :unassigned(:tied)
  for i in 0..12 { expect entries[i].placement.wire() == houses[i].wire }

  expect work_out(facts_of(houses, [36]))[..36].all(entry => entry.placement.wire() is none)
}

test "when verified homes in one group disagree, they keep their wires and nobody else gets one" {
  houses = hillside.build(Plan { wires: 3 })
  var homes = facts_of(houses, if each(true, false) { [0, 1] } else { [0, 1, 12] })
  homes[2].verified = houses[6].wire
  entries = work_out(homes)
  expect entries[0].placement == :verified(houses[0].wire)
  expect entries[2].placement == :verified(houses[6].wire)
  expect entries[3..6].all(entry => entry.placement == :unassigned(:disputed))
}

test "a home that's alone on its wire matches nobody" {
  houses = hillside.build(Plan { wires: 3, grid_sway: each(0.2, 4.0) })
  expect work_out(facts_of(houses[..13], [0, 6]))[12].placement == :unassigned(:no_match)
}

test "two homes are enough" {
  houses = hillside.build(Plan { wires: 1, homes_per_wire: 2 })
  expect work_out(facts_of(houses, [0]))[1].placement == :inferred(houses[0].wire)
}

type Few = Int where 2 <= it <= 7

test "on an ordinary hillside, no guess is wrong" (
  seed: u32,
  wires: Few,
  homes_per_wire: Few,
  visits: List<u8>,
) {
  houses = hillside.build(Plan { seed, wires, homes_per_wire, minutes: 200 })
  for i, entry in work_out(facts_of(houses, visits.map(visit => Int(visit) % houses.size))) {
    if entry.placement.wire() is some(wire) { expect wire == houses[i].wire }
  }
}

test "records change no home's wire or group" (seed: u32, visits: List<u8>, records: List<u8>) {
  houses = hillside.build(Plan { seed, wires: 4, homes_per_wire: 3, minutes: 200 })
  var homes = facts_of(houses, visits.map(visit => Int(visit) % houses.size))
  without = work_out(homes)
  for i, record in records {
    homes[i % homes.size].recorded = houses[Int(record) % houses.size].wire
  }

  expect work_out(homes).map(entry => Entry { ..entry, recorded: none }) == without
}

// ## Branches and a shared neutral

type Branching = straight | forked | tangled
type Neutral = ideal | like_a_phase | thin

// A small hillside, laid out in any of the ways that real ones are.
data Drawn { seed: u32, wires: Few, homes_per_wire: Few, branching: Branching, neutral: Neutral }

fn Drawn.plan(self) -> Plan {
  Plan {
    seed: @seed,
    wires: @wires,
    homes_per_wire: @homes_per_wire,
    minutes: 200,
    branching: match @branching {
      :straight => 0.0
      :forked => 0.5
      :tangled => 1.0
    },
    neutral: match @neutral {
      :ideal => 0.0
      :like_a_phase => 1.0
      :thin => 3.0
    },
  }
}

test "however the wires branch and share a neutral, no guess is wrong and no group mixes two" (
  drawn: Drawn,
  visits: List<u8>,
) {
  houses = hillside.build(drawn.plan())
  entries = work_out(facts_of(houses, visits.map(visit => Int(visit) % houses.size)))
  for i, entry in entries {
    if entry.placement.wire() is some(wire) { expect wire == houses[i].wire }
    for j, other in entries {
      if entry.group is not none and other.group == entry.group {
        expect houses[j].wire == houses[i].wire
      }
    }
  }
}

// In each, two homes on different wires are alone on their branches, and some showers coincide.
test "strangers who happen to shower at the same time aren't put on one wire" {
  (seed, minutes) = each((4_170_471_216, 200), (43_058, 200), (43_984, 200), (29, 100), (75, 100))
  plan = Plan {
    seed: u32(seed),
    wires: 7,
    homes_per_wire: 2,
    minutes,
    branching: 1.0,
    neutral: 1.0,
  }

  houses = hillside.build(plan)
  for visited in 0..houses.size {
    for i, entry in work_out(facts_of(houses, [visited])) {
      if entry.placement.wire() is some(wire) { expect wire == houses[i].wire }
    }
  }
}

// Placing nobody would pass the tests above. Some homes do tie between two parts of their own wire.
test "however the wires are laid out, a few visits to each place nine homes in ten, all rightly" {
  (branching, neutral) = each((0.3, 0.0), (0.0, 1.0), (0.3, 1.0))
  var homes = 0, placed = 0, visits = 0
  for seed in 1..=10 {
    houses = hillside.build(Plan { seed: u32(seed), homes_per_wire: 15, branching, neutral })
    visited = first_in_each_group(work_out(facts_of(houses, [])))
    for i, entry in work_out(facts_of(houses, visited)) {
      wire = entry.placement.wire() else continue
      expect wire == houses[i].wire
      placed += 1
    }

    homes += houses.size
    visits += visited.size
  }

  expect 10 * placed >= 9 * homes
  expect 10 * visits <= homes
}

fn first_in_each_group(entries: [Entry]) -> List<Int> {
  Set.of(entries.filter_map(entry => entry.group)).map(group => {
    Int(entries.find_where(entry => entry.group == group) else panic("it has a home"))
  })
}

// Homes at the start of two phases can then look more alike than two branches of one wire do.
test "where a transformer sways far more than its branches dip, under one guess in 200 is wrong" {
  set_time_limit(120s)
  plan = Plan { wires: 3, minutes: 200, transformer_sway: 4.0, branching: 1.0, neutral: 3.0 }
  var guesses = 0, wrong = 0
  for seed in 0..200 {
    houses = hillside.build(Plan { ..plan, seed: u32(seed) })
    for i, entry in work_out(facts_of(houses, [0, 6, 12])) {
      :inferred(wire) = entry.placement else continue
      guesses += 1
      if wire != houses[i].wire { wrong += 1 }
    }
  }

  expect guesses > 1_000
  expect 200 * wrong < guesses
}

// ## The groups as they're listed

// The slow way: from each pair's traces, and the groups in the entries.
fn distance_to(
  homes: [Facts],
  roughness: Roughness,
  entries: [Entry],
  home: Size,
  group: Group,
) -> Int? {
  var apart = List<Int>()
  for other, entry in entries {
    if other == home or entry.group != group { continue }
    if traces.distance(homes[home].trace, homes[other].trace, roughness) is some(each) {
      apart.push(each)
    }
  }

  if apart.is_empty() { none } else { apart.sum() / apart.size }
}

fn expect_clear_groups(plan: Plan) {
  homes = facts_of(hillside.build(plan), [])
  entries = work_out(homes)
  roughness = Roughness(homes.map(home => home.trace))
  groups = Set.of(entries.filter_map(entry => entry.group))
  for home, entry in entries {
    group = entry.group else continue
    expect entries.count(other => other.group == group) >= 2
    own = distance_to(homes, roughness, entries, home, group)
      else panic("nobody in its group is like it")
    expect own <= 4_000
    for other in groups {
      if other != group and distance_to(homes, roughness, entries, home, other) is some(rival) {
        expect 2 * rival > 3 * own and rival - own > 10
      }
    }
  }
}

test "no group has just one home, and each home is clearly closest to the one that lists it" (
  drawn: Drawn,
  is_swaying: Bool,
) {
  expect_clear_groups(Plan { ..drawn.plan(), transformer_sway: if is_swaying { 4.0 } else { 0.1 } })
}

// When homes were only matched against the proposed clusters, one in twenty of these went wrong.
test "no home is listed in one branch's group while it's as close to another's" {
  plan = Plan { wires: 3, homes_per_wire: 7, minutes: 200, branching: 0.5, neutral: 1.0 }
  for seed in 0..70 { expect_clear_groups(Plan { ..plan, seed: u32(seed) }) }
}

// t0/b is proposed as two clusters. All its homes but two tie between them, and those two differ.
test "a wire whose other homes are tied doesn't leave two groups of one" {
  plan = Plan { homes_per_wire: 15, branching: 0.3, neutral: 1.0 }
  entries = work_out(facts_of(hillside.build(plan), []))
  expect entries[15..30].all(entry => entry.group is none)
  expect entries[16..18].all(entry => entry.placement == :unassigned(:no_match))
  expect_clear_groups(plan)
}

// ## Meters that cover different hours

// The meter was put in as the storm began.
fn install_late(edit house: House) {
  house.readings.retain(reading => reading.minute > now - hillside.storm_minutes)
}

test "a wire whose meters have only seen a storm doesn't take another wire's name" {
  var houses =
    hillside.build(Plan { seed: each(1, 2, 3, 4, 5, 6), minutes: 1_440, storm_sway: 4.0 })
  for edit house in houses[30..] { install_late(edit house) }
  entries = work_out(facts_of(houses, [0, 6, 12, 18, 24]))
  for entry in entries[30..] { expect entry.placement.wire() is none }
}

test "whichever meters are new in a storm, no guess is wrong and nine homes in ten are placed" {
  set_time_limit(120s)
  var rng = random.new(1), homes = 0, placed = 0
  for seed in 0..40 {
    var houses = hillside.build(Plan { seed: u32(seed), minutes: 1_440, storm_sway: 4.0 })
    for wire in 0..6 {
      share = [0.0, 0.2, 1.0][rng.below(3)]
      for edit house in houses[6 * wire..6 * wire + 6] {
        if rng.chance(share) { install_late(edit house) }
      }
    }

    // The last wire isn't verified, so it has no name to get.
    for i, entry in work_out(facts_of(houses, [0, 7, 14, 21, 28])) {
      wire = entry.placement.wire() else continue
      expect wire == houses[i].wire
      placed += 1
    }

    homes += 30
  }

  expect 10 * placed >= 9 * homes
}

// ## Hillsides whose parts differ

test "one transformer that sways among calm ones isn't taken for a single wire" {
  houses = hillside.build(Plan { wires: 12, t1_sway: 4.0 })
  entries = work_out(facts_of(houses, [0, 6, 12, 18]))
  for entry in entries[19..24] { expect entry.placement == :inferred(houses[18].wire) }
  for entry in entries[24..36] { expect entry.placement == :unassigned(:unnamed) }
}

test "however much one transformer sways, no guess is wrong and nine homes in ten are placed" {
  set_time_limit(120s)
  var rng = random.new(1), homes = 0, placed = 0
  for seed in 0..100 {
    size = rng.between(3, 7)
    houses = hillside.build(Plan {
      seed: u32(seed),
      wires: 9,
      homes_per_wire: size,
      t1_sway: 6.0 * rng.float(),
      meter_noise: 0.3 * rng.float(),
    })

    // Of t1's phases, only the first is verified.
    visited = [0, 1, 2, 3, 6, 7, 8].map(wire => wire * size + rng.below(size))
    for i, entry in work_out(facts_of(houses, visited)) {
      wire = entry.placement.wire() else continue
      expect wire == houses[i].wire
      placed += 1
    }

    homes += visited.size * size
  }

  expect 10 * placed >= 9 * homes
}

test "homes that are alone on their phases aren't joined, once three phases show the gap" {
  houses =
    hillside.build(Plan { seed: each(1, 2, 3), wires: 9, homes_per_wire: 1, transformer_sway: 4.0 })
  for entry in work_out(facts_of(houses, [0, 1, 2, 3]))[4..] {
    expect entry.placement == :unassigned(:no_match)
  }
}

test "two neighbors are still joined where most homes are alone on their phases" {
  street = hillside.build(Plan { seed: each(1, 2, 3), wires: 9, transformer_sway: each(0.1, 4.0) })
  houses = List.filled_by(9, wire => street[6 * wire + 2]) + [street[21]]
  expect work_out(facts_of(houses, [0, 1, 2, 3]))[9].placement == :inferred(houses[3].wire)
}

// ## Homes that share little

// The grid steps up or down, and may step back. Each home's own dips are in minutes of its own.
fn strangers_in_one_step(edit rng: random.Rng, count: Size) -> List<House> {
  minutes = rng.between(61, 300)
  from = rng.between(1, minutes - 1)
  until = from + rng.between(1, minutes)
  step = rng.between(-1_000, 1_000)
  List.filled_by(count, home => {
    depth = [0, 1, 10, 100][rng.below(4)]
    readings = series(minutes, i => {
      own = if i % (2 * count) == 2 * home and rng.chance(0.3) { depth } else { 0 }
      12_700 - own + if from <= i < until { step } else { 0 }
    })

    House { wire: Wire { transformer: Transformer("t{home}"), phase: :a }, readings }
  })
}

test "strangers who share one step or one dip of the grid are never grouped" (
  seed: u32,
  count: Few,
) {
  var rng = random.new(seed)
  for entry in work_out(facts_of(strangers_in_one_step(edit rng, count), [0])) {
    expect entry.group is none
  }
}

// A house on t1/a with three hours of readings, which dips just at these.
fn quiet_house(dips: [Int]) -> House {
  House { wire: Wire { transformer: "t1", phase: :a }, readings: dipping_at(181, dips) }
}

// Each house has about this share of the wire's few dips.
fn draw_quiet_houses(edit rng: random.Rng, share: F64) -> List<House> {
  times = List.filled_by(rng.between(8, 16), i => 10 + 10 * i)
  List.filled_by(rng.between(3, 8), _ => quiet_house(times.filter(_ => rng.chance(share))))
}

fn expect_beyond_chance(homes: [Facts], entries: [Entry]) {
  roughness = Roughness(homes.map(home => home.trace))
  for home, entry in entries {
    if entry.group is none { continue }
    to_others = List.filled_by(homes.size, other => {
      if other == home or entries[other].group != entry.group { return Int.max_value() }
      Int(
        traces.distance(homes[home].trace, homes[other].trace, roughness) else traces.max_distance
      )
    })

    closest = to_others.find_min_by(distance => distance) else panic("there are homes")
    expect closest != home and entries[closest].group == entry.group
    expect traces.is_beyond_chance(homes[home].trace, homes[closest].trace)
  }
}

// With so few dips to choose from, many likenesses are near the limit.
test "each home in a group is beyond chance with the closest home that's listed there" {
  set_time_limit(120s)
  var rng = random.new(1), listed = 0
  for _ in 0..1_000 {
    homes = facts_of(draw_quiet_houses(edit rng, 0.6), [0])
    entries = work_out(homes)
    expect_beyond_chance(homes, entries)
    listed += entries.count(entry => entry.group is not none)
  }

  expect listed > 1_000
}

// Each old meter is as close to the new one as to the other.
test "a new meter that has seen one dip doesn't cost its neighbors their wire" {
  var houses = List.filled(3, quiet_house([30, 60, 90, 150]))
  houses[0].readings.retain(reading => reading.minute > now - 70)
  entries = work_out(facts_of(houses, [1]))
  expect entries[0].placement == :unassigned(:no_match)
  expect entries[2].placement == :inferred(houses[1].wire)
}

// ## Stuck meters

// A home to put beside a hillside's own.
fn extra_home(readings: [Reading]) -> Facts { Facts { id: "extra", trace: Trace(readings, now) } }

// Each home's placement, and the homes that share its group.
fn outcomes(entries: [Entry]) -> List<(Placement, List<HomeId>)> {
  entries.map(entry => {
    group = entries.filter(other => entry.group is not none and other.group == entry.group)
    (entry.placement, group.map(other => other.id))
  })
}

// Puts one or two meters that never move anywhere in the list, and may verify them on t0.
fn expect_unmoved_by_stuck_meters(edit rng: random.Rng, homes: [Facts]) {
  var with_stuck = copy homes
  for _ in 0..rng.between(1, 2) {
    centivolts = rng.between(5_000, 24_000)
    var stuck = extra_home(series([0, 30, 200, 1_440][rng.below(4)], _ => centivolts))
    if rng.chance(0.7) {
      stuck.verified = Wire { transformer: "t0", phase: Phase.all[rng.below(3)] }
    }

    with_stuck.insert(rng.below(with_stuck.size + 1), stuck)
  }

  others = work_out(with_stuck).filter(entry => entry.id != "extra")
  expect outcomes(others) == outcomes(work_out(homes))
}

test "a meter that never moves changes no other home's wire or group" (
  drawn: Drawn,
  is_swaying: Bool,
  visits: List<u8>,
) {
  var rng = random.new(drawn.seed)
  var houses =
    hillside.build(Plan { ..drawn.plan(), transformer_sway: if is_swaying { 4.0 } else { 0.1 } })
  for edit house in houses {
    if rng.chance(0.2) { install_late(edit house) }
  }

  homes = facts_of(houses, visits.map(visit => Int(visit) % houses.size))
  expect_unmoved_by_stuck_meters(edit rng, homes)
}

// The verified homes are all on t0/a or t0/b, so two that are said to differ are often neighbors.
test "a meter that never moves changes nothing where verifications are wrong either" {
  var rng = random.new(1)
  for seed in 0..100 {
    var homes =
      facts_of(hillside.build(Plan { seed: u32(seed), homes_per_wire: 4, minutes: 200 }), [])
    for phase in Phase.all[..rng.between(2, 3)] {
      homes[rng.below(8)].verified = Wire { transformer: "t0", phase }
    }

    expect_unmoved_by_stuck_meters(edit rng, homes)
  }
}

// With so few dips to choose from, many distances are equal.
test "a meter that never moves doesn't decide between homes that are equally close" {
  set_time_limit(120s)
  var rng = random.new(1)
  for _ in 0..1_000 {
    expect_unmoved_by_stuck_meters(edit rng, facts_of(draw_quiet_houses(edit rng, 0.8), [0]))
  }
}

fn expect_wires_kept(before: [Facts], after: [Facts]) {
  entries = work_out(after)
  for i, entry in work_out(before) {
    if entry.placement is :inferred(_) { expect entries[i].placement == entry.placement }
  }
}

fn newly_metered(seed: Int) -> List<Facts> {
  facts_of(hillside.build(Plan { seed: u32(seed), minutes: 120 }), [0, 7, 14, 21, 28, 35])
}

test "newly metered homes keep their wires beside an old meter that only flickers" {
  lowest = each(0, -1)
  var rng = random.new(1)
  for seed in 0..20 {
    homes = newly_metered(seed)
    expect_wires_kept(
      homes,
      homes + [extra_home(series(1_430, _ => 12_700 + 10 * rng.between(lowest, 1)))],
    )
  }
}

test "a meter that stuck in the morning costs them no more than if it had gone silent" {
  var rng = random.new(1)
  for seed in 0..20 {
    homes = newly_metered(seed)
    morning = List.filled_by(240, _ => rng.between(12_400, 13_000))
    silent = extra_home(series(1_430, i => morning.get(i) else 0))
    stuck = extra_home(series(1_430, i => morning.get(i) else morning[239]))
    expect_wires_kept(homes + [silent], homes + [stuck])
  }
}

// ## One bad verified home

type Third = working | stuck | flickering | silent | on_other_hours

// Homes 0 and 1 are neighbors on t0/a, and a crew says that 1 is on t0/b. Home 12 is on t0/c.
test "whatever the third phase's meter does, one mistake is disputed and the other groups stay" {
  (third, seed) = (each(Third.all), each(0..5))
  var houses = hillside.build(Plan { seed: u32(seed) })
  if third is :on_other_hours {
    houses[12].readings.truncate(100)
    for edit house in houses[..2] { house.readings.retain(reading => reading.minute > now - 200) }
  }

  var homes = facts_of(houses, [0, 12, 18])
  homes[1].verified = houses[6].wire
  match third {
    :working | :on_other_hours => {}
    :stuck => homes[12].trace = Trace(series(360, _ => 12_700), now)
    :flickering => homes[12].trace = Trace(series(360, i => 12_700 + 10 * (i % 2)), now)
    :silent => homes[12].trace = Trace(series(0, _ => 12_700), now)
  }

  entries = work_out(homes)
  expect entries[..2].all(entry => entry.is_disputed())
  expect entries[19..24].all(entry => entry.placement == :inferred(houses[18].wire))
}

type Trouble = slow_clock | fast_clock | flickering | from_elsewhere

// Spoils home 12, which is the first on t0/c.
fn spoil(edit houses: List<House>, plan: Plan, trouble: Trouble) {
  if trouble is :from_elsewhere {
    houses[12] = House {
      ..hillside.build(Plan { ..plan, seed: ~plan.seed })[0],
      wire: houses[12].wire,
    }
  }

  for edit reading in houses[12].readings {
    match trouble {
      :slow_clock => reading.minute -= 1
      :fast_clock => reading.minute += 1
      :flickering => reading.volts = Volts(Hundredths.units(12_700 + 10 * (reading.minute % 2)))
      :from_elsewhere => {}
    }
  }

  houses[12].readings.retain(reading => reading.minute <= now)
}

// It's verified as the third phase of t0, as its second, or ahead of a good home on its own wire.
test "under heavy sway, verifying one bad home adds no wrong guess and no dispute" {
  trouble = each(Trouble.all)
  visited = each([0, 6, 18], [0, 6, 18, 24], [0, 18, 24, 30], [0, 6, 13, 18])
  for seed in 0..10 {
    noise = if seed % 2 == 0 { 0.1 } else { 0.7 }
    plan = Plan { seed: u32(seed), transformer_sway: 4.0, meter_noise: noise }
    var houses = hillside.build(plan)
    spoil(edit houses, plan, trouble)
    without = work_out(facts_of(houses, visited))
    for i, entry in work_out(facts_of(houses, visited + [12])) {
      if entry.is_disputed() { expect without[i].is_disputed() }
      if entry.placement.wire() is some(wire) and wire != houses[i].wire {
        expect without[i].placement == entry.placement
      }
    }
  }
}
