// What a meter measures, and which readings are recent enough to use.

pub const window_minutes = 24 * 60

// A meter's clock may run this far ahead of the server's.
const max_minutes_ahead = 2

const min_live_volts: Volts = 50
const min_for_load = 60

pub type Minute = Int  // Counted from 1970, in UTC.
pub type Hour = Int

pub type Hundredths = Decimal(2)
pub type Volts = Hundredths where 0 <= it <= 1_000
pub type Watts = Int where -1_000_000 <= it <= 1_000_000  // Negative while a home exports power.

pub data Reading { minute: Minute, volts: Volts, watts: Watts }

pub fn parse_volts(word: Str) -> Volts? { Volts.of(try Hundredths.read(word)) }

pub fn minute_of(moment: Moment) -> Minute { moment.seconds().floor_div(60) }
pub fn hour_of(minute: Minute) -> Hour { minute.floor_div(60) }

// The window is the day that ends with the current minute.
pub fn window_start(now: Minute) -> Minute { now - window_minutes + 1 }

pub fn Reading.is_timely(self, now: Minute) -> Bool {
  window_start(now) <= @minute <= now + max_minutes_ahead
}

// A dead wire shows neither which wire a home is on, nor what the home would draw.
pub fn Reading.is_blackout(self) -> Bool { @volts < min_live_volts }

// How many readings a load takes, given how many each home has. One shower could dominate less than
// an hour, and a few hours can't be set against the other homes' whole day.
pub fn needed_for_load(counts: [Size]) -> Size {
  claim every count: Int { (count >= result) == is_enough_for_load(count, counts) }

  in_order = counts.filter(count => count >= min_for_load).sorted()
  if in_order.is_empty() { return min_for_load }
  typical = in_order[(in_order.size - 1) / 2]
  prove every count: Int {
    (count >= 60 and typical <= 2 * count) == is_enough_for_load(count, counts)
  } by {
    counts_up_to(in_order, (in_order.size - 1) / 2, 2 * count)
    prove in_order.count(other => other <= 2 * count)
      == counts.count(other => 60 <= other <= 2 * count)
  }

  max(typical.ceil_div(2), min_for_load)
}

// An item of a sorted list is within a limit just when more items are than come before it.
proof fn counts_up_to(in_order: [Size], at: Int, limit: Int) {
  require in_order.is_sorted(), 0 <= at < in_order.size
  claim (in_order[at] <= limit) == (in_order.count(item => item <= limit) > at)

  split = if in_order[at] <= limit { at + 1 } else { at }
  prove in_order[..split] + in_order[split..] == in_order
  prove if in_order[at] <= limit {
    in_order[..split].count(item => item <= limit) == split
  } else {
    in_order[split..].count(item => item <= limit) == 0
  }
}

pub fn average_watts(recent: [Reading], needed: Size) -> Watts? {
  require needed > 0
  claim (result is not none) == (recent.size >= needed)

  if recent.size < needed { return none }
  Watts(recent.sum(reading => reading.watts) / recent.size)
}

// A load takes 60 readings, and half as many as the typical home has. Put without a median: of the
// homes that have 60, at least half have no more than twice this count.
pub spec fn is_enough_for_load(count: Int, counts: [Size]) -> Bool {
  count >= 60
    and 2 * counts.count(other => 60 <= other <= 2 * count) >= counts.count(other => other >= 60)
}

test "an average takes an hour of readings" {
  hour = List.filled_by(60, minute => Reading { minute, volts: 127, watts: Watts(10 * minute) })
  expect average_watts(hour, needed_for_load([60])) == 295
  expect average_watts(hour[1..], needed_for_load([59])) is none
}
