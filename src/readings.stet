// What a meter measures, and which readings are recent enough to use.

pub const window_minutes = 24 * 60

// A meter's clock may run this far ahead of the server's.
const max_minutes_ahead = 2

const min_live_volts: Volts = 50

pub type Minute = Int  // Counted from 1970, in UTC.
pub type Hour = Int

pub type Hundredths = Decimal(2)
pub type Volts = Hundredths where 0 <= it <= 1_000
pub type Watts = Int where -1_000_000 <= it <= 1_000_000  // Negative while a home exports power.

pub data Reading { minute: Minute, volts: Volts, watts: Watts }

pub fn parse_volts(word: Str) -> Volts? { Volts.of(try Hundredths.read(word)) }

pub fn minute_of(moment: Moment) -> Minute { moment.seconds().floor_div(60) }
pub fn hour_of(minute: Minute) -> Hour { minute.floor_div(60) }

// The window is the day that ends with the current minute.
pub fn window_start(now: Minute) -> Minute { now - window_minutes + 1 }

pub fn Reading.is_timely(self, now: Minute) -> Bool {
  window_start(now) <= @minute <= now + max_minutes_ahead
}

// A dead wire shows neither which wire a home is on, nor what the home would draw.
pub fn Reading.is_blackout(self) -> Bool { @volts < min_live_volts }

// Returns none for less than an hour's readings, which one shower could dominate.
pub fn average_watts(recent: [Reading]) -> Watts? {
  if recent.size < 60 { return none }
  Watts(recent.sum(reading => reading.watts) / recent.size)
}

// A load takes 60 readings, and half as many as the typical home has. Put without a median: of the
// homes that have 60, at least half have no more than twice this count.
pub spec fn is_enough_for_load(count: Int, counts: [Size]) -> Bool {
  count >= 60
    and 2 * counts.count(other => 60 <= other <= 2 * count) >= counts.count(other => other >= 60)
}

test "an average takes an hour of readings" {
  hour = List.filled_by(60, minute => Reading { minute, volts: 127, watts: Watts(10 * minute) })
  expect average_watts(hour) == 295
  expect average_watts(hour[1..]) is none
}
