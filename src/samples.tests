// Values and runs of readings that several modules' tests share.
import ./readings { Hundredths, Reading, Volts }
import ./state { MeterKey }

// The minute in which a scene starts, which is 09:00 UTC on 2027-03-01.
pub const now = 30_064_860

pub const key: MeterKey = "0123456789abcdef0123456789abcdef"

// One reading a minute, ending now. The readings count from 0.
pub fn series(count: Size, centivolts: fn(Int) -> Int) -> List<Reading> {
  List.filled_by(count, i => Reading {
    minute: now - count + 1 + i,
    volts: Volts(Hundredths.units(centivolts(i))),
    watts: 0,
  })
}

// A series at 127 V, with a dip of 1 V at each of these readings.
pub fn dipping_at(count: Size, dips: [Int]) -> List<Reading> {
  series(count, i => if dips.has(i) { 12_600 } else { 12_700 })
}
