// The one way in which scenes describe homes. Start from `steady`, `periodic` or `on_wire`, change
// the readings with a Home's methods, and `install` the result.
import /src/readings { Hundredths, Reading, Volts, Watts }
import /src/samples { series }
import ./clients { add_home, send_all, send_readings }

// The readings are a minute apart and end now. The methods count them from 0.
pub data Home { name: Text, readings: List<Reading> }

// Three hours of readings.
pub const usual_count = 181

// Just under a day, so that none leaves the window while a scene runs.
pub const day_count = 1_430

// A home that always reads 127 V.
pub fn steady(name: Str, watts: Watts = 500, count: Size = usual_count) -> Home {
  Home { name, readings: series(count, _ => 12_700) }.drawing(watts, _ => true)
}

// A home that reads 126 V at the multiples of its period.
pub fn periodic(name: Str, period: Int, watts: Watts = 500, count: Size = usual_count) -> Home {
  steady(name, watts, count).dipping_every(period)
}

pub fn Home.dipping(take self, at: fn(Int) -> Bool, centivolts: Int = 100) -> Home {
  @changed(at, reading => Reading {
    ..reading,
    volts: Volts(reading.volts - Hundredths.units(centivolts)),
  })
}

pub fn Home.dipping_every(take self, period: Int, centivolts: Int = 100) -> Home {
  @dipping(i => i % period == 0, centivolts)
}

pub fn Home.drawing(take self, watts: Watts, at: fn(Int) -> Bool) -> Home {
  @changed(at, reading => Reading { ..reading, watts })
}

// At these readings, the home draws nothing.
pub fn Home.dead(take self, at: fn(Int) -> Bool, volts: Volts = 0) -> Home {
  @changed(at, reading => Reading { ..reading, volts, watts: 0 })
}

// Each reading is dated a minute early.
pub fn Home.with_slow_clock(take self) -> Home {
  @changed(_ => true, reading => Reading { ..reading, minute: reading.minute - 1 })
}

// The meter is new, and sends only its last readings.
pub fn Home.only_last(self, count: Size) -> Home {
  Home { name: @name, readings: @readings.last_items(count) }
}

fn Home.changed(take self, at: fn(Int) -> Bool, change: fn(Reading) -> Reading) -> Home {
  for i, edit reading in @readings {
    if at(i) { reading = change(reading) }
  }

  self
}

// ## Wires

// A wire's homes dip together, and are called after its letter, as in a1 and a2.
pub table Letter | wire: Str | period: Int {
  a              | "t1/a"    | 7
  b              | "t1/b"    | 11
  c              | "t1/c"    | 13
  d              | "t2/a"    | 17
  e              | "t2/b"    | 19
  f              | "t2/c"    | 23
}

// A home for each of these loads.
pub fn on_wire(letter: Letter, watts: [Watts], count: Size = usual_count) -> List<Home> {
  List.filled_by(watts.size, i => periodic("{letter.name}{i + 1}", letter.period, watts[i], count))
}

// Verifies the first home on each of these wires.
pub fn verify_first(letters: [Letter]) {
  for letter in letters { send_all(["VERIFY {letter.name}1 {letter.wire}"]) }
}

// ## Putting homes on the server

// Adds each home, and has its meter send its readings.
pub fn install(homes: [Home]) {
  for home in homes {
    key = add_home(home.name)
    for batch in home.readings.chunks(50) {
      fields = batch.map(each => "{each.minute * 60} {each.volts} {each.watts}")
      expect send_readings(home.name, key, fields.join(" ")) == "OK {batch.size} 0 0"
    }
  }
}

// Installs homes that include a1, b1 and c1, and verifies those three.
pub fn install_t1(homes: [Home]) {
  install(homes)
  verify_first([:a, :b, :c])
}

// The street that most scenes start from. Its wires carry 2,000, 1,000 and 1,500 W, unless their
// homes' loads are given.
pub fn install_street(
  extra: [Home] = [],
  a: [Watts] = [500; 4],
  b: [Watts] = [500; 2],
  c: [Watts] = [750; 2],
) {
  install_t1(on_wire(:a, a) + on_wire(:b, b) + on_wire(:c, c) + extra)
}

// The one move that evens out the usual street.
pub const street_move = "a2 t1/a t1/b 500"

// x1 and x2 dip together, and with nobody on t1.
pub fn branch(first: Watts = 500, second: Watts = 500) -> List<Home> {
  [periodic("x1", 17, first), periodic("x2", 17, second)]
}
