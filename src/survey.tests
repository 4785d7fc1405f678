import random
import ./readings { Hundredths, Volts, Watts }
import ./samples { key, now }

// The homes come in the order of their readings.
fn facts_from(homes: [List<Reading>]) -> List<Facts> {
  var saved = State()
  for i, sent in homes {
    id = HomeId("casa-{i.zero_pad(2)}")
    saved.add_home(id, key)
    expect saved.add_readings(id, key, sent, now).added == sent.size
  }

  gather_facts(saved, now)
}

// One reading a minute, ending now. About `dead_share` of them are under 50 V.
fn draw_readings(edit rng: random.Rng, count: Size, dead_share: F64) -> List<Reading> {
  var drawn = List<Reading>()
  for age in 0..count {
    choices = if rng.chance(dead_share) { [0, 2_400, 4_999] } else { [5_000, 12_600, 12_700] }
    drawn.push(Reading {
      minute: now - age,
      volts: Volts(Hundredths.units(choices[rng.below(3)])),
      watts: Watts(rng.between(-500, 3_000)),
    })
  }

  drawn
}

type Few = Size where it <= 6

// Every report is made from these facts.
test "a minute under 50 V is like a minute with no reading" (seed: u32, count: Few) {
  var rng = random.new(seed)
  homes = List.filled_by(count, _ => draw_readings(edit rng, rng.between(0, 300), rng.float()))
  expect facts_from(homes)
    == facts_from(homes.map(sent => sent.filter(reading => reading.volts >= 50)))
}

test "a load is known just when it has 60 live readings, and half the typical count" (seed: u32) {
  var rng = random.new(seed)
  homes = List.filled_by(rng.between(0, 12), _ => {
    size = [0, 59, 60, 61, 119, 120, 121, 122, 123, 242, 243][rng.below(11)]
    draw_readings(edit rng, size, [0.0, 0.0, 0.5][rng.below(3)])
  })

  live = homes.map(sent => sent.filter(reading => reading.volts >= 50))
  counts = live.map(sent => sent.size).filter(size => size >= 60).sorted()
  for i, facts in facts_from(homes) {
    if live[i].size >= 60 and 2 * live[i].size >= counts[(counts.size - 1) / 2] {
      expect facts.watts == Watts(live[i].sum(reading => reading.watts) / live[i].size)
    } else {
      expect facts.watts is none
    }
  }
}
