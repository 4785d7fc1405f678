// WIRING, GROUPS and SUSPECTS.
import server/scenarios { power_loss, start }
import /src/hillside { Plan }
import /src/main { with_server }
import ./clients { add_home, report, send_all, sign_in }
import ./homes {
  day_count, Home, install, install_street, Letter, on_wire, periodic, steady, verify_first,
}

with scenarios

// Simulates three hours of h0 to h2 on t0/a, h3 to h5 on t0/b and h6 to h8 on t0/c.
fn install_hillside() {
  houses = hillside.build(Plan { wires: 3, homes_per_wire: 3, minutes: 180 })
  install(List.filled_by(houses.size, i => Home { name: "h{i}", readings: houses[i].readings }))
}

test "readings and two verified homes give a wiring list, which survives a power failure" {
  with_server(() => {
    install_hillside()
    _ = add_home("new")
    send_all(["VERIFY h0 t0/a", "VERIFY h4 t0/b"])
    expected: List<Text> = [
      "h0 t0/a verified",
      "h1 t0/a inferred",
      "h2 t0/a inferred",
      "h3 t0/b inferred",
      "h4 t0/b verified",
      "h5 t0/b inferred",
      "h6 - unnamed",
      "h7 - unnamed",
      "h8 - unnamed",
      "new - too_few",
    ]
    expect report("WIRING") == expected
    expect report("GROUPS") == ["t0/a h0 h1 h2", "t0/b h3 h4 h5", "unnamed h6 h7 h8"]

    power_loss()
    start([])
    sign_in("rui")
    expect report("WIRING", "rui") == expected
  })
}

test "a record is suspected only if the home is placed somewhere else" {
  with_server(() => {
    install_hillside()
    send_all([
      "VERIFY h0 t0/a", "RECORD h0 t9/a", "RECORD h1 t0/b", "RECORD h2 t0/a", "RECORD h3 t0/a",
    ])
    expect report("SUSPECTS")
      == ["h0 t0/a verified recorded t9/a", "h1 t0/a inferred recorded t0/b"]

    send_all(["RECORD h0 -", "RECORD h1 t0/a"])
    expect report("SUSPECTS") == []
  })
}

test "verified homes that dip together but disagree are listed for a second look" {
  with_server(() => {
    install_hillside()
    send_all(["VERIFY h0 t0/a", "VERIFY h1 t0/b"])
    expect report("SUSPECTS") == ["h0 t0/a verified disputed", "h1 t0/b verified disputed"]
    expect report("GROUPS").has("disputed h0 h1 h2")

    send_all(["UNVERIFY h1"])
    expect report("GROUPS").has("t0/a h0 h1 h2")
  })
}

test "SUSPECTS lists the records before the disputes, and a home may be among both" {
  with_server(() => {
    install_street()
    send_all(["RECORD b2 t1/b", "RECORD c2 t1/a", "VERIFY b2 t1/c"])
    expect report("SUSPECTS") == [
      "b2 t1/c verified recorded t1/b",
      "c2 t1/c inferred recorded t1/a",
      "b1 t1/b verified disputed",
      "b2 t1/c verified disputed",
    ]
  })
}

// a and b dip at different times, and x and y dip with both.
test "two neighbors that are as like one verified home as another both stay unassigned" {
  with_server(() => {
    for (home, period, first) in [("a", 10, 8), ("b", 10, 3), ("x", 5, 3), ("y", 5, 3)] {
      install([steady(home, watts: 0, count: 71).dipping(i => i % period == first)])
    }

    send_all(["VERIFY a t1/a", "VERIFY b t1/b"])
    expect report("WIRING") == ["a t1/a verified", "b t1/b verified", "x - tied", "y - tied"]
  })
}

test "after a silent day the guesses lapse, and the verification stands" {
  with_server(() => {
    install_hillside()
    send_all(["VERIFY h0 t0/a"])
    scenarios.move_clock(24h)
    wiring = report("WIRING")
    expect wiring.size == 9 and wiring[..2] == ["h0 t0/a verified", "h1 - too_few"]
    expect report("GROUPS") == []
  })
}

// ## Homes that a crew has moved

test "a home that was moved doesn't take its old neighbors with it" {
  with_server(() => {
    install_hillside()
    send_all(["VERIFY h0 t0/a", "MOVED h0 t0/c"])
    wiring = report("WIRING")
    expect wiring.size == 9 and wiring[..2] == ["h0 t0/c verified", "h1 - unnamed"]

    send_all(["VERIFY h1 t0/a"])
    groups = report("GROUPS")
    expect groups.size == 3 and groups[0] == "t0/a h1 h2"
  })
}

test "a moved home keeps its record, and takes its load with it" {
  with_server(() => {
    install_street()
    send_all(["RECORD a2 t1/a", "MOVED a2 t1/b"])
    expect report("SUSPECTS") == ["a2 t1/b verified recorded t1/a"]
    expect report("LOADS") == ["t1/a 1500 3 0", "t1/b 1500 3 0", "t1/c 1500 2 0", "- 0 0 0"]
    expect report("GROUPS") == ["t1/a a1 a3 a4", "t1/b b1 b2", "t1/c c1 c2"]
  })
}

test "a mistyped MOVED can't be undone, so the home's old group needs another verification" {
  with_server(() => {
    install_street()
    send_all(["MOVED a1 t1/b", "UNVERIFY a1", "VERIFY a1 t1/a"])
    expect report("GROUPS") == ["unnamed a2 a3 a4", "t1/b b1 b2", "t1/c c1 c2"]
    expect report("MOVES") == []
    send_all(["VERIFY a2 t1/a"])
    expect report("GROUPS") == ["t1/a a2 a3 a4", "t1/b b1 b2", "t1/c c1 c2"]
    expect report("MOVES") == ["a1 t1/a t1/b 500"]
  })
}

// ## Homes that share little

fn dipping_at(name: Str, dips: [Int]) -> Home { steady(name).dipping(i => dips.has(i)) }

data Verdict { wiring: List<Text>, groups: List<Text> }

const refused = Verdict { wiring: ["p t1/a verified", "q - no_match"], groups: [] }
const accepted = Verdict { wiring: ["p t1/a verified", "q t1/a inferred"], groups: ["t1/a p q"] }

// Verifies p, and returns the lines of WIRING and of GROUPS.
fn judge_pair() -> Verdict {
  send_all(["VERIFY p t1/a"])
  Verdict { wiring: report("WIRING"), groups: report("GROUPS") }
}

test "two homes that share one step of the grid aren't put on one wire" {
  with_server(() => {
    for home in ["p", "q"] { install([steady(home).dipping(i => i >= 90)]) }
    expect judge_pair() == refused
  })
}

test "one great step doesn't join two homes whose small dips differ" {
  with_server(() => {
    for (home, period) in [("p", 7), ("q", 11)] {
      install([
        steady(home).dipping(i => i >= 90, centivolts: 500).dipping_every(period, centivolts: 1),
      ])
    }

    expect judge_pair() == refused
  })
}

fn expect_pair(p_dips: [Int], q_dips: [Int], expected: Verdict) {
  with_server(() => {
    install([dipping_at("p", p_dips), dipping_at("q", q_dips)])
    expect judge_pair() == expected
  })
}

test "one shared dip isn't enough" { expect_pair([90], [90], refused) }

test "two shared dips can be enough" { expect_pair([60, 120], [60, 120], accepted) }

// That's 4.71 standard errors, and 3.70 with two minutes left out.
test "a likeness is refused if it needs its two best minutes" {
  expect_pair([10, 20, 30, 40, 50], [10, 20, 30, 40, 70], refused)
}

// That's 5.72 standard errors, and 4.71 with two minutes left out.
test "a likeness is accepted if it can do without its two best minutes" {
  expect_pair([10, 20, 30, 40, 50, 60], [10, 20, 30, 40, 60, 70], accepted)
}

// That's 3.79 standard errors. r is closer to each of them, but it ties between them and s.
test "a pair that's refused alone is still refused beside homes that aren't in its group" {
  with_server(() => {
    install([dipping_at("p", [10, 20, 30, 40, 50, 60]), dipping_at("q", [10, 20, 30, 40, 70, 80])])
    expect judge_pair() == refused

    install([
      dipping_at("r", [10, 20, 30, 40, 50, 60, 70, 80, 90, 100]),
      dipping_at("s", [50, 60, 70, 80, 90, 100]),
    ])
    expect judge_pair() == Verdict {
      wiring: ["p t1/a verified", "q - no_match", "r - tied", "s - no_match"],
      groups: [],
    }
  })
}

// ## Stuck meters

test "a meter that has been stuck all day doesn't take a newer home off its wire" {
  flicker = each(0, 10)
  with_server(() => {
    on_a = on_wire(:a, [500; 2], count: 121)
    stuck = steady("x", count: day_count).dipping(i => i % 2 == 1, centivolts: -flicker)
    install([on_a[0], on_a[1].dipping_every(5, centivolts: 40), stuck])
    verify_first([:a])
    expect report("WIRING") == ["a1 t1/a verified", "a2 t1/a inferred", "x - no_match"]
    send_all(["VERIFY x t1/b"])
    expect report("WIRING") == ["a1 t1/a verified", "a2 t1/a inferred", "x t1/b verified"]
  })
}

test "with a stuck meter verified, a crew's mistake is disputed and the other groups stay" {
  with_server(() => {
    own_periods = [17, 19, 23, 29, 31, 37, 43, 47]
    for i, home in on_wire(:a, [500; 3]) + on_wire(:b, [500; 3]) + on_wire(:c, [500; 3])[1..] {
      install([home.dipping_every(own_periods[i], centivolts: 30)])
    }

    install([steady("c1")])
    verify_first([:a, :b, :c])
    send_all(["VERIFY a2 t1/b"])
    expect report("GROUPS") == ["disputed a1 a2 a3", "t1/b b1 b2 b3", "unnamed c2 c3"]
    expect report("SUSPECTS") == ["a1 t1/a verified disputed", "a2 t1/b verified disputed"]
    expect report("VISITS")
      == ["a1 disputed 500 1 0", "c2 unnamed 1000 2 0", "b2 unchecked 1000 2 0"]
  })
}

// ## One bad verified home

// Two homes. t1 sways by 4 V at every fourth reading, and t2 at every fifth.
fn swaying(letter: Letter) -> List<Home> {
  period = if letter.wire.starts_with("t1/") { 4 } else { 5 }
  on_wire(letter, [500; 2]).map(home => home.dipping_every(period, centivolts: 400))
}

// Installs the swaying homes of every wire, with this one as c1, and verifies a1, b1, c1 and d1.
fn install_swaying_with(c1: Home) {
  install([c1] + Letter.all.flat_map(swaying).filter(home => home.name != "c1"))
  verify_first([:a, :b, :c, :d])
}

fn expect_phases_apart() {
  expect report("GROUPS")
    == ["t1/a a1 a2", "t1/b b1 b2", "t2/a d1 d2", "unnamed e1 e2", "unnamed f1 f2"]
  expect report("SUSPECTS") == []
}

test "a verified meter with a slow clock doesn't merge another transformer's phases" {
  with_server(() => {
    install_swaying_with(swaying(:c)[0].with_slow_clock())
    expect_phases_apart()
    send_all(["VERIFY c2 t1/c"])
    expect_phases_apart()
  })
}

test "a home from elsewhere that's verified by mistake doesn't merge any phases" {
  with_server(() => {
    install_swaying_with(periodic("c1", 29).dipping_every(9, centivolts: 400))
    expect_phases_apart()
  })
}
