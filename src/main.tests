// These tests run the real main on a simulated network, disk and clock.
import tasks
import server/scenarios { checkpoint, power_loss, send_sigterm, set_disk_fault, start, write_bytes }
import ./hillside { Plan }
import ./readings { Volts, Watts }
import ./samples
import ./scenes/clients {
  add_home, port, report, seconds_now, send, send_all, send_readings, sign_in, token_of,
}
import ./scenes/homes {
  branch, day_count, Home, install, install_street, install_t1, Letter, on_wire, periodic, steady,
  street_move, verify_first,
}

with scenarios

// Starts the server, with Ana signed in on the connection "ana".
fn with_server(scenario: fn()) {
  address = "127.0.0.1:{port}"
  engineers = "ENGINEERS=ana:{token_of("ana")},rui:{token_of("rui")}"
  scenarios.run(main, settings: [engineers, "--listen", address, "--meters", address], () => {
    expect seconds_now() / 60 == samples.now  // The homes' readings end at that minute.
    sign_in("ana")
    scenario()
  })
}

// ## Engineers

test "each home gets a key of its own, and survives a power failure" {
  with_server(() => {
    expect add_home("casa-1") != add_home("casa-2")
    power_loss()
    start([])
    sign_in("rui")
    expect send("ADD Casa-1", "rui") == "ERR exists"
  })
}

test "when two engineers add the same home at once, only one succeeds" {
  with_server(() => {
    sign_in("rui")
    replies = simulate(only: [], () => tasks.map(["ana", "rui"], name => send("ADD casa", name)))
    expect replies.count(reply => reply.starts_with("OK ")) == 1
    expect replies.has("ERR exists")
  })
}

test "a verification has to be withdrawn before another can replace it" {
  with_server(() => {
    _ = add_home("casa")
    expect send("VERIFY casa t1/a") == "OK"
    expect send("VERIFY casa T1/A") == "OK"
    expect send("RECORD casa t1/b") == "OK"
    expect send("REKEY casa").starts_with("OK ")
    expect send("VERIFY casa t1/b") == "ERR verified"
    expect send("UNVERIFY casa") == "OK"
    expect send("VERIFY casa t1/b") == "OK"
  })
}

test "when two crews verify a home on different wires at once, one is told" {
  with_server(() => {
    _ = add_home("casa")
    sign_in("rui")
    replies = simulate(only: [], () => {
      tasks.map(["ana", "rui"], name => send("VERIFY casa {name}/a", name))
    })

    expect replies.sorted() == ["ERR verified", "OK"]
  })
}

test "a home that was removed can't be changed" {
  with_server(() => {
    _ = add_home("casa")
    expect send("REMOVE casa") == "OK"
    for request in [
      "REMOVE casa", "REKEY casa", "RECORD casa -", "VERIFY casa t1/a", "UNVERIFY casa",
    ] {
      expect send(request) == "ERR missing"
    }
  })
}

test "a line that isn't a command closes the connection, and a mistyped argument doesn't" {
  with_server(() => {
    expect send("ADD") == "ERR args"
    expect send("ADD a/b") == "ERR bad"
    reply = write_bytes("ana", "{each("HELLO", "x".repeat(2_000))}\nADD casa\n", 1s)
    expect reply.bytes() == "ERR unknown\n"
    expect reply.is_closed()
  })
}

test "a stranger is turned away, and the lines that follow aren't run" {
  with_server(() => {
    reply = write_bytes("stranger", "{each("AUTH guess", "AUTH ", "ADD casa")}\nADD casa\n", 5s)
    expect reply.bytes() == "ERR denied\n"
    expect reply.is_closed()
    _ = add_home("casa")
  })
}

test "a shutdown doesn't wait for an idle client" {
  with_server(() => {
    _ = add_home("casa")
    since = checkpoint()
    send_sigterm()
    expect since.exit_codes() == [0]
    expect checkpoint().at - since.at < 1000
  })
}

// ## Meters

test "a meter is told how many readings were new, repeated and outside the window" {
  with_server(() => {
    key = add_home("casa")
    now = seconds_now()
    expect send_readings("casa", key, "{now} 127.1 300") == "OK 1 0 0"
    expect send_readings(
      "casa",
      key,
      "{now - 60} 126 0 {now} 127.1 300 {now + 3_600} 127 0 0 127 0",
    ) == "OK 1 1 2"
    expect send_readings("casa", key, "{now} high 300") == "ERR bad"
  })
}

test "only a home's current key can report for it" {
  with_server(() => {
    old_key = add_home("casa")
    neighbors_key = add_home("vizinha")
    new_key = send("REKEY casa").strip_prefix("OK ") else panic("there's no new key")
    reading = "{seconds_now()} 127 300"
    expect send_readings("casa", old_key, reading) == ""
    expect send_readings("casa", neighbors_key, reading) == ""
    expect send_readings("nowhere", new_key, reading) == ""
    expect send_readings("casa", new_key, reading) == "OK 1 0 0"
  })
}

test "a reading that can't be saved isn't acknowledged, and can be sent again" {
  with_server(() => {
    key = add_home("casa")
    reading = "{seconds_now()} 127 300"
    set_disk_fault(:full)
    expect send_readings("casa", key, reading) == "ERR down"
    set_disk_fault(:ok)
    expect send_readings("casa", key, reading) == "OK 1 0 0"
  })
}

test "a reading that races with its home's removal isn't left for the next home of that name" {
  with_server(() => {
    key = add_home("casa")
    reading = "{seconds_now()} 127 300"
    simulate(only: [], () => {
      _ = tasks.all(() => send("REMOVE casa"), () => send_readings("casa", key, reading))
    })

    expect send_readings("casa", add_home("casa"), reading) == "OK 1 0 0"
  })
}

test "old readings are deleted in the background" {
  with_server(() => {
    key = add_home("casa")
    reading = "{seconds_now()} 127 300"
    expect send_readings("casa", key, reading) == "OK 1 0 0"
    scenarios.move_clock(25h)
    scenarios.wait(11m)

    // Back on the first day, the same reading counts as new.
    scenarios.move_clock(-25h)
    expect send_readings("casa", key, reading) == "OK 1 0 0"
  })
}

test "whatever fails, a datagram is saved whole or not at all, and an acknowledged one is kept" {
  with_server(() => {
    key = add_home("casa")
    batch = "{seconds_now() - 3_600} 126 200 {seconds_now()} 127 300"
    first = simulate(() => send_readings("casa", key, batch))

    // If the network repeated the first reply, a copy is still waiting on the first socket.
    second = send_readings("casa", key, batch, socket: "retry")
    expect second == "OK 0 2 0" or (second == "OK 2 0 0" and not first.starts_with("OK"))
  })
}

test "a datagram whose reply comes twice is saved once" {
  with_server(() => {
    key = add_home("casa")
    batch = "{seconds_now() - 3_600} 126 200 {seconds_now()} 127 300"
    faults = "error(Disk.read_at, 1, failed(other)), repeated(datagram, 2)"
    expect simulate(replay: faults, () => send_readings("casa", key, batch)) == "OK 2 0 0"
    expect write_bytes("casa", "", 5s).bytes().ends_with(" 2 0 0\n")  // This only listens.
    expect send_readings("casa", key, batch) == "OK 0 2 0"
  })
}

// ## Reports

// Simulates three hours of h0 to h2 on t0/a, h3 to h5 on t0/b and h6 to h8 on t0/c.
fn install_hillside() {
  houses = hillside.build(Plan { wires: 3, homes_per_wire: 3, minutes: 180 })
  install(List.filled_by(houses.size, i => Home { name: "h{i}", readings: houses[i].readings }))
}

test "a report on no homes is empty" {
  with_server(() => {
    for request in ["WIRING", "GROUPS", "SUSPECTS", "MOVES", "VISITS"] {
      expect report(request) == []
    }
  })
}

test "readings and two verified homes give a wiring list, which survives a power failure" {
  with_server(() => {
    install_hillside()
    _ = add_home("new")
    send_all(["VERIFY h0 t0/a", "VERIFY h4 t0/b"])
    expected: List<Text> = [
      "h0 t0/a verified",
      "h1 t0/a inferred",
      "h2 t0/a inferred",
      "h3 t0/b inferred",
      "h4 t0/b verified",
      "h5 t0/b inferred",
      "h6 - unnamed",
      "h7 - unnamed",
      "h8 - unnamed",
      "new - too_few",
    ]
    expect report("WIRING") == expected
    expect report("GROUPS") == ["t0/a h0 h1 h2", "t0/b h3 h4 h5", "unnamed h6 h7 h8"]

    power_loss()
    start([])
    sign_in("rui")
    expect report("WIRING", "rui") == expected
  })
}

test "a record is suspected only if the home is placed somewhere else" {
  with_server(() => {
    install_hillside()
    send_all([
      "VERIFY h0 t0/a", "RECORD h0 t9/a", "RECORD h1 t0/b", "RECORD h2 t0/a", "RECORD h3 t0/a",
    ])
    expect report("SUSPECTS")
      == ["h0 t0/a verified recorded t9/a", "h1 t0/a inferred recorded t0/b"]

    send_all(["RECORD h0 -", "RECORD h1 t0/a"])
    expect report("SUSPECTS") == []
  })
}

test "verified homes that dip together but disagree are listed for a second look" {
  with_server(() => {
    install_hillside()
    send_all(["VERIFY h0 t0/a", "VERIFY h1 t0/b"])
    expect report("SUSPECTS") == ["h0 t0/a verified disputed", "h1 t0/b verified disputed"]
    expect report("GROUPS").has("disputed h0 h1 h2")

    send_all(["UNVERIFY h1"])
    expect report("GROUPS").has("t0/a h0 h1 h2")
  })
}

// a and b dip at different times, and x and y dip with both.
test "two neighbors that are as like one verified home as another both stay unassigned" {
  with_server(() => {
    for (home, period, first) in [("a", 10, 8), ("b", 10, 3), ("x", 5, 3), ("y", 5, 3)] {
      install([steady(home, watts: 0, count: 71).dipping(i => i % period == first)])
    }

    send_all(["VERIFY a t1/a", "VERIFY b t1/b"])
    expect report("WIRING") == ["a t1/a verified", "b t1/b verified", "x - tied", "y - tied"]
  })
}

test "a home that was moved doesn't take its old neighbors with it" {
  with_server(() => {
    install_hillside()
    send_all(["VERIFY h0 t0/a", "MOVED h0 t0/c"])
    wiring = report("WIRING")
    expect wiring.size == 9 and wiring[..2] == ["h0 t0/c verified", "h1 - unnamed"]

    send_all(["VERIFY h1 t0/a"])
    groups = report("GROUPS")
    expect groups.size == 3 and groups[0] == "t0/a h1 h2"
  })
}

test "each wire's load is totaled, along with what couldn't be placed or measured" {
  with_server(() => {
    install([steady("bar", 900, 60), steady("solar", -200, 60), steady("lost", 70, 60)])
    _ = add_home("silent")
    send_all(["VERIFY bar t0/a", "VERIFY solar t0/a", "VERIFY silent t0/b"])
    expect report("LOADS") == ["t0/a 700 2 0", "t0/b 0 1 1", "t0/c 0 0 0", "- 70 1 0"]
  })
}

test "each transformer is evened out by itself, and a move that's been made isn't suggested again" {
  with_server(() => {
    for (home, watts, wire) in [
      ("a", 400, "t2/c"),
      ("b", 400, "t2/c"),
      ("c", 900, "t1/a"),
      ("d", 900, "t1/a"),
    ] {
      install([steady(home, Watts(watts), count: 60)])
      send_all(["VERIFY {home} {wire}"])
    }

    expect report("MOVES") == ["c t1/a t1/b 900", "a t2/c t2/a 400"]
    send_all(["MOVED c t1/b"])
    expect report("MOVES") == ["a t2/c t2/a 400"]
    expect report("LOADS")[..2] == ["t1/a 900 1 0", "t1/b 900 1 0"]
  })
}

test "after a silent day the guesses lapse, and the verification stands" {
  with_server(() => {
    install_hillside()
    send_all(["VERIFY h0 t0/a"])
    scenarios.move_clock(24h)
    wiring = report("WIRING")
    expect wiring.size == 9 and wiring[..2] == ["h0 t0/a verified", "h1 - too_few"]
    expect report("GROUPS") == []
  })
}

test "when crews verify and ask at once, each sees its own finding" {
  with_server(() => {
    sign_in("rui")
    for name in ["ana", "rui"] { _ = add_home("by-{name}", name) }
    simulate(only: [], () => {
      _ = tasks.map(["ana", "rui"], name => {
        send_all(["VERIFY by-{name} t0/a"], name)
        expect report("WIRING", name).has("by-{name} t0/a verified")
      })
    })
  })
}

test "whatever fails, a confirmed verification is kept" {
  with_server(() => {
    _ = add_home("casa")
    reply = simulate(() => send("VERIFY casa t1/a"))
    sign_in("rui")
    listing = report("WIRING", "rui")
    expect listing == ["casa t1/a verified"] or (listing == ["casa - too_few"] and reply != "OK")
  })
}

// ## Moves while some of the load is in doubt

test "with every home placed, a home is moved from the heaviest phase to the lightest" {
  with_server(() => {
    install_street()
    expect report("MOVES") == [street_move]
  })
}

test "nothing is moved to a phase that an unnamed branch may already have filled" {
  with_server(() => {
    install_street(branch())
    expect report("WIRING").last_items(2) == ["x1 - unnamed", "x2 - unnamed"]
    expect report("LOADS") == ["t1/a 2000 4 0", "t1/b 1000 2 0", "t1/c 1500 2 0", "- 1000 2 0"]
    expect report("MOVES") == []
  })
}

test "verifying an unnamed branch settles which moves help" {
  with_server(() => {
    install_street(branch())
    send_all(["VERIFY x1 t1/b"])
    expect report("MOVES") == []
    send_all(["UNVERIFY x1", "VERIFY x1 t1/a"])
    expect report("MOVES") == ["a2 t1/a t1/b 500", "a3 t1/a t1/b 500"]
  })
}

test "a record on another transformer takes a home out of doubt, and doesn't place it" {
  with_server(() => {
    install_street(branch())
    wiring = report("WIRING")
    groups = report("GROUPS")
    send_all(["RECORD x1 t2/a", "RECORD x2 t2/a"])
    expect report("MOVES") == [street_move]
    send_all(["RECORD x2 t1/a"])
    expect report("MOVES") == []
    expect report("WIRING") == wiring
    expect report("GROUPS") == groups
  })
}

test "a move has to narrow the smaller gap by 100 W, and an export counts as a load" {
  (watts, is_moved) = each((250, true), (251, false), (-251, false))
  with_server(() => {
    install_street(branch(200, Watts(watts)))
    expect report("MOVES") == if is_moved { [street_move] } else { [] }
  })
}

test "a silent home counts as the heaviest, unless it's verified on the third phase" {
  with_server(() => {
    install_street()
    _ = add_home("x1")
    expect report("MOVES") == []
    send_all(["VERIFY x1 t1/b"])
    expect report("MOVES") == []
    send_all(["UNVERIFY x1", "VERIFY x1 t1/c"])
    expect report("MOVES") == [street_move]
  })
}

test "the allowance comes off the gap that earlier moves leave" {
  with_server(() => {
    install_street(a: [500; 6])
    _ = add_home("x1")
    expect report("MOVES") == [street_move]
  })
}

// If x1 exports 750 W, the move would turn a gap of 250 W into one of 750 W.
test "nothing is moved off a phase that a silent home's export may already have lightened" {
  with_server(() => {
    install_street()
    _ = add_home("x1")
    send_all(["VERIFY x1 t1/a"])
    expect report("MOVES") == []
  })
}

// ## Moves while a verification is disputed

test "a home verified on the wrong wire doesn't get an even transformer made uneven" {
  with_server(() => {
    install_street(a: [500; 2], c: [500; 2])
    send_all(["VERIFY b2 t1/a"])
    expect report("SUSPECTS") == ["b1 t1/b verified disputed", "b2 t1/a verified disputed"]
    expect report("LOADS") == ["t1/a 1500 3 0", "t1/b 500 1 0", "t1/c 1000 2 0", "- 0 0 0"]
    expect report("WIRING")[2..4] == ["b1 t1/b verified", "b2 t1/a verified"]
    expect report("MOVES") == []
  })
}

test "nothing is moved to a disputed wire until a crew settles it" {
  with_server(() => {
    install_street()
    send_all(["VERIFY b2 t1/c"])
    expect report("MOVES") == []
    send_all(["UNVERIFY b2"])
    expect report("MOVES") == [street_move]
  })
}

test "nothing is moved off a disputed wire, even from a group that isn't in the dispute" {
  with_server(() => {
    install_street(branch())
    send_all(["VERIFY x1 t1/a", "VERIFY x2 t2/a"])
    expect report("LOADS").has("t1/a 2500 5 0")
    expect report("MOVES") == []
  })
}

test "a transformer's other two wires are still evened out while one is disputed" {
  with_server(() => {
    install_street()
    send_all(["VERIFY c2 t2/a"])
    expect report("MOVES") == [street_move]
  })
}

// ## Homes that share little

fn dipping_at(name: Str, dips: [Int]) -> Home { steady(name).dipping(i => dips.has(i)) }

// Verifies p, and returns the lines of WIRING and of GROUPS.
fn judge_pair() -> Verdict {
  send_all(["VERIFY p t1/a"])
  Verdict { wiring: report("WIRING"), groups: report("GROUPS") }
}

data Verdict { wiring: List<Text>, groups: List<Text> }

const refused = Verdict { wiring: ["p t1/a verified", "q - no_match"], groups: [] }
const accepted = Verdict { wiring: ["p t1/a verified", "q t1/a inferred"], groups: ["t1/a p q"] }

test "two homes that share one step of the grid aren't put on one wire" {
  with_server(() => {
    for home in ["p", "q"] { install([steady(home).dipping(i => i >= 90)]) }
    expect judge_pair() == refused
  })
}

test "one great step doesn't join two homes whose small dips differ" {
  with_server(() => {
    for (home, period) in [("p", 7), ("q", 11)] {
      install([
        steady(home).dipping(i => i >= 90, centivolts: 500).dipping_every(period, centivolts: 1),
      ])
    }

    expect judge_pair() == refused
  })
}

fn expect_pair(p_dips: [Int], q_dips: [Int], expected: Verdict) {
  with_server(() => {
    install([dipping_at("p", p_dips), dipping_at("q", q_dips)])
    expect judge_pair() == expected
  })
}

test "one shared dip isn't enough" { expect_pair([90], [90], refused) }

test "two shared dips can be enough" { expect_pair([60, 120], [60, 120], accepted) }

// That's 4.71 standard errors, and 3.70 with two minutes left out.
test "a likeness is refused if it needs its two best minutes" {
  expect_pair([10, 20, 30, 40, 50], [10, 20, 30, 40, 70], refused)
}

// That's 5.72 standard errors, and 4.71 with two minutes left out.
test "a likeness is accepted if it can do without its two best minutes" {
  expect_pair([10, 20, 30, 40, 50, 60], [10, 20, 30, 40, 60, 70], accepted)
}

// That's 3.79 standard errors. r is closer to each of them, but it ties between them and s.
test "a pair that's refused alone is still refused beside homes that aren't in its group" {
  with_server(() => {
    install([dipping_at("p", [10, 20, 30, 40, 50, 60]), dipping_at("q", [10, 20, 30, 40, 70, 80])])
    expect judge_pair() == refused

    install([
      dipping_at("r", [10, 20, 30, 40, 50, 60, 70, 80, 90, 100]),
      dipping_at("s", [50, 60, 70, 80, 90, 100]),
    ])
    expect judge_pair() == Verdict {
      wiring: ["p t1/a verified", "q - no_match", "r - tied", "s - no_match"],
      groups: [],
    }
  })
}

// ## Visits

const line_a = "a2 unchecked 1500 3 0"
const line_b = "b2 unchecked 500 1 0"
const line_c = "c2 unchecked 750 1 0"
const line_x = "x1 unnamed 451 2 0"
const line_y = "y no_match 600 1 0"
const line_z = "z too_few 0 1 1"

// Adds an unnamed pair, a home that matches nobody and a silent one to the street.
fn install_street_with_strays() {
  install_street(branch(200, -251) + [periodic("y", 19, 600)])
  _ = add_home("z")
}

test "a group with one verified home is listed until a second is verified" {
  with_server(() => {
    install_street()
    expect report("VISITS") == [line_a, line_c, line_b]
    send_all(["VERIFY a2 t1/a"])
    expect report("VISITS") == [line_c, line_b]
    send_all(["VERIFY b2 t1/b", "VERIFY c2 t1/c"])
    expect report("VISITS") == []
  })
}

test "unassigned homes are visited before unchecked groups, the most watts first" {
  with_server(() => {
    install_street_with_strays()
    expect report("VISITS") == [line_y, line_x, line_z, line_a, line_c, line_b]
    send_all(["VERIFY x1 t1/b"])
    expect report("VISITS") == [line_y, line_z, line_a, line_c, line_b, "x2 unchecked 251 1 0"]
  })
}

test "a dispute starts with the verification that fewest others agree with" {
  with_server(() => {
    install_street()
    send_all(["VERIFY a2 t1/a", "VERIFY a3 t1/b"])
    expect report("VISITS") == ["a3 disputed 500 1 0", line_c, line_b]
    send_all(["SKIP a3"])
    expect report("VISITS") == ["a1 disputed 500 1 0", line_c, line_b]
    expect send("VERIFY a3 t1/a") == "ERR verified"
    expect report("VISITS") == ["a1 disputed 500 1 0", line_c, line_b]
    send_all(["UNVERIFY a3"])
    expect report("VISITS") == [line_c, line_b]
  })
}

test "a dispute comes first even if it counts no home, and equal watts go by name" {
  with_server(() => {
    install_street([periodic("y", 19, 600), periodic("w", 23, 600)])
    send_all(["VERIFY b2 t2/a"])
    expect report("VISITS") == ["b1 disputed 0 0 0", "w no_match 600 1 0", line_y, line_a, line_c]
    expect report("VISITS t2") == ["b1 disputed 0 0 0", "w no_match 600 1 0", line_y]
  })
}

test "VISITS orders names as WIRING does" {
  with_server(() => {
    for home in ["a_1", "a2", "B", "a10", "a", "a.1", "a-1", "aa", "9"] { _ = add_home(home) }

    in_order = ["9", "a", "a-1", "a.1", "a10", "a2", "a_1", "aa", "b"]
    expect report("WIRING") == in_order.map(home => "{home} - too_few")
    expect report("VISITS") == in_order.map(home => "{home} too_few 0 1 1")
  })
}

test "a transformer's visits are those with a home that's placed on it or in doubt for it" {
  with_server(() => {
    install_street_with_strays()
    send_all(["RECORD x1 t2/a", "RECORD x2 t2/b", "RECORD y t1/c"])
    expect report("VISITS t1") == [line_y, line_z, line_a, line_c, line_b]
    expect report("VISITS T2") == [line_x, line_z]
    expect report("VISITS t9") == [line_z]
    send_all(["RECORD x2 -"])
    expect report("VISITS t1") == [line_y, line_x, line_z, line_a, line_c, line_b]

    // A home that's placed isn't in doubt, whatever its record says.
    send_all(["RECORD a2 t9/a"])
    expect report("VISITS t9") == [line_x, line_z]
  })
}

test "VISITS takes one transformer at most, and not a wire" {
  with_server(() => {
    expect send("VISITS t1 t2") == "ERR args"
    expect send("VISITS t1/a") == "ERR bad"
  })
}

// ## Homes that a crew can't get into

test "a line names its first unmarked choice, or else comes last, and marks survive a crash" {
  with_server(() => {
    install_street_with_strays()
    send_all(["SKIP x1"])
    with_x2: List<Text> = [line_y, "x2 unnamed 451 2 0", line_z, line_a, line_c, line_b]
    expect report("VISITS") == with_x2

    send_all(["SKIP x2"])
    with_neither: List<Text> = [
      line_y,
      line_z,
      line_a,
      line_c,
      line_b,
      "x1 unnamed 451 2 0 skipped",
    ]
    expect report("VISITS") == with_neither

    power_loss()
    start([])
    sign_in("rui")
    expect report("VISITS", "rui") == with_neither
    send_all(["UNSKIP x2"], "rui")
    expect report("VISITS", "rui") == with_x2
  })
}

test "a mark outlasts a new key and a record, but not a verification or the home's removal" {
  with_server(() => {
    install_street_with_strays()
    send_all(["SKIP y", "SKIP z"])
    expect send("REKEY y").starts_with("OK ")
    send_all(["RECORD y t1/a"])
    expect report("VISITS")
      == [line_x, line_a, line_c, line_b, "y no_match 600 1 0 skipped", "z too_few 0 1 1 skipped"]

    send_all(["VERIFY y t1/a", "UNVERIFY y", "REMOVE z"])
    _ = add_home("z")
    expect report("VISITS") == [line_y, line_x, line_z, line_a, line_c, line_b]
  })
}

test "a verified home's mark is cleared by VERIFY or MOVED on the same wire, and not by UNVERIFY" {
  (request, mark) =
    each(("VERIFY casa t1/a", ""), ("MOVED casa t1/a", ""), ("UNVERIFY casa", " skipped"))

  with_server(() => {
    _ = add_home("casa")
    send_all(["VERIFY casa t1/a", "SKIP Casa", request, "UNVERIFY casa"])
    expect report("VISITS") == ["casa too_few 0 1 1{mark}"]
  })
}

test "a mark can be set or cleared twice, and a marked home is still counted and moved" {
  with_server(() => {
    install_street()
    send_all(["SKIP a2", "SKIP a2", "UNSKIP a3"])
    expect report("VISITS") == ["a3 unchecked 1500 3 0", line_c, line_b]
    expect report("MOVES") == [street_move]
  })
}

test "SKIP and UNSKIP take one home that exists" {
  command = each("SKIP", "UNSKIP")
  with_server(() => {
    expect send("{command} nobody") == "ERR missing"
    expect send(command) == "ERR args"
    expect send("{command} a b") == "ERR args"
    expect send("{command} a/b") == "ERR bad"
  })
}

test "with the disk full, a mark is confirmed only if there's nothing to change" {
  with_server(() => {
    for home in ["open", "shut"] { _ = add_home(home) }
    send_all(["SKIP shut"])
    set_disk_fault(:full)
    send_all(["SKIP shut", "UNSKIP open"])
    expect send("SKIP open") == "ERR down"
  })
}

test "whatever fails, a confirmed mark is kept" {
  with_server(() => {
    _ = add_home("casa")
    reply = simulate(() => send("SKIP casa"))
    sign_in("rui")
    listing = report("VISITS", "rui")
    expect listing == ["casa too_few 0 1 1 skipped"]
      or (listing == ["casa too_few 0 1 1"] and reply != "OK")
  })
}

// The second crew finds nothing to change, while the first one's change may not be on disk yet.
test "whatever fails, a mark that two crews set at once is kept if either was told OK" {
  with_server(() => {
    _ = add_home("casa")
    sign_in("rui")
    replies = simulate(() => tasks.map(["ana", "rui"], name => send("SKIP casa", name)))
    power_loss()
    start([])
    expect send("AUTH {token_of("rui")}", "later") == "OK rui"
    listing = report("VISITS", "later")
    expect listing == ["casa too_few 0 1 1 skipped"]
      or (listing == ["casa too_few 0 1 1"] and not replies.has("OK"))
  })
}

test "when crews skip and ask at once, each sees its own mark, and neither is lost" {
  with_server(() => {
    sign_in("rui")
    for name in ["ana", "rui"] { _ = add_home("by-{name}", name) }
    simulate(only: [], () => {
      _ = tasks.map(["ana", "rui"], name => {
        send_all(["SKIP by-{name}"], name)
        expect report("VISITS", name).has("by-{name} too_few 0 1 1 skipped")
      })
    })

    expect report("VISITS") == ["by-ana too_few 0 1 1 skipped", "by-rui too_few 0 1 1 skipped"]
  })
}

// ## Moves for a crew that's sent to one place

const move_e = "e2 t2/b t2/a 400"

// The wires of t2 carry 800, 1,600 and 1,200 W.
fn install_t2() {
  install(on_wire(:d, [400; 2]) + on_wire(:e, [400; 4]) + on_wire(:f, [600; 2]))
  verify_first([:d, :e, :f])
}

test "a transformer's moves are its own lines of MOVES" {
  with_server(() => {
    install_street()
    install_t2()
    expect report("MOVES") == [street_move, move_e]
    expect report("MOVES t1") == [street_move]
    expect report("MOVES T2") == [move_e]
    expect report("MOVES t9") == []
    expect report("MOVES t") == []
  })
}

test "a wire's moves are those that start from it, and not those that end on it" {
  with_server(() => {
    install_street()
    install_t2()
    expect report("MOVES t1/a") == [street_move]
    expect report("MOVES T2/B") == [move_e]
    for wire in ["t1/b", "t2/a", "t9/a"] { expect report("MOVES {wire}") == [] }
  })
}

test "one place's moves keep their order" {
  with_server(() => {
    install_street(a: [500; 8], c: [500; 2])
    install_t2()
    in_order: List<Text> = [street_move, "a3 t1/a t1/c 500", "a4 t1/a t1/b 500", "a5 t1/a t1/c 500"]
    expect report("MOVES t1") == in_order
    expect report("MOVES t1/a") == in_order
    expect report("MOVES t1/c") == []
  })
}

test "two wires of a transformer can each have a move" {
  with_server(() => {
    install_street(a: [500; 6], c: [500; 6])
    install_t2()
    expect report("MOVES t1") == [street_move, "c2 t1/c t1/b 500"]
    expect report("MOVES t1/a") == [street_move]
    expect report("MOVES t1/c") == ["c2 t1/c t1/b 500"]
  })
}

test "one place's moves allow for the homes in doubt for it" {
  with_server(() => {
    install_street([periodic("y1", 29, 600)])
    install_t2()
    expect report("MOVES t1") == []
    expect report("MOVES t1/a") == []
    send_all(["RECORD y1 t2/c"])
    expect report("MOVES t1") == [street_move]
    expect report("MOVES t1/a") == [street_move]
    expect report("MOVES t2") == []
  })
}

test "one place's moves take no notice of a mark, and end once they've been made" {
  with_server(() => {
    install_street()
    install_t2()
    send_all(["SKIP a2"])
    expect report("MOVES t1/a") == [street_move]
    send_all(["MOVED a2 t1/b"])
    expect report("MOVES t1/a") == []
    expect report("MOVES t1") == []
    expect report("MOVES t2/b") == [move_e]
  })
}

// Made alone, a2's move would turn a gap of 100 W into one of 300 W.
test "a wire's crew isn't given a move that only helps after another wire's, until that's made" {
  with_server(() => {
    install_street(a: [1_200, 200], b: [600, 700], c: [0, 0])
    install_t2()
    expect report("MOVES t1") == ["b2 t1/b t1/c 700", "a2 t1/a t1/b 200"]
    expect report("MOVES t1/a") == []
    expect report("MOVES t1/b") == ["b2 t1/b t1/c 700"]
    send_all(["MOVED b2 t1/c"])
    expect report("MOVES t1/a") == ["a2 t1/a t1/b 200"]
  })
}

test "MOVES takes one place at most" {
  with_server(() => {
    for place in ["t1/d", "t1/", "/a", "t1/a/b", "t?", "t".repeat(65)] {
      expect send("MOVES {place}") == "ERR bad"
    }

    for places in ["t1 t2", "t1/a t1/b", "t1/d t1/d", "t1 t2 t3"] {
      expect send("MOVES {places}") == "ERR args"
    }

    expect report("MOVES t1") == []
    expect report("MOVES t1/a") == []
  })
}

// ## Blackouts

test "a wire that was dead for ten hours doesn't look light" {
  with_server(() => {
    on_a = on_wire(:a, [500; 6], day_count).map(home => home.dead(i => 720 <= i <= 1_319))
    install_t1(on_a + on_wire(:b, [500; 5], day_count) + on_wire(:c, [500; 5], day_count))
    expect report("LOADS") == ["t1/a 3000 6 0", "t1/b 2500 5 0", "t1/c 2500 5 0", "- 0 0 0"]
    expect report("MOVES") == []
  })
}

// From reading `first` on, the four homes on t1/a draw nothing, at these volts.
fn install_blown_fuse(first: Int, volts: Volts) {
  on_a = on_wire(:a, [500; 4]).map(home => home.dead(i => i >= first, volts))
  install_t1(on_a + on_wire(:b, [200; 5]) + on_wire(:c, [200; 5]))
}

test "load is taken off a heavy wire whose fuse is still blown" {
  with_server(() => {
    install_blown_fuse(91, 49.99)
    expect report("LOADS").has("t1/a 2000 4 0")
    expect report("MOVES t1/a") == ["a2 t1/a t1/b 500"]
  })
}

test "a reading of 50 V counts" {
  with_server(() => {
    install_blown_fuse(91, 50)
    expect report("LOADS").has("t1/a 1004 4 0")
  })
}

test "a blackout is still the first reading for its minute" {
  with_server(() => {
    key = add_home("casa")
    now = seconds_now()
    expect send_readings("casa", key, "{now} 0 0") == "OK 1 0 0"
    expect send_readings("casa", key, "{now} 127 500") == "OK 0 1 0"
  })
}

// ## New meters

// Three equal wires, whose homes draw five times as much in the last three hours. The meters on
// t1/a send only their last `count` readings.
fn install_busy_evening(count: Size) {
  on_a = busy_homes(:a).map(home => home.only_last(count))
  install_t1(on_a + busy_homes(:b) + busy_homes(:c))
}

fn busy_homes(letter: Letter) -> List<Home> {
  on_wire(letter, [300; 4], day_count).map(home => home.drawing(1_500, i => i >= 1_250))
}

test "new meters' busy hours aren't set against their neighbors' whole day" {
  count = each(120, 714)
  with_server(() => {
    install_busy_evening(count)
    expect report("LOADS") == ["t1/a 0 4 4", "t1/b 1804 4 0", "t1/c 1804 4 0", "- 0 0 0"]
    expect report("MOVES") == []
  })
}

test "half the typical count of readings is enough for a load" {
  with_server(() => {
    install_busy_evening(715)
    expect report("LOADS").has("t1/a 2408 4 0")
  })
}

test "the typical count is the lower middle one, among the homes that have 60" {
  with_server(() => {
    install([periodic("p", 7, count: 60), periodic("q", 11, count: day_count)])
    install([periodic("s", 13, count: 59)])
    expect report("LOADS") == ["- 1000 3 1"]
    install([periodic("r", 17, count: day_count)])
    expect report("LOADS") == ["- 1000 4 2"]
  })
}

test "a blackout can leave a home too few readings for a load" {
  with_server(() => {
    install_blown_fuse(90, 49.99)
    expect report("LOADS").has("t1/a 0 4 4")
    expect report("MOVES") == []
  })
}

// ## Stuck meters

test "a meter that has been stuck all day doesn't take a newer home off its wire" {
  flicker = each(0, 10)
  with_server(() => {
    on_a = on_wire(:a, [500; 2], count: 121)
    stuck = steady("x", count: day_count).dipping(i => i % 2 == 1, centivolts: -flicker)
    install([on_a[0], on_a[1].dipping_every(5, centivolts: 40), stuck])
    verify_first([:a])
    expect report("WIRING") == ["a1 t1/a verified", "a2 t1/a inferred", "x - no_match"]
    send_all(["VERIFY x t1/b"])
    expect report("WIRING") == ["a1 t1/a verified", "a2 t1/a inferred", "x t1/b verified"]
  })
}

test "with a stuck meter verified, a crew's mistake is disputed and the other groups stay" {
  with_server(() => {
    own_periods = [17, 19, 23, 29, 31, 37, 43, 47]
    for i, home in on_wire(:a, [500; 3]) + on_wire(:b, [500; 3]) + on_wire(:c, [500; 3])[1..] {
      install([home.dipping_every(own_periods[i], centivolts: 30)])
    }

    install([steady("c1")])
    verify_first([:a, :b, :c])
    send_all(["VERIFY a2 t1/b"])
    expect report("GROUPS") == ["disputed a1 a2 a3", "t1/b b1 b2 b3", "unnamed c2 c3"]
    expect report("SUSPECTS") == ["a1 t1/a verified disputed", "a2 t1/b verified disputed"]
    expect report("VISITS")
      == ["a1 disputed 500 1 0", "c2 unnamed 1000 2 0", "b2 unchecked 1000 2 0"]
  })
}

// ## One bad verified home

// Two homes. t1 sways by 4 V at every fourth reading, and t2 at every fifth.
fn swaying(letter: Letter) -> List<Home> {
  period = if letter.wire.starts_with("t1/") { 4 } else { 5 }
  on_wire(letter, [500; 2]).map(home => home.dipping_every(period, centivolts: 400))
}

// Installs the swaying homes of every wire, with this one as c1, and verifies a1, b1, c1 and d1.
fn install_swaying_with(c1: Home) {
  install([c1] + Letter.all.flat_map(swaying).filter(home => home.name != "c1"))
  verify_first([:a, :b, :c, :d])
}

fn expect_phases_apart() {
  expect report("GROUPS")
    == ["t1/a a1 a2", "t1/b b1 b2", "t2/a d1 d2", "unnamed e1 e2", "unnamed f1 f2"]
  expect report("SUSPECTS") == []
}

test "a verified meter with a slow clock doesn't merge another transformer's phases" {
  with_server(() => {
    install_swaying_with(swaying(:c)[0].with_slow_clock())
    expect_phases_apart()
    send_all(["VERIFY c2 t1/c"])
    expect_phases_apart()
  })
}

test "a home from elsewhere that's verified by mistake doesn't merge any phases" {
  with_server(() => {
    install_swaying_with(periodic("c1", 29).dipping_every(9, centivolts: 400))
    expect_phases_apart()
  })
}
