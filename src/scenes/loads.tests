// LOADS, and which loads are known.
import server/scenarios
import /src/main { with_server }
import /src/readings { Volts, Watts }
import ./clients { add_home, report, send_all }
import ./homes {
  day_count, Home, install, install_street, install_t1, Letter, on_wire, periodic, steady,
  street_move,
}

with scenarios

test "each wire's load is totaled, along with the unassigned homes and the unknown loads" {
  with_server(() => {
    install([steady("bar", 900, 60), steady("solar", -200, 60), steady("lost", 70, 60)])
    _ = add_home("new")
    send_all(["VERIFY bar t0/a", "VERIFY solar t0/a", "VERIFY new t0/b"])
    expect report("LOADS") == ["t0/a 700 2 0", "t0/b 0 1 1", "t0/c 0 0 0", "- 70 1 0"]
  })
}

test "an average is rounded toward zero" {
  (first, line) = each((-159, "- -100 1 0"), (-160, "- -101 1 0"))
  with_server(() => {
    install([steady("solar", -100, count: 60).drawing(Watts(first), i => i == 0)])
    expect report("LOADS") == [line]
  })
}

// ## Blackouts

test "a wire that was dead for ten hours doesn't look light" {
  with_server(() => {
    on_a = on_wire(:a, [500; 6], day_count).map(home => home.dead(i => 720 <= i <= 1_319))
    install_t1(on_a + on_wire(:b, [500; 5], day_count) + on_wire(:c, [500; 5], day_count))
    expect report("LOADS") == ["t1/a 3000 6 0", "t1/b 2500 5 0", "t1/c 2500 5 0", "- 0 0 0"]
    expect report("MOVES") == []
  })
}

// From reading `first` on, the four homes on t1/a draw nothing, at these volts.
fn install_blown_fuse(first: Int, volts: Volts) {
  on_a = on_wire(:a, [500; 4]).map(home => home.dead(i => i >= first, volts))
  install_t1(on_a + on_wire(:b, [200; 5]) + on_wire(:c, [200; 5]))
}

test "load is taken off a heavy wire whose fuse is still blown" {
  with_server(() => {
    install_blown_fuse(91, 49.99)
    expect report("LOADS").has("t1/a 2000 4 0")
    expect report("MOVES t1/a") == ["a2 t1/a t1/b 500"]
  })
}

test "a reading of 50 V counts" {
  with_server(() => {
    install_blown_fuse(91, 50)
    expect report("LOADS").has("t1/a 1004 4 0")
  })
}

test "a blackout can leave a home too few readings for a load" {
  with_server(() => {
    install_blown_fuse(90, 49.99)
    expect report("LOADS").has("t1/a 0 4 4")
    expect report("MOVES") == []
  })
}

// y has 91 live readings, which is just half of 181.
test "a home that's dead in every other minute has a load, but no changes" {
  with_server(() => {
    install_street([steady("y", 400).dead(i => i % 2 == 1)])
    expect report("VISITS")[0] == "y too_few 400 1 0"
    expect report("MOVES") == [street_move]
  })
}

test "with one live reading fewer, that home's load isn't known, and it holds the move back" {
  with_server(() => {
    install_street([steady("y", 400).dead(i => i % 2 == 0)])
    expect report("VISITS")[0] == "y too_few 0 1 1"
    expect report("MOVES") == []
  })
}

// ## New meters

// a5 is like a4, but sends only its last readings.
fn install_street_with_a5(count: Size) {
  install_street([periodic("a5", Letter.a.period).only_last(count)])
}

test "a new meter gets its wire before its load is known" {
  with_server(() => {
    install_street_with_a5(90)
    expect report("GROUPS").has("t1/a a1 a2 a3 a4 a5")
    expect report("LOADS").has("t1/a 2000 5 1")
    expect report("VISITS")
      == ["a2 unchecked 1500 4 1", "c2 unchecked 750 1 0", "b2 unchecked 500 1 0"]
    expect report("MOVES") == []
  })
}

test "with one reading more, that meter's load is known, and a move is suggested" {
  with_server(() => {
    install_street_with_a5(91)
    expect report("LOADS").has("t1/a 2500 5 0")
    expect report("MOVES") == [street_move]
  })
}

// Three equal wires, whose homes draw five times as much in the last three hours. The meters on
// t1/a send only their last `count` readings.
fn install_busy_evening(count: Size) {
  on_a = busy_homes(:a).map(home => home.only_last(count))
  install_t1(on_a + busy_homes(:b) + busy_homes(:c))
}

fn busy_homes(letter: Letter) -> List<Home> {
  on_wire(letter, [300; 4], day_count).map(home => home.drawing(1_500, i => i >= 1_250))
}

test "new meters' busy hours aren't set against their neighbors' whole day" {
  count = each(120, 714)
  with_server(() => {
    install_busy_evening(count)
    expect report("LOADS") == ["t1/a 0 4 4", "t1/b 1804 4 0", "t1/c 1804 4 0", "- 0 0 0"]
    expect report("MOVES") == []
  })
}

test "half the typical count of readings is enough for a load" {
  with_server(() => {
    install_busy_evening(715)
    expect report("LOADS").has("t1/a 2408 4 0")
  })
}

test "the typical count is the lower middle one, among the homes that have 60" {
  with_server(() => {
    install([periodic("p", 7, count: 60), periodic("q", 11, count: day_count)])
    install([periodic("s", 13, count: 59)])
    expect report("LOADS") == ["- 1000 3 1"]
    install([periodic("r", 17, count: day_count)])
    expect report("LOADS") == ["- 1000 4 2"]
  })
}
