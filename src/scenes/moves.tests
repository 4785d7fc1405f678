// MOVES.
import server/scenarios
import /src/main { with_server }
import /src/readings { Watts }
import ./clients { add_home, report, send, send_all }
import ./homes {
  branch, install, install_street, on_wire, periodic, steady, street_move, verify_first,
}

with scenarios

test "with every home placed, a home is moved from the heaviest phase to the lightest" {
  with_server(() => {
    install_street()
    expect report("MOVES") == [street_move]
  })
}

test "each transformer is evened out by itself, and a move that's been made isn't suggested again" {
  with_server(() => {
    for (home, watts, wire) in [
      ("a", 400, "t2/c"),
      ("b", 400, "t2/c"),
      ("c", 900, "t1/a"),
      ("d", 900, "t1/a"),
    ] {
      install([steady(home, Watts(watts), count: 60)])
      send_all(["VERIFY {home} {wire}"])
    }

    expect report("MOVES") == ["c t1/a t1/b 900", "a t2/c t2/a 400"]
    send_all(["MOVED c t1/b"])
    expect report("MOVES") == ["a t2/c t2/a 400"]
    expect report("LOADS")[..2] == ["t1/a 900 1 0", "t1/b 900 1 0"]
  })
}

// ## While some of the load is in doubt

test "nothing is moved to a phase that an unnamed branch may already have filled" {
  with_server(() => {
    install_street(branch())
    expect report("WIRING").last_items(2) == ["x1 - unnamed", "x2 - unnamed"]
    expect report("LOADS") == ["t1/a 2000 4 0", "t1/b 1000 2 0", "t1/c 1500 2 0", "- 1000 2 0"]
    expect report("MOVES") == []
  })
}

test "verifying an unnamed branch settles which moves help" {
  with_server(() => {
    install_street(branch())
    send_all(["VERIFY x1 t1/b"])
    expect report("MOVES") == []
    send_all(["UNVERIFY x1", "VERIFY x1 t1/a"])
    expect report("MOVES") == ["a2 t1/a t1/b 500", "a3 t1/a t1/b 500"]
  })
}

test "a record on another transformer takes a home out of doubt, and doesn't place it" {
  with_server(() => {
    install_street(branch())
    wiring = report("WIRING")
    groups = report("GROUPS")
    send_all(["RECORD x1 t2/a", "RECORD x2 t2/a"])
    expect report("MOVES") == [street_move]
    send_all(["RECORD x2 t1/a"])
    expect report("MOVES") == []
    expect report("WIRING") == wiring
    expect report("GROUPS") == groups
  })
}

test "a move has to narrow the smaller gap by 100 W, and an export counts as a load" {
  (watts, is_moved) = each((250, true), (251, false), (-251, false))
  with_server(() => {
    install_street(branch(200, Watts(watts)))
    expect report("MOVES") == if is_moved { [street_move] } else { [] }
  })
}

test "an unknown load counts as the heaviest, unless its home is verified on the third phase" {
  with_server(() => {
    install_street()
    _ = add_home("x1")
    expect report("MOVES") == []
    send_all(["VERIFY x1 t1/b"])
    expect report("MOVES") == []
    send_all(["UNVERIFY x1", "VERIFY x1 t1/c"])
    expect report("MOVES") == [street_move]
  })
}

test "the allowance comes off the gap that earlier moves leave" {
  with_server(() => {
    install_street(a: [500; 6])
    _ = add_home("x1")
    expect report("MOVES") == [street_move]
  })
}

// If x1 exports 750 W, the move would turn a gap of 250 W into one of 750 W.
test "nothing is moved off a phase that an unknown export may already have lightened" {
  with_server(() => {
    install_street()
    _ = add_home("x1")
    send_all(["VERIFY x1 t1/a"])
    expect report("MOVES") == []
  })
}

// ## While a verification is disputed

test "a home verified on the wrong wire doesn't get an even transformer made uneven" {
  with_server(() => {
    install_street(a: [500; 2], c: [500; 2])
    send_all(["VERIFY b2 t1/a"])
    expect report("SUSPECTS") == ["b1 t1/b verified disputed", "b2 t1/a verified disputed"]
    expect report("LOADS") == ["t1/a 1500 3 0", "t1/b 500 1 0", "t1/c 1000 2 0", "- 0 0 0"]
    expect report("WIRING")[2..4] == ["b1 t1/b verified", "b2 t1/a verified"]
    expect report("MOVES") == []
  })
}

test "nothing is moved to a disputed wire until a crew settles it" {
  with_server(() => {
    install_street()
    send_all(["VERIFY b2 t1/c"])
    expect report("MOVES") == []
    send_all(["UNVERIFY b2"])
    expect report("MOVES") == [street_move]
  })
}

test "nothing is moved off a disputed wire, even from a group that isn't in the dispute" {
  with_server(() => {
    install_street(branch())
    send_all(["VERIFY x1 t1/a", "VERIFY x2 t2/a"])
    expect report("LOADS").has("t1/a 2500 5 0")
    expect report("MOVES") == []
  })
}

test "a transformer's other two wires are still evened out while one is disputed" {
  with_server(() => {
    install_street()
    send_all(["VERIFY c2 t2/a"])
    expect report("MOVES") == [street_move]
  })
}

// ## For a crew that's sent to one place

const move_e = "e2 t2/b t2/a 400"

// The wires of t2 carry 800, 1,600 and 1,200 W.
fn install_t2() {
  install(on_wire(:d, [400; 2]) + on_wire(:e, [400; 4]) + on_wire(:f, [600; 2]))
  verify_first([:d, :e, :f])
}

test "a transformer's moves are its own lines of MOVES" {
  with_server(() => {
    install_street()
    install_t2()
    expect report("MOVES") == [street_move, move_e]
    expect report("MOVES t1") == [street_move]
    expect report("MOVES T2") == [move_e]
    expect report("MOVES t9") == []
    expect report("MOVES t") == []
  })
}

test "a wire's moves are those that start from it, and not those that end on it" {
  with_server(() => {
    install_street()
    install_t2()
    expect report("MOVES t1/a") == [street_move]
    expect report("MOVES T2/B") == [move_e]
    for wire in ["t1/b", "t2/a", "t9/a"] { expect report("MOVES {wire}") == [] }
  })
}

test "one place's moves keep their order" {
  with_server(() => {
    install_street(a: [500; 8], c: [500; 2])
    install_t2()
    in_order: List<Text> = [street_move, "a3 t1/a t1/c 500", "a4 t1/a t1/b 500", "a5 t1/a t1/c 500"]
    expect report("MOVES t1") == in_order
    expect report("MOVES t1/a") == in_order
    expect report("MOVES t1/c") == []
  })
}

test "two wires of a transformer can each have a move" {
  with_server(() => {
    install_street(a: [500; 6], c: [500; 6])
    install_t2()
    expect report("MOVES t1") == [street_move, "c2 t1/c t1/b 500"]
    expect report("MOVES t1/a") == [street_move]
    expect report("MOVES t1/c") == ["c2 t1/c t1/b 500"]
  })
}

test "one place's moves allow for the homes in doubt for it" {
  with_server(() => {
    install_street([periodic("y1", 29, 600)])
    install_t2()
    expect report("MOVES t1") == []
    expect report("MOVES t1/a") == []
    send_all(["RECORD y1 t2/c"])
    expect report("MOVES t1") == [street_move]
    expect report("MOVES t1/a") == [street_move]
    expect report("MOVES t2") == []
  })
}

test "one place's moves take no notice of a mark, and end once they've been made" {
  with_server(() => {
    install_street()
    install_t2()
    send_all(["SKIP a2"])
    expect report("MOVES t1/a") == [street_move]
    send_all(["MOVED a2 t1/b"])
    expect report("MOVES t1/a") == []
    expect report("MOVES t1") == []
    expect report("MOVES t2/b") == [move_e]
  })
}

// Made alone, a2's move would turn a gap of 100 W into one of 300 W.
test "a wire's crew isn't given a move that only helps after another wire's, until that's made" {
  with_server(() => {
    install_street(a: [1_200, 200], b: [600, 700], c: [0, 0])
    install_t2()
    expect report("MOVES t1") == ["b2 t1/b t1/c 700", "a2 t1/a t1/b 200"]
    expect report("MOVES t1/a") == []
    expect report("MOVES t1/b") == ["b2 t1/b t1/c 700"]
    send_all(["MOVED b2 t1/c"])
    expect report("MOVES t1/a") == ["a2 t1/a t1/b 200"]
  })
}

test "MOVES takes one place at most" {
  with_server(() => {
    for place in ["t1/d", "t1/", "/a", "t1/a/b", "t?", "t".repeat(65)] {
      expect send("MOVES {place}") == "ERR bad"
    }

    for places in ["t1 t2", "t1/a t1/b", "t1/d t1/d", "t1 t2 t3"] {
      expect send("MOVES {places}") == "ERR args"
    }

    expect report("MOVES t1") == []
    expect report("MOVES t1/a") == []
  })
}
