// VISITS, and the marks that SKIP sets.
import tasks
import server/scenarios { power_loss, set_disk_fault, start }
import /src/main { with_server }
import ./clients { add_home, report, send, send_all, sign_in, token_of }
import ./homes { branch, install_street, periodic, street_move }

with scenarios

const line_a = "a2 unchecked 1500 3 0"
const line_b = "b2 unchecked 500 1 0"
const line_c = "c2 unchecked 750 1 0"
const line_x = "x1 unnamed 451 2 0"
const line_y = "y no_match 600 1 0"
const line_z = "z too_few 0 1 1"

// Adds an unnamed pair, a home that matches nobody and one with no readings to the street.
fn install_street_with_strays() {
  install_street(branch(200, -251) + [periodic("y", 19, 600)])
  _ = add_home("z")
}

test "a group with one verified home is listed until a second is verified" {
  with_server(() => {
    install_street()
    expect report("VISITS") == [line_a, line_c, line_b]
    send_all(["VERIFY a2 t1/a"])
    expect report("VISITS") == [line_c, line_b]
    send_all(["VERIFY b2 t1/b", "VERIFY c2 t1/c"])
    expect report("VISITS") == []
  })
}

test "unassigned homes are visited before unchecked groups, the most watts first" {
  with_server(() => {
    install_street_with_strays()
    expect report("VISITS") == [line_y, line_x, line_z, line_a, line_c, line_b]
    send_all(["VERIFY x1 t1/b"])
    expect report("VISITS") == [line_y, line_z, line_a, line_c, line_b, "x2 unchecked 251 1 0"]
  })
}

test "a dispute starts with the verification that fewest others agree with" {
  with_server(() => {
    install_street()
    send_all(["VERIFY a2 t1/a", "VERIFY a3 t1/b"])
    expect report("VISITS") == ["a3 disputed 500 1 0", line_c, line_b]
    send_all(["SKIP a3"])
    expect report("VISITS") == ["a1 disputed 500 1 0", line_c, line_b]
    expect send("VERIFY a3 t1/a") == "ERR verified"
    expect report("VISITS") == ["a1 disputed 500 1 0", line_c, line_b]
    send_all(["UNVERIFY a3"])
    expect report("VISITS") == [line_c, line_b]
  })
}

test "a dispute comes first even if it counts no home, and equal watts go by name" {
  with_server(() => {
    install_street([periodic("y", 19, 600), periodic("w", 23, 600)])
    send_all(["VERIFY b2 t2/a"])
    expect report("VISITS") == ["b1 disputed 0 0 0", "w no_match 600 1 0", line_y, line_a, line_c]
    expect report("VISITS t2") == ["b1 disputed 0 0 0", "w no_match 600 1 0", line_y]
  })
}

test "VISITS orders names as WIRING does" {
  with_server(() => {
    for home in ["a_1", "a2", "B", "a10", "a", "a.1", "a-1", "aa", "9"] { _ = add_home(home) }

    in_order = ["9", "a", "a-1", "a.1", "a10", "a2", "a_1", "aa", "b"]
    expect report("WIRING") == in_order.map(home => "{home} - too_few")
    expect report("VISITS") == in_order.map(home => "{home} too_few 0 1 1")
  })
}

test "a transformer's visits are those with a home that's placed on it or in doubt for it" {
  with_server(() => {
    install_street_with_strays()
    send_all(["RECORD x1 t2/a", "RECORD x2 t2/b", "RECORD y t1/c"])
    expect report("VISITS t1") == [line_y, line_z, line_a, line_c, line_b]
    expect report("VISITS T2") == [line_x, line_z]
    expect report("VISITS t9") == [line_z]
    send_all(["RECORD x2 -"])
    expect report("VISITS t1") == [line_y, line_x, line_z, line_a, line_c, line_b]

    // A home that's placed isn't in doubt, whatever its record says.
    send_all(["RECORD a2 t9/a"])
    expect report("VISITS t9") == [line_x, line_z]
  })
}

test "VISITS takes one transformer at most, and not a wire" {
  with_server(() => {
    expect send("VISITS t1 t2") == "ERR args"
    expect send("VISITS t1/a") == "ERR bad"
  })
}

// ## Homes that a crew can't get into

test "a line names its first unmarked choice, or else comes last, and marks survive a crash" {
  with_server(() => {
    install_street_with_strays()
    send_all(["SKIP x1"])
    with_x2: List<Text> = [line_y, "x2 unnamed 451 2 0", line_z, line_a, line_c, line_b]
    expect report("VISITS") == with_x2

    send_all(["SKIP x2"])
    with_neither: List<Text> = [
      line_y,
      line_z,
      line_a,
      line_c,
      line_b,
      "x1 unnamed 451 2 0 skipped",
    ]
    expect report("VISITS") == with_neither

    power_loss()
    start([])
    sign_in("rui")
    expect report("VISITS", "rui") == with_neither
    send_all(["UNSKIP x2"], "rui")
    expect report("VISITS", "rui") == with_x2
  })
}

test "a mark outlasts a new key and a record, but not a verification or the home's removal" {
  with_server(() => {
    install_street_with_strays()
    send_all(["SKIP y", "SKIP z"])
    expect send("REKEY y").starts_with("OK ")
    send_all(["RECORD y t1/a"])
    expect report("VISITS")
      == [line_x, line_a, line_c, line_b, "y no_match 600 1 0 skipped", "z too_few 0 1 1 skipped"]

    send_all(["VERIFY y t1/a", "UNVERIFY y", "REMOVE z"])
    _ = add_home("z")
    expect report("VISITS") == [line_y, line_x, line_z, line_a, line_c, line_b]
  })
}

test "a verified home's mark is cleared by VERIFY or MOVED on the same wire, and not by UNVERIFY" {
  (request, mark) =
    each(("VERIFY casa t1/a", ""), ("MOVED casa t1/a", ""), ("UNVERIFY casa", " skipped"))

  with_server(() => {
    _ = add_home("casa")
    send_all(["VERIFY casa t1/a", "SKIP Casa", request, "UNVERIFY casa"])
    expect report("VISITS") == ["casa too_few 0 1 1{mark}"]
  })
}

test "a mark can be set or cleared twice, and a marked home is still counted and moved" {
  with_server(() => {
    install_street()
    send_all(["SKIP a2", "SKIP a2", "UNSKIP a3"])
    expect report("VISITS") == ["a3 unchecked 1500 3 0", line_c, line_b]
    expect report("MOVES") == [street_move]
  })
}

test "SKIP and UNSKIP take one home that exists" {
  command = each("SKIP", "UNSKIP")
  with_server(() => {
    expect send("{command} nobody") == "ERR missing"
    expect send(command) == "ERR args"
    expect send("{command} a b") == "ERR args"
    expect send("{command} a/b") == "ERR bad"
  })
}

test "with the disk full, a mark is confirmed only if there's nothing to change" {
  with_server(() => {
    for home in ["open", "shut"] { _ = add_home(home) }
    send_all(["SKIP shut"])
    set_disk_fault(:full)
    send_all(["SKIP shut", "UNSKIP open"])
    expect send("SKIP open") == "ERR down"
  })
}

test "whatever fails, a confirmed mark is kept" {
  with_server(() => {
    _ = add_home("casa")
    reply = simulate(() => send("SKIP casa"))
    sign_in("rui")
    listing = report("VISITS", "rui")
    expect listing == ["casa too_few 0 1 1 skipped"]
      or (listing == ["casa too_few 0 1 1"] and reply != "OK")
  })
}

// The second crew finds nothing to change, while the first one's change may not be on disk yet.
test "whatever fails, a mark that two crews set at once is kept if either was told OK" {
  with_server(() => {
    _ = add_home("casa")
    sign_in("rui")
    replies = simulate(() => tasks.map(["ana", "rui"], name => send("SKIP casa", name)))
    power_loss()
    start([])
    expect send("AUTH {token_of("rui")}", "later") == "OK rui"
    listing = report("VISITS", "later")
    expect listing == ["casa too_few 0 1 1 skipped"]
      or (listing == ["casa too_few 0 1 1"] and not replies.has("OK"))
  })
}

test "when crews skip and ask at once, each sees its own mark, and neither is lost" {
  with_server(() => {
    sign_in("rui")
    for name in ["ana", "rui"] { _ = add_home("by-{name}", name) }
    simulate(only: [], () => {
      _ = tasks.map(["ana", "rui"], name => {
        send_all(["SKIP by-{name}"], name)
        expect report("VISITS", name).has("by-{name} too_few 0 1 1 skipped")
      })
    })

    expect report("VISITS") == ["by-ana too_few 0 1 1 skipped", "by-rui too_few 0 1 1 skipped"]
  })
}
