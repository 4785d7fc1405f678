// Adding, verifying and removing homes.
import tasks
import server/scenarios { power_loss, start }
import /src/main { with_server }
import ./clients { add_home, report, send, send_all, sign_in }

with scenarios

test "each home gets a key of its own, and survives a power failure" {
  with_server(() => {
    expect add_home("casa-1") != add_home("casa-2")
    power_loss()
    start([])
    sign_in("rui")
    expect send("ADD Casa-1", "rui") == "ERR exists"
  })
}

test "when two engineers add the same home at once, only one succeeds" {
  with_server(() => {
    sign_in("rui")
    replies = simulate(only: [], () => tasks.map(["ana", "rui"], name => send("ADD casa", name)))
    expect replies.count(reply => reply.starts_with("OK ")) == 1
    expect replies.has("ERR exists")
  })
}

test "a verification has to be withdrawn before another can replace it" {
  with_server(() => {
    _ = add_home("casa")
    expect send("VERIFY casa t1/a") == "OK"
    expect send("VERIFY casa T1/A") == "OK"
    expect send("RECORD casa t1/b") == "OK"
    expect send("REKEY casa").starts_with("OK ")
    expect send("VERIFY casa t1/b") == "ERR verified"
    expect send("UNVERIFY casa") == "OK"
    expect send("VERIFY casa t1/b") == "OK"
  })
}

test "when two crews verify a home on different wires at once, one is told" {
  with_server(() => {
    _ = add_home("casa")
    sign_in("rui")
    replies = simulate(only: [], () => {
      tasks.map(["ana", "rui"], name => send("VERIFY casa {name}/a", name))
    })

    expect replies.sorted() == ["ERR verified", "OK"]
  })
}

test "a home that was removed can't be changed" {
  with_server(() => {
    _ = add_home("casa")
    expect send("REMOVE casa") == "OK"
    for request in [
      "REMOVE casa", "REKEY casa", "RECORD casa -", "VERIFY casa t1/a", "UNVERIFY casa",
    ] {
      expect send(request) == "ERR missing"
    }
  })
}

test "when crews verify and ask at once, each sees its own finding" {
  with_server(() => {
    sign_in("rui")
    for name in ["ana", "rui"] { _ = add_home("by-{name}", name) }
    simulate(only: [], () => {
      _ = tasks.map(["ana", "rui"], name => {
        send_all(["VERIFY by-{name} t0/a"], name)
        expect report("WIRING", name).has("by-{name} t0/a verified")
      })
    })
  })
}

test "whatever fails, a confirmed verification is kept" {
  with_server(() => {
    _ = add_home("casa")
    reply = simulate(() => send("VERIFY casa t1/a"))
    sign_in("rui")
    listing = report("WIRING", "rui")
    expect listing == ["casa t1/a verified"] or (listing == ["casa - too_few"] and reply != "OK")
  })
}
