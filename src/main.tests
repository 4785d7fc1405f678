// These tests run the real main on a simulated network, disk and clock.
import tasks
import server/scenarios { checkpoint, power_loss, send_sigterm, start, write_bytes }

with scenarios

fn token_of(engineer: Str) -> Text { "a-long-token-for-{engineer}" }

// Starts the server, with Ana signed in on the connection "ana".
fn with_server(scenario: fn()) {
  engineers = "ENGINEERS=ana:{token_of("ana")},rui:{token_of("rui")}"
  scenarios.run(main, settings: [engineers, "--listen", "127.0.0.1:8090"], () => {
    sign_in("ana")
    scenario()
  })
}

// Opens a connection that has the engineer's name.
fn sign_in(engineer: Str) {
  expect send(engineer, "AUTH {token_of(engineer)}") == "OK {engineer}"
}

// Sends a request on the named connection, which stays open. Returns the reply, which is empty if
// there wasn't one.
fn send(connection: Str, request: Str) -> Text {
  write_bytes(connection, "{request}\n", 10s).bytes().utf8_lossy().trim_end()
}

// Returns the key for the home's meter.
fn add_home(connection: Str, home: Str) -> Text {
  reply = send(connection, "ADD {home}")
  reply.strip_prefix("OK ") else panic("the home wasn't added")
}

test "each home gets a key of its own, and survives a power failure" {
  with_server(() => {
    expect add_home("ana", "casa-1") != add_home("ana", "casa-2")
    power_loss()
    start([])
    sign_in("rui")
    expect send("rui", "ADD Casa-1") == "ERR exists"
  })
}

test "when two engineers add the same home at once, only one succeeds" {
  with_server(() => {
    sign_in("rui")
    replies = simulate(only: [], () => tasks.map(["ana", "rui"], name => send(name, "ADD casa")))
    expect replies.count(reply => reply.starts_with("OK ")) == 1
    expect replies.has("ERR exists")
  })
}

test "a verification has to be withdrawn before another can replace it" {
  with_server(() => {
    _ = add_home("ana", "casa")
    expect send("ana", "VERIFY casa t1/a") == "OK"
    expect send("ana", "VERIFY casa T1/A") == "OK"
    expect send("ana", "RECORD casa t1/b") == "OK"
    expect send("ana", "REKEY casa").starts_with("OK ")
    expect send("ana", "VERIFY casa t1/b") == "ERR verified"
    expect send("ana", "UNVERIFY casa") == "OK"
    expect send("ana", "VERIFY casa t1/b") == "OK"
  })
}

test "when two crews verify a home on different wires at once, one is told" {
  with_server(() => {
    _ = add_home("ana", "casa")
    sign_in("rui")
    replies = simulate(only: [], () => {
      tasks.map(["ana", "rui"], name => send(name, "VERIFY casa {name}/a"))
    })

    expect replies.sorted() == ["ERR verified", "OK"]
  })
}

test "a home that was removed can't be changed" {
  with_server(() => {
    _ = add_home("ana", "casa")
    expect send("ana", "REMOVE casa") == "OK"
    for request in [
      "REMOVE casa", "REKEY casa", "RECORD casa -", "VERIFY casa t1/a", "UNVERIFY casa",
    ] {
      expect send("ana", request) == "ERR missing"
    }
  })
}

test "a line that isn't a command closes the connection, and a mistyped argument doesn't" {
  with_server(() => {
    expect send("ana", "ADD") == "ERR args"
    expect send("ana", "ADD a/b") == "ERR bad"
    reply = write_bytes("ana", "{each("HELLO", "x".repeat(2_000))}\nADD casa\n", 1s)
    expect reply.bytes() == "ERR unknown\n"
    expect reply.is_closed()
  })
}

test "a stranger is turned away, and the lines that follow aren't run" {
  with_server(() => {
    reply = write_bytes("stranger", "{each("AUTH guess", "AUTH ", "ADD casa")}\nADD casa\n", 5s)
    expect reply.bytes() == "ERR denied\n"
    expect reply.is_closed()
    _ = add_home("ana", "casa")
  })
}

test "a shutdown doesn't wait for an idle client" {
  with_server(() => {
    _ = add_home("ana", "casa")
    since = checkpoint()
    send_sigterm()
    expect since.exit_codes() == [0]
    expect checkpoint().at - since.at < 1000
  })
}
