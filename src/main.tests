// These tests run the real main on a simulated network, disk and clock, and so do those in scenes/,
// which has a file for each subject. The ones here are about an engineer's connection.
import server/scenarios { checkpoint, send_sigterm, write_bytes }
import ./samples
import ./scenes/clients { add_home, port, report, seconds_now, send, sign_in, token_of }

with scenarios

// Starts the server, with Ana signed in on the connection "ana".
pub fn with_server(scenario: fn()) {
  address = "127.0.0.1:{port}"
  engineers = "ENGINEERS=ana:{token_of("ana")},rui:{token_of("rui")}"
  scenarios.run(main, settings: [engineers, "--listen", address, "--meters", address], () => {
    expect seconds_now() / 60 == samples.now  // The homes' readings end at that minute.
    sign_in("ana")
    scenario()
  })
}

test "a line that isn't a command closes the connection, and a mistyped argument doesn't" {
  with_server(() => {
    expect send("ADD") == "ERR args"
    expect send("ADD a/b") == "ERR bad"
    reply = write_bytes("ana", "{each("HELLO", "x".repeat(2_000))}\nADD casa\n", 1s)
    expect reply.bytes() == "ERR unknown\n"
    expect reply.is_closed()
  })
}

test "a stranger is turned away, and the lines that follow aren't run" {
  with_server(() => {
    reply = write_bytes("stranger", "{each("AUTH guess", "AUTH ", "ADD casa")}\nADD casa\n", 5s)
    expect reply.bytes() == "ERR denied\n"
    expect reply.is_closed()
    _ = add_home("casa")
  })
}

test "a shutdown doesn't wait for an idle client" {
  with_server(() => {
    _ = add_home("casa")
    since = checkpoint()
    send_sigterm()
    expect since.exit_codes() == [0]
    expect checkpoint().at - since.at < 1000
  })
}

test "a report on no homes is empty" {
  with_server(() => {
    for request in ["WIRING", "GROUPS", "SUSPECTS", "MOVES", "VISITS"] {
      expect report(request) == []
    }
  })
}

test "a request may end with a carriage return, and a command has to be in capitals" {
  with_server(() => {
    expect report("LOADS") == ["- 0 0 0"]
    expect report("LOADS\r") == ["- 0 0 0"]
    expect send("LOADS t1") == "ERR args"
    expect send("MOVED nobody t1/a") == "ERR missing"
    reply = write_bytes("ana", "loads\n", 1s)
    expect reply.bytes() == "ERR unknown\n"
    expect reply.is_closed()
  })
}
