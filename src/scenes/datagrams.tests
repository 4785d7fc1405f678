// What a meter sends, what it's told, and what's kept.
import tasks
import server/scenarios { set_disk_fault, write_bytes }
import /src/main { with_server }
import ./clients { add_home, seconds_now, send, send_readings }

with scenarios

test "a meter is told how many readings were new, repeated and outside the window" {
  with_server(() => {
    key = add_home("casa")
    now = seconds_now()
    expect send_readings("casa", key, "{now} 127.1 300") == "OK 1 0 0"
    expect send_readings(
      "casa",
      key,
      "{now - 60} 126 0 {now} 127.1 300 {now + 3_600} 127 0 0 127 0",
    ) == "OK 1 1 2"
    expect send_readings("casa", key, "{now} high 300") == "ERR bad"
  })
}

test "a blackout is still the first reading for its minute" {
  with_server(() => {
    key = add_home("casa")
    now = seconds_now()
    expect send_readings("casa", key, "{now} 0 0") == "OK 1 0 0"
    expect send_readings("casa", key, "{now} 127 500") == "OK 0 1 0"
  })
}

test "a datagram may have 1,400 bytes, and a longer one gets no reply" {
  with_server(() => {
    key = add_home("casa")
    reading = "{seconds_now()} 127 300"
    room = 1_400 - 64 - " casa ".size  // A signature has 64 digits.
    expect send_readings("casa", key, reading.pad_end(room + 1)) == ""
    expect send_readings("casa", key, reading.pad_end(room)) == "OK 1 0 0"
  })
}

test "only a home's current key can report for it" {
  with_server(() => {
    old_key = add_home("casa")
    neighbors_key = add_home("vizinha")
    new_key = send("REKEY casa").strip_prefix("OK ") else panic("there's no new key")
    reading = "{seconds_now()} 127 300"
    expect send_readings("casa", old_key, reading) == ""
    expect send_readings("casa", neighbors_key, reading) == ""
    expect send_readings("nowhere", new_key, reading) == ""
    expect send_readings("casa", new_key, reading) == "OK 1 0 0"
  })
}

test "a reading that can't be saved isn't acknowledged, and can be sent again" {
  with_server(() => {
    key = add_home("casa")
    reading = "{seconds_now()} 127 300"
    set_disk_fault(:full)
    expect send_readings("casa", key, reading) == "ERR down"
    set_disk_fault(:ok)
    expect send_readings("casa", key, reading) == "OK 1 0 0"
  })
}

test "a reading that races with its home's removal isn't left for the next home of that name" {
  with_server(() => {
    key = add_home("casa")
    reading = "{seconds_now()} 127 300"
    simulate(only: [], () => {
      _ = tasks.all(() => send("REMOVE casa"), () => send_readings("casa", key, reading))
    })

    expect send_readings("casa", add_home("casa"), reading) == "OK 1 0 0"
  })
}

test "old readings are deleted in the background" {
  with_server(() => {
    key = add_home("casa")
    reading = "{seconds_now()} 127 300"
    expect send_readings("casa", key, reading) == "OK 1 0 0"
    scenarios.move_clock(25h)
    scenarios.wait(11m)

    // Back on the first day, the same reading counts as new.
    scenarios.move_clock(-25h)
    expect send_readings("casa", key, reading) == "OK 1 0 0"
  })
}

test "whatever fails, a datagram is saved whole or not at all, and an acknowledged one is kept" {
  with_server(() => {
    key = add_home("casa")
    batch = "{seconds_now() - 3_600} 126 200 {seconds_now()} 127 300"
    first = simulate(() => send_readings("casa", key, batch))

    // If the network repeated the first reply, a copy is still waiting on the first socket.
    second = send_readings("casa", key, batch, socket: "retry")
    expect second == "OK 0 2 0" or (second == "OK 2 0 0" and not first.starts_with("OK"))
  })
}

test "a datagram whose reply comes twice is saved once" {
  with_server(() => {
    key = add_home("casa")
    batch = "{seconds_now() - 3_600} 126 200 {seconds_now()} 127 300"
    faults = "error(Disk.read_at, 1, failed(other)), repeated(datagram, 2)"
    expect simulate(replay: faults, () => send_readings("casa", key, batch)) == "OK 2 0 0"
    expect write_bytes("casa", "", 5s).bytes().ends_with(" 2 0 0\n")  // This only listens.
    expect send_readings("casa", key, batch) == "OK 0 2 0"
  })
}
