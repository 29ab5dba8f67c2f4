// These tests run the real main on a simulated network and clock, so a wait takes no time and a
// race can be repeated.
import tasks
import server/scenarios { checkpoint, close, move_clock, send_sigterm, wait, write_bytes }

fn with_server(scenario: fn()) {
  scenarios.run(main, settings: ["--listen", "127.0.0.1:8090"], scenario)
}

// Sends lines on the named connection, which stays open, and returns the replies. It takes 100 ms.
fn send(connection: Str, lines: Str) -> Text {
  write_bytes(connection, "{lines}\n", 1s).bytes().utf8_lossy()
}

// Sends one request, and returns "ok" or the code of its error.
fn outcome(connection: Str, request: Str) -> Text {
  reply = send(connection, request)
  match reply.words().list() {
    ["ok", ..] => "ok"
    ["error", code, ..] => code
    else => panic("that isn't a reply: {reply}")
  }
}

// Polls once, and returns the values of the points whose names are given, with spaces between.
fn poll(names: Str) -> Text {
  reply = send("poller", "poll")
  values = names.words().map(name => {
    line = reply.lines().first_where(line => line.starts_with("{name} ")) else panic("no {name}")
    "{line.trim_prefix("{name} ")}"
  })

  values.join(" ")
}

test "one caller's disturbance shows in another's poll" with scenarios {
  with_server(() => {
    expect send("a", "source 140\r\nload 0 100") == "ok\nok\n"
    expect poll("source.kv load.mw load.mvar incoming.kv bus.kv") == "140.00 0 100 110.00 25.00"
  })
}

test "a mistake in a command leaves the connection open" with scenarios {
  with_server(() => {
    expect send("a", "source 201\nsource 200")
      == "error bad_number a number is malformed or out of range\nok\n"
    expect outcome("a", "load") == "bad_arguments"
  })
}

test "a line that isn't a command closes the connection" with scenarios {
  with_server(() => {
    unknown = write_bytes("a", "hello\nsource 0\n", 1s)
    expect unknown.bytes() == "error unknown_command that isn't a command\n" and unknown.is_closed()

    long = write_bytes("b", "poll{" ".repeat(300)}\nsource 0\n", 1s)
    expect long.bytes().starts_with("error line_too_long") and long.is_closed()
    expect poll("source.kv") == "139.00"
  })
}

test "a shutdown doesn't wait for an idle caller" with scenarios {
  with_server(() => {
    expect outcome("a", "poll") == "ok"
    since = checkpoint()
    send_sigterm()
    expect since.exit_codes() == [0]
    elapsed_ms = checkpoint().at - since.at
    expect elapsed_ms < 1000
  })
}

// ## Selections

test "a selection lasts ten seconds, whatever happens to the date" with scenarios {
  with_server(() => {
    expect send("a", "select t1") == "ok expires_ms=10000\n"
    move_clock(1h)
    wait(9s)
    expect outcome("b", "select t1") == "selected_by_other"
    move_clock(-2h)
    wait(1s)
    expect outcome("b", "select t1") == "ok"
  })
}

test "only its holder can end a selection, by canceling or by hanging up" with scenarios {
  with_server(() => {
    expect outcome("a", "select group") == "ok"
    expect outcome("b", "cancel group") == "not_selected"
    close("b")
    expect outcome("c", "select t3") == "selected_by_other"
    expect outcome("a", "cancel group") == "ok"
    expect outcome("c", "select t3") == "ok"
    close("c")
    expect outcome("a", "select group") == "ok"
  })
}

test "of callers who select at once, exactly one wins" with scenarios {
  with_server(() => {
    devices = ["t1", "group", "t1"]
    outcomes = simulate(only: [], () => {
      tasks.map_index(3, i => outcome("caller-{i}", "select {devices[i]}"))
    })

    expect outcomes.sorted() == ["ok", "selected_by_other", "selected_by_other"]
  })
}
