// Scenes about connections and the clock. scenes/ has those on each other subject, and the helpers.
import sim
import server/scenarios { checkpoint, send_sigterm, wait, write_bytes }
import ./scenes/control_room {
  disturb, outcome, poll, poll_on, send, whole_poll, with_server, with_tick,
}

// ## Connections

test "one caller's disturbance shows in another's poll" with scenarios {
  with_server(() => {
    disturb("source 140\r\nload 0 100")
    expect poll("source.kv load.mw load.mvar incoming.kv bus.kv") == "140.00 0 100 110.00 25.00"
  })
}

test "a poll shows every point" with scenarios {
  with_server(() => {
    expect send("a", "source 132\nload 0 0\npoll").lines() == [
      "ok",
      "ok",
      "ok lines=25 time=0 latest=8 run={whole_poll().run}",
      "source.kv 132.00",
      "load.mode fixed",
      "load.mw 0",
      "load.mvar 0",
      "incoming.kv 132.00",
      "incoming.state healthy",
      "bus.kv 33.00",
      "controller.mode automatic",
      "controller.low_kv 32.50",
      "controller.high_kv 33.50",
      "t1.tap 0",
      "t1.drive idle",
      "t1.circulating_amps 0",
      "t1.breaker closed",
      "t2.tap 0",
      "t2.drive idle",
      "t2.circulating_amps 0",
      "t2.breaker closed",
      "t3.tap 0",
      "t3.drive idle",
      "t3.circulating_amps 0",
      "t3.breaker closed",
      "c1.breaker open",
      "c2.breaker open",
      "c3.breaker open",
    ]
    disturb("load daily")
    expect poll("load.mode load.mw load.mvar") == "daily 40 10"
  })
}

test "a line can have 256 bytes, and no more" with scenarios {
  with_server(() => {
    expect outcome("a", "poll{" ".repeat(252)}") == "ok"
    expect outcome("a", "poll{" ".repeat(253)}") == "line_too_long"
  })
}

test "a mistake in a command leaves the connection open" with scenarios {
  with_server(() => {
    expect send("a", "source 201\nsource 200")
      == "error bad_number a number is malformed or out of range\nok\n"
    expect outcome("a", "load") == "bad_arguments"
  })
}

test "a line that isn't a command closes the connection" with scenarios {
  with_server(() => {
    unknown = write_bytes("a", "hello\nsource 0\n", 1s)
    expect unknown.bytes() == "error unknown_command that isn't a command\n" and unknown.is_closed()

    long = write_bytes("b", "poll{" ".repeat(300)}\nsource 0\n", 1s)
    expect long.bytes().starts_with("error line_too_long") and long.is_closed()
    expect poll("source.kv") == "139.00"
  })
}

test "a caller who's silent for a minute is told why the connection closes" with scenarios {
  with_server(() => {
    expect outcome("a", "poll") == "ok"
    wait(61s)
    goodbye = write_bytes("a", "", 1s)
    expect goodbye.bytes().starts_with("error idle") and goodbye.is_closed()
  })
}

test "a shutdown doesn't wait for an idle caller" with scenarios {
  with_server(() => {
    expect outcome("a", "poll") == "ok"
    since = checkpoint()
    send_sigterm()
    expect since.exit_codes() == [0]
    elapsed_ms = checkpoint().at - since.at
    expect elapsed_ms < 1000
  })
}

// ## Time

test "the station's seconds keep to --tick, though each sleep ends late" with scenarios {
  tick = each(20ms, 100ms)
  with_tick(tick, () => {
    start = Clock.monotonic()
    first = poll_on("a").time
    simulate(only: [], () => {
      sim.set_max_delay(5ms)
      wait(tick * 100)
    })

    due = first + (Clock.monotonic() - start).micros() / tick.micros()
    expect due - 1 <= poll_on("a").time <= due + 1
  })
}

test "the time in polls and reports runs on past the end of the daily curve" with scenarios {
  with_server(() => {
    for _ in 0..5 { wait(5m) }
    expect poll_on("a").time == 1500

    latest = poll_on("a").latest
    disturb("source 140")
    expect send("a", "reports {latest}").lines()[1].starts_with("{latest + 1} 1500 caller-")
  })
}
