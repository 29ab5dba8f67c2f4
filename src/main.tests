// These tests run the real main on a simulated network and clock, so a wait takes no time and a
// race can be repeated.
import sim
import tasks
import server/scenarios { checkpoint, close, move_clock, send_sigterm, wait, write_bytes }
import ./scenes/control_room {
  Poll, band_ends, capacitor_breakers, changes_after, currents, disturb, expect_to_stay_at_rest,
  hold_load_steady, is_by_controller, outcome, poll, poll_on, raise_and_wait, read_reports,
  reports_after, select, select_and_operate, send, set_band, set_mode, settle, taps, timeline,
  transformer_breakers, whole_poll, with_server, with_tick,
}

// No simulated second passes, so only callers change the station.
fn with_stopped_clock(scene: fn()) { with_tick(1h, scene) }

test "one caller's disturbance shows in another's poll" with scenarios {
  with_server(() => {
    disturb("source 140\r\nload 0 100")
    expect poll("source.kv load.mw load.mvar incoming.kv bus.kv") == "140.00 0 100 110.00 25.00"
  })
}

test "a poll shows every point" with scenarios {
  with_server(() => {
    expect send("a", "source 132\nload 0 0\npoll").lines() == [
      "ok",
      "ok",
      "ok lines=25 time=0 latest=8 run={whole_poll().run}",
      "source.kv 132.00",
      "load.mode fixed",
      "load.mw 0",
      "load.mvar 0",
      "incoming.kv 132.00",
      "incoming.state healthy",
      "bus.kv 33.00",
      "controller.mode automatic",
      "controller.low_kv 32.50",
      "controller.high_kv 33.50",
      "t1.tap 0",
      "t1.drive idle",
      "t1.circulating_amps 0",
      "t1.breaker closed",
      "t2.tap 0",
      "t2.drive idle",
      "t2.circulating_amps 0",
      "t2.breaker closed",
      "t3.tap 0",
      "t3.drive idle",
      "t3.circulating_amps 0",
      "t3.breaker closed",
      "c1.breaker open",
      "c2.breaker open",
      "c3.breaker open",
    ]
    disturb("load daily")
    expect poll("load.mode load.mw load.mvar") == "daily 40 10"
  })
}

test "a line can have 256 bytes, and no more" with scenarios {
  with_server(() => {
    expect outcome("a", "poll{" ".repeat(252)}") == "ok"
    expect outcome("a", "poll{" ".repeat(253)}") == "line_too_long"
  })
}

test "a mistake in a command leaves the connection open" with scenarios {
  with_server(() => {
    expect send("a", "source 201\nsource 200")
      == "error bad_number a number is malformed or out of range\nok\n"
    expect outcome("a", "load") == "bad_arguments"
  })
}

test "a line that isn't a command closes the connection" with scenarios {
  with_server(() => {
    unknown = write_bytes("a", "hello\nsource 0\n", 1s)
    expect unknown.bytes() == "error unknown_command that isn't a command\n" and unknown.is_closed()

    long = write_bytes("b", "poll{" ".repeat(300)}\nsource 0\n", 1s)
    expect long.bytes().starts_with("error line_too_long") and long.is_closed()
    expect poll("source.kv") == "139.00"
  })
}

test "a caller who's silent for a minute is told why the connection closes" with scenarios {
  with_server(() => {
    expect outcome("a", "poll") == "ok"
    wait(61s)
    goodbye = write_bytes("a", "", 1s)
    expect goodbye.bytes().starts_with("error idle") and goodbye.is_closed()
  })
}

test "a shutdown doesn't wait for an idle caller" with scenarios {
  with_server(() => {
    expect outcome("a", "poll") == "ok"
    since = checkpoint()
    send_sigterm()
    expect since.exit_codes() == [0]
    elapsed_ms = checkpoint().at - since.at
    expect elapsed_ms < 1000
  })
}

// ## Time

test "the station's seconds keep to --tick, though each sleep ends late" with scenarios {
  tick = each(20ms, 100ms)
  with_tick(tick, () => {
    start = Clock.monotonic()
    first = poll_on("a").time
    simulate(only: [], () => {
      sim.set_max_delay(5ms)
      wait(tick * 100)
    })

    due = first + (Clock.monotonic() - start).micros() / tick.micros()
    expect due - 1 <= poll_on("a").time <= due + 1
  })
}

test "the time in polls and reports runs on past the end of the daily curve" with scenarios {
  with_server(() => {
    for _ in 0..5 { wait(5m) }
    expect poll_on("a").time == 1500

    latest = poll_on("a").latest
    disturb("source 140")
    expect send("a", "reports {latest}").lines()[1].starts_with("{latest + 1} 1500 caller-")
  })
}

// ## Selections

test "a selection lasts ten seconds, whatever happens to the date" with scenarios {
  with_server(() => {
    expect select("a", "t1") != select("b", "t2")
    move_clock(1h)
    wait(9s)
    expect outcome("b", "select t1") == "selected_by_other"
    move_clock(-2h)
    wait(1s)
    expect outcome("b", "select t1") == "ok"
  })
}

test "only its holder can end a selection, by canceling or by hanging up" with scenarios {
  with_server(() => {
    expect outcome("a", "select group") == "ok"
    expect outcome("b", "cancel group") == "not_selected"
    close("b")
    expect outcome("c", "select t3") == "selected_by_other"
    expect outcome("a", "cancel group") == "ok"
    expect outcome("c", "select t3") == "ok"
    close("c")
    expect outcome("a", "select group") == "ok"
  })
}

test "a caller who's cut off loses its own selections, and nobody else's" with scenarios {
  last_line: Text = each("hello", "x".repeat(300))
  with_server(() => {
    expect outcome("a", "select t1") == "ok" and outcome("a", "select c1") == "ok"
    expect outcome("b", "select t2") == "ok"
    expect write_bytes("a", "{last_line}\n", 1s).is_closed()
    close("a")
    expect outcome("c", "select t1") == "ok" and outcome("c", "select c1") == "ok"
    expect outcome("c", "select t2") == "selected_by_other"
  })
}

test "of callers who select at once, exactly one wins" with scenarios {
  with_server(() => {
    devices = ["t1", "group", "t1"]
    outcomes = simulate(only: [], () => {
      tasks.map_index(3, i => outcome("caller-{i}", "select {devices[i]}"))
    })

    expect outcomes.sorted() == ["ok", "selected_by_other", "selected_by_other"]
  })
}

// ## Operating

test "an operate works once, and only for the holder of that device" with scenarios {
  with_server(() => {
    set_mode("manual")
    expect outcome("a", "operate t1 raise") == "not_selected"
    expect outcome("a", "select t1") == "ok"
    expect outcome("b", "operate t1 raise") == "not_selected"
    expect outcome("a", "operate t2 raise") == "not_selected"
    expect outcome("a", "operate group raise") == "not_selected"
    expect outcome("a", "operate t1 rise") == "unknown_action"
    expect outcome("a", "operate t1 raise") == "ok"
    wait(5s)
    expect outcome("a", "operate t1 raise") == "not_selected"
    wait(5s)
    expect poll(taps) == "1 0 0"
  })
}

test "a misspelling that isn't UTF-8 leaves the connection and the selection" with scenarios {
  with_server(() => {
    set_mode("manual")
    expect outcome("a", "select t1") == "ok"
    typo = write_bytes("a", concat(["operate t1 rais", [0xe9], "\n"]), 1s)
    expect typo.bytes().starts_with("error unknown_action") and not typo.is_closed()
    expect outcome("a", "operate t1 raise") == "ok"
  })
}

test "an operate that comes too late does nothing" with scenarios {
  with_server(() => {
    set_mode("manual")
    expect outcome("a", "select t1") == "ok"
    wait(10s)
    expect outcome("a", "operate t1 raise") == "not_selected"
    expect poll("t1.drive") == "idle"
  })
}

test "a step past the current limit is refused, and uses up the selection" with scenarios {
  with_server(() => {
    set_mode("manual")
    for _ in 0..2 {
      expect select_and_operate("t3", "lower") == "ok"
      wait(4s)
    }

    expect select_and_operate("t3", "lower") == "circulating_limit"
    expect outcome("operator", "operate t3 raise") == "not_selected"
    expect poll("t3.tap t3.drive t3.circulating_amps") == "-2 idle -96"
  })
}

test "two callers can't take steps at once that are only safe one at a time" with scenarios {
  with_server(() => {
    set_mode("manual")
    raise_and_wait("t1")
    expect outcome("caller-0", "select t1") == "ok" and outcome("caller-1", "select t2") == "ok"
    requests = ["operate t1 raise", "operate t2 lower"]
    outcomes = simulate(only: [], () => tasks.map_index(2, i => outcome("caller-{i}", requests[i])))
    expect outcomes.sorted() == ["circulating_limit", "ok"]
  })
}

test "a mechanism sticks halfway until it's freed" with scenarios {
  with_server(() => {
    set_mode("manual")
    disturb("stick t2")
    expect select_and_operate("group", "lower") == "ok"
    wait(20s)
    expect poll("{taps} t2.drive t2.circulating_amps") == "-1 -0.5 -1 stuck 24"
    expect select_and_operate("group", "lower") == "stuck"

    disturb("free t2")
    wait(2s)
    expect poll("t2.tap t2.drive t2.circulating_amps") == "-1 idle 0"
  })
}

test "a capacitor lifts the voltage while it's closed" with scenarios {
  with_server(() => {
    set_mode("manual")
    disturb("source 132\nload 0 5")
    expect select_and_operate("c2", "close") == "ok"
    expect poll("c1.breaker c2.breaker bus.kv") == "open closed 33.00"
    expect select_and_operate("c2", "close") == "already_so"
    expect select_and_operate("c2", "open") == "ok"
    expect poll("c2.breaker bus.kv") == "open 32.35"
  })
}

// ## Voltage control

test "a dip in the source shows as a collapse until thirty seconds after it" with scenarios {
  with_server(() => {
    disturb("source 110")
    wait(1s)
    disturb("source 139")
    wait(29s)
    expect poll("incoming.state") == "collapsing"
    wait(1s)
    expect poll("incoming.state") == "healthy"
  })
}

test "a fall as soon as the server has started is a collapse, and holds off raising"
    with scenarios {
  with_server(() => {
    disturb("source 128")
    wait(35s)
    expect poll("incoming.state t1.tap t1.drive") == "collapsing 0 idle"
  })
}

test "taps and capacitors obey either the controller or the operators" with scenarios {
  with_server(() => {
    expect select_and_operate("t1", "raise") == "automatic_mode"
    expect select_and_operate("c1", "close") == "automatic_mode"
    expect outcome("a", "operate controller manual") == "not_selected"
    set_mode("manual")
    disturb("load 70 25")
    wait(30s)
    expect poll("t1.tap c1.breaker") == "0 open"

    set_mode("automatic")
    wait(11s)
    expect changes_after(0).has("controller c1.breaker closed")
  })
}

test "automatic raising stops for a collapse, and resumes after it" with scenarios {
  with_server(() => {
    disturb("load 70 25\nsource 115")
    settle(2m)
    expect poll("incoming.state t1.tap c3.breaker") == "collapsing 0 closed"
    disturb("source 135")
    settle(2m)
    expect poll("incoming.state {taps}") == "healthy 4 4 4"
  })
}

test "a heavy load with few Mvar gets the capacitors before the taps" with scenarios {
  with_server(() => {
    set_mode("manual")
    disturb("source 132\nload 111 3")
    wait(45s)  // The sudden fall counts as a collapse, which would leave the controller no choice.
    set_mode("automatic")
    settle()
    expect poll("incoming.state {capacitor_breakers}") == "healthy closed closed closed"
  })
}

test "a spare capacitor ends a collapse while the bus is in its band" with scenarios {
  with_server(() => {
    for request in ["load 43 0", "source 133", "source 127"] {
      disturb(request)
      settle()
    }

    seen = poll_on("a").latest
    disturb("source 121")
    settle()
    expect poll("t1.tap {capacitor_breakers}") == "8 closed open open"
    expect poll("incoming.kv bus.kv incoming.state") == "120.88 33.38 healthy"

    changes = changes_after(seen)
    collapse = changes.find("plant incoming.state collapsing") else panic("there was no collapse")
    expect changes[collapse..].has("controller c1.breaker closed")
  })
}

test "a spare capacitor stays open until the band has room for it" with scenarios {
  with_server(() => {
    set_mode("manual")
    raise_and_wait("group", times: 8)
    for name in ["c1", "c2"] { expect select_and_operate(name, "close") == "ok" }
    disturb("source 118\nload 29 6")
    set_mode("automatic")
    settle()
    expect poll("c3.breaker bus.kv incoming.state incoming.kv") == "open 32.76 collapsing 118.69"

    disturb("load 37 5")
    settle()
    expect poll("c3.breaker bus.kv incoming.state incoming.kv") == "closed 33.49 healthy 120.65"
  })
}

test "on an overloaded line, the controller stops raising where the bus peaks" with scenarios {
  with_server(() => {
    disturb("source 200\nload 319 7")
    settle()
    expect poll(capacitor_breakers) == "closed closed closed"
    expect poll(taps) == "4 4 4"
    expect poll("bus.kv incoming.kv incoming.state") == "31.26 124.10 healthy"

    set_mode("manual")
    raise_and_wait("group")
    expect poll("t1.tap bus.kv") == "5 31.25"
  })
}

test "an operator can raise taps in a collapse" with scenarios {
  with_server(() => {
    set_mode("manual")
    disturb("source 100")
    wait(1s)
    expect select_and_operate("group", "raise") == "ok"
    expect poll("incoming.state t1.drive") == "collapsing raising"
  })
}

// ## Transformers out of service

test "an operator can open any transformer but the last, even in automatic mode" with scenarios {
  with_server(() => {
    hold_load_steady()
    start = poll_on("operator")
    expect start.points.size == 25 and poll("controller.mode bus.kv") == "automatic 33.02"

    caller = select("operator", "t2")
    expect outcome("operator", "operate t2 open") == "ok"
    expect changes_after(start.latest) == [
      "caller-{caller} incoming.kv 133.28",
      "caller-{caller} bus.kv 32.77",
      "caller-{caller} t2.breaker open",
    ]
    expect select_and_operate("t2", "open") == "already_so"

    expect select_and_operate("t3", "open") == "ok"
    expect poll("incoming.kv bus.kv") == "132.62 31.97"
    expect select_and_operate("t1", "open") == "last_in_service"
    expect outcome("operator", "operate t1 open") == "not_selected"

    expect select_and_operate("group", "open") == "unknown_action"
    for name in ["group", "c1"] {
      expect outcome("operator", "trip {name}") == "unknown_device"
    }
  })
}

test "tripping all three leaves a dead bus, which the controller leaves alone" with scenarios {
  with_server(() => {
    hold_load_steady()
    for name in ["t1", "t2", "t3", "t1"] { disturb("trip {name}") }
    expect poll("incoming.kv bus.kv {transformer_breakers}") == "139.00 0.00 open open open"

    expect_to_stay_at_rest()

    expect select_and_operate("group", "raise") == "automatic_mode"
    set_mode("manual")
    expect select_and_operate("group", "raise") == "none_in_service"
    expect select_and_operate("t3", "close") == "ok"
    expect poll("incoming.kv bus.kv") == "132.62 31.97"
  })
}

test "on one stuck transformer, the controller rests if a capacitor would overshoot"
    with scenarios {
  with_server(() => {
    hold_load_steady()
    set_mode("manual")
    disturb("trip t2\ntrip t3\nstick t1")
    raise_and_wait("t1")
    disturb("load 0 0\nsource 125.2")
    expect select_and_operate("c1", "close") == "ok"
    settle()
    expect poll("bus.kv") == "32.48"

    set_mode("automatic")
    expect_to_stay_at_rest()

    disturb("free t1")
    settle()
    expect poll("bus.kv") == "32.68"
  })
}

test "a trip needs no selection and ends none, and the group steps without it" with scenarios {
  with_server(() => {
    hold_load_steady()
    expect outcome("a", "select group") == "ok"
    disturb("trip t2")
    expect outcome("operator", "select t2") == "selected_by_other"
    set_mode("manual")
    expect outcome("a", "operate group raise") == "ok"
    wait(4s)
    expect poll(taps) == "1 0 1"
  })
}

test "a stuck transformer is switched out, lined up and brought back" with scenarios {
  with_server(() => {
    hold_load_steady()
    set_mode("manual")
    disturb("stick t2")
    raise_and_wait("group")
    expect select_and_operate("t2", "open") == "ok"
    expect poll("t2.tap t2.drive {currents} bus.kv") == "0.5 stuck 0 0 0 33.14"

    set_mode("automatic")
    disturb("load 80 30")
    settle()
    expect poll(capacitor_breakers) == "closed closed closed"
    expect poll("{taps} incoming.kv bus.kv") == "6 0.5 6 124.91 32.61"
    expect select_and_operate("t2", "close") == "stuck"

    disturb("free t2")
    wait(2s)
    expect poll("t2.tap") == "1"
    raise_and_wait("t2", times: 2)
    expect select_and_operate("t2", "close") == "circulating_limit"
    expect select_and_operate("t2", "raise") == "ok"
    wait(2s)
    expect select_and_operate("t2", "close") == "moving"
    expect poll("t2.tap bus.kv") == "3.5 32.61"

    wait(2s)
    expect select_and_operate("t2", "close") == "ok"
    expect poll("{taps} {currents}") == "6 4 6 48 -96 48"
    settle()
    expect poll("{taps} bus.kv") == "6 6 6 33.20"
  })
}

test "a close and a step that could pass the current limit get the same reply" with scenarios {
  refused = "error circulating_limit that could push circulating current past its limit\n"
  with_server(() => {
    hold_load_steady()
    disturb("trip t2")
    raise_and_wait("t2", times: 3)
    _ = select("operator", "t2")
    expect send("operator", "operate t2 close") == refused

    set_mode("manual")
    raise_and_wait("t1", times: 2)
    _ = select("operator", "t1")
    expect send("operator", "operate t1 raise") == refused
  })
}

test "two in service have their own current limit, and are matched by lowering" with scenarios {
  with_server(() => {
    hold_load_steady()
    set_mode("manual")
    expect select_and_operate("t3", "open") == "ok"
    raise_and_wait("t1", times: 2)
    expect poll("{currents} bus.kv") == "72 -72 0 33.14"
    for name in ["t1", "group"] {
      expect select_and_operate(name, "raise") == "circulating_limit"
    }

    set_mode("automatic")
    settle()
    expect changes_after(0).filter(change => change.starts_with("controller "))
      == ["controller t1.drive lowering", "controller t1.drive lowering"]
    expect poll("{taps} bus.kv") == "0 0 0 32.77"
  })
}

test "a step that has begun holds off a close and an open, but goes on through a trip"
    with scenarios {
  with_server(() => {
    hold_load_steady()
    set_mode("manual")
    expect select_and_operate("t3", "open") == "ok"
    raise_and_wait("group", times: 2)
    expect select_and_operate("group", "raise") == "ok"
    expect select_and_operate("t3", "close") == "circulating_limit"
    expect select_and_operate("t2", "open") == "moving"
    disturb("trip t2")
    expect poll(taps) == "2 2 0"

    wait(4s)
    expect poll("{taps} {transformer_breakers} bus.kv") == "3 3 0 closed open open 33.04"
  })
}

test "of three callers who each open a transformer at once, one is refused" with scenarios {
  with_server(() => {
    hold_load_steady()
    for i in 0..3 { expect outcome("caller-{i}", "select t{i + 1}") == "ok" }
    outcomes = simulate(only: [], () => {
      tasks.map_index(3, i => outcome("caller-{i}", "operate t{i + 1} open"))
    })

    expect outcomes.sorted() == ["last_in_service", "ok", "ok"]
    expect poll(transformer_breakers).words().map(state => state == "open")
      == outcomes.map(each => each == "ok")
  })
}

test "two callers can't close and step at once, if that's only safe one at a time" with scenarios {
  with_server(() => {
    set_mode("manual")
    expect select_and_operate("t3", "open") == "ok"
    raise_and_wait("group", times: 2)
    expect outcome("caller-0", "select t1") == "ok" and outcome("caller-1", "select t3") == "ok"
    requests = ["operate t1 raise", "operate t3 close"]
    outcomes = simulate(only: [], () => tasks.map_index(2, i => outcome("caller-{i}", requests[i])))
    expect outcomes.sorted() == ["circulating_limit", "ok"]
  })
}

// ## Setting the band

test "a new band is reported, and the controller follows it down and back up" with scenarios {
  with_server(() => {
    hold_load_steady()
    start = poll_on("operator")
    expect start.points.size == 25

    caller = select("operator", "controller")
    expect outcome("operator", "operate controller band 31.5 32.5") == "ok"
    expect changes_after(start.latest)
      == ["caller-{caller} controller.low_kv 31.50", "caller-{caller} controller.high_kv 32.50"]
    settle()
    expect poll("{taps} bus.kv") == "-2 -2 -2 32.27"

    set_band("32.5 33.5")
    settle()
    expect poll("{capacitor_breakers} bus.kv") == "closed open open 32.87"
    expect changes_after(start.latest).has("controller c1.breaker closed")
  })
}

test "a wide band lets the bus sag, and moving one end gives one report" with scenarios {
  with_server(() => {
    hold_load_steady()
    set_band("31 35")
    disturb("load 60 20")
    settle()
    expect timeline(is_by_controller).is_empty()
    expect poll("bus.kv") == "31.41"

    seen = poll_on("operator").latest
    caller = select("operator", "controller")
    expect outcome("operator", "operate controller band 32.5 35") == "ok"
    expect changes_after(seen) == ["caller-{caller} controller.low_kv 32.50"]
    settle()
    expect poll("{capacitor_breakers} bus.kv") == "closed closed open 32.56"
  })
}

test "a band that's set in manual mode waits for automatic mode" with scenarios {
  with_server(() => {
    hold_load_steady()
    set_mode("manual")
    set_band("31 32")
    settle()
    expect poll("controller.mode bus.kv") == "manual 33.02"

    set_mode("automatic")
    settle()
    expect poll("{band_ends} {taps} bus.kv") == "31.00 32.00 -3 -3 -3 31.89"
  })
}

test "a badly written band leaves the selection in place" with scenarios {
  with_server(() => {
    hold_load_steady()
    expect outcome("a", "select controller") == "ok"
    for ends in ["29.99 33", "33 36.01", "34 32", "low 34"] {
      expect outcome("a", "operate controller band {ends}") == "bad_number"
    }

    for action in ["band", "band 32", "band 32 33 34"] {
      expect outcome("a", "operate controller {action}") == "bad_arguments"
    }

    expect outcome("a", "operate controller band 30 36") == "ok"
    expect outcome("a", "operate controller band 31 35") == "not_selected"
    expect poll(band_ends) == "30.00 36.00"
  })
}

test "asking for the present band is refused, and uses up the selection" with scenarios {
  with_server(() => {
    hold_load_steady()
    seen = poll_on("operator").latest
    expect select_and_operate("controller", "band 32.50 33.5") == "already_so"
    expect changes_after(seen).is_empty()
    expect outcome("operator", "operate controller band 31 35") == "not_selected"
  })
}

test "only the controller's holder can set the band" with scenarios {
  with_server(() => {
    hold_load_steady()
    expect outcome("operator", "select controller") == "ok"
    expect outcome("b", "select controller") == "selected_by_other"
    expect outcome("b", "operate controller band 31 32") == "not_selected"
    expect outcome("operator", "operate controller band 33.5 34.5") == "ok"
    settle()
    expect poll("{capacitor_breakers} bus.kv") == "closed open open 33.66"
  })
}

test "the controller follows a new band with just those in service" with scenarios {
  with_server(() => {
    hold_load_steady()
    disturb("trip t2")
    set_band("31 32")
    settle()
    expect poll("{taps} bus.kv") == "-3 0 -3 31.65"
  })
}

test "callers who set bands at once never get their ends mixed" with scenarios {
  with_server(() => {
    hold_load_steady()
    bands: List<Text> = ["30.00 31.00", "32.00 33.00", "34.00 35.00"]
    seen = poll_on("operator").latest
    replies = simulate(only: [], () => {
      tasks.map_index(
        3,
        i => send("caller-{i}", "select controller\noperate controller band {bands[i]}"),
      )
    })

    // An operate frees the controller, so several may win it in turn.
    var accepted = List<Text>()
    for at, reply in replies {
      expect reply.starts_with("ok ") == reply.ends_with("\nok\n")
      if reply.starts_with("ok ") { accepted.push(bands[at]) }
    }

    values = reports_after(seen).map(report => report.value)
    reported = values.chunks(2).map(ends => ends.join(" "))
    expect reported.sorted() == accepted and reported.last() == poll(band_ends)
  })
}

// NOTES.md has this and the next as known limits.
test "the controller rests outside a band that lies between two taps" with scenarios {
  with_server(() => {
    hold_load_steady()
    set_band("33.30 33.35")
    settle()
    expect timeline(is_by_controller).is_empty()
    expect poll("bus.kv") == "33.02"

    set_band("33.30 33.40")
    settle()
    expect poll("{taps} bus.kv") == "1 1 1 33.40"
  })
}

test "taps are matched at a narrow band's expense, but never by stepping away from it"
    with scenarios {
  (ends, rest) = each(("33.10 33.20", "0 0 0 0 33.02"), ("33.18 33.22", "0 1 0 48 33.15"))
  with_server(() => {
    hold_load_steady()
    set_mode("manual")
    raise_and_wait("t2")
    set_mode("automatic")
    set_band(ends)
    settle()
    expect poll("{taps} t2.circulating_amps bus.kv") == rest

    expect_to_stay_at_rest()
  })
}

// ## Capacitors that the line needs

fn on_a_weak_line(scene: fn()) {
  with_server(() => {
    disturb("source 116\nload 20 0")
    settle()
    expect poll("incoming.kv incoming.state") == "121.80 healthy"
    scene()
  })
}

test "a lower band is reached by the taps, where a capacitor would collapse the line"
    with scenarios {
  on_a_weak_line(() => {
    seen = poll_on("operator").latest
    set_band("31 32")
    settle()
    expect poll("{capacitor_breakers} {taps}") == "open closed closed 4 4 4"
    expect poll("bus.kv incoming.kv") == "31.69 119.55"
    expect not reports_after(seen).any(report => report.point == "incoming.state")
  })
}

test "with the taps stuck, the controller rests over its band and keeps the line healthy"
    with scenarios {
  on_a_weak_line(() => {
    disturb("stick t2")
    set_band("30 31")
    settle()
    expect poll("{capacitor_breakers} {taps}") == "open closed closed 4 4.5 4"
    expect poll("bus.kv incoming.kv incoming.state") == "31.76 119.56 healthy"
  })
}

test "matching the taps doesn't cost the line the capacitor that ended its collapse"
    with scenarios {
  with_server(() => {
    set_mode("manual")
    raise_and_wait("group", times: 7)
    for name in ["t1", "t2"] { raise_and_wait(name) }
    for name in ["c1", "c2"] { expect select_and_operate(name, "close") == "ok" }
    disturb("source 115\nload 30 0")
    set_mode("automatic")
    settle()
    expect poll("{capacitor_breakers} {taps}") == "closed closed closed 7 7 7"
    expect poll("bus.kv incoming.kv incoming.state") == "33.20 120.34 healthy"
  })
}

// NOTES.md has this as a known limit.
test "lowering the taps can take a line that's barely healthy under 118.80" with scenarios {
  with_server(() => {
    disturb("source 115.25\nload 20 0")
    settle()
    set_band("30 31")
    settle()
    expect changes_after(0).has("controller incoming.kv 118.86")
    expect poll("{capacitor_breakers} {taps}") == "open closed closed 2 2 2"
    expect poll("bus.kv incoming.kv incoming.state") == "30.70 118.62 collapsing"
  })
}

test "an operator can open a capacitor that the line needs" with scenarios {
  on_a_weak_line(() => {
    set_mode("manual")
    for name in ["c1", "c2"] { expect select_and_operate(name, "open") == "ok" }
    expect poll("incoming.kv") == "117.56"
  })
}

// ## The controller's wait

test "a step starts ten seconds after the daily load takes the bus out of its band" with scenarios {
  with_server(() => {
    wait(90s)
    expect timeline(report => report.point == "bus.kv" and report.value == "33.51")
      == ["72 bus.kv 33.51"]
    expect timeline(is_by_controller)
      == ["82 t1.drive lowering", "82 t2.drive lowering", "82 t3.drive lowering"]
  })
}

test "the wait for another step begins when the last one ends" with scenarios {
  with_server(() => {
    hold_load_steady()
    disturb("source 150")
    wait(45s)
    expect timeline(report => report.point == "t1.drive") == [
      "11 t1.drive lowering",
      "15 t1.drive idle",
      "25 t1.drive lowering",
      "29 t1.drive idle",
      "39 t1.drive lowering",
      "43 t1.drive idle",
    ]
  })
}

test "two capacitors in a row are eleven seconds apart" with scenarios {
  with_server(() => {
    disturb("load 60 20")
    settle()
    expect timeline(report => report.point.ends_with(".breaker"))
      == ["11 c1.breaker closed", "22 c2.breaker closed"]
  })
}

// Sends the two requests in turn, one every five seconds.
fn alternate(first: Str, second: Str, seconds: Size) {
  for turn in 0..seconds / 5 {
    due = Clock.monotonic() + 5s
    disturb(if turn % 2 == 0 { first } else { second })
    wait(due - Clock.monotonic())
  }
}

fn bus_readings() -> List<F64> {
  reports = reports_after(0).filter(report => report.point == "bus.kv")
  reports.map(report => report.value.to_float() else panic("that isn't a voltage"))
}

test "a load that calls for a tap and a capacitor in turn doesn't stall the controller"
    with scenarios {
  with_server(() => {
    disturb("source 129")
    alternate("load 40 0", "load 40 1", seconds: 40)
    (moves, seen) = (timeline(is_by_controller), bus_readings().size)
    expect moves.count(line => line.contains("t1.drive") or line.contains(".breaker")) == 2

    alternate("load 40 0", "load 40 1", seconds: 560)
    expect timeline(is_by_controller) == moves
    expect bus_readings()[seen - 1..].min() == 32.48
  })
}

test "a bus that's under and over its band in turn gets no move" with scenarios {
  with_server(() => {
    hold_load_steady()
    alternate("source 136.5", "source 141.5", seconds: 600)
    readings = bus_readings()
    expect readings.size == 120
      and readings.chunks(2).all(pair => pair[0] < 32.5 and pair[1] > 33.5)
    expect timeline(is_by_controller).is_empty()
  })
}

// ## Reports

test "every caller can collect the same numbered reports" with scenarios {
  with_server(() => {
    run = whole_poll().run
    expect send("operator", "reports 0") == "ok lines=0 lost=0 latest=0 run={run}\n"
    set_mode("manual")
    caller = select("operator", "t1")
    expect outcome("operator", "operate t1 raise") == "ok"
    for reader in ["a", "b", "a"] {
      expect send(reader, "reports 0").lines() == [
        "ok lines=2 lost=0 latest=2 run={run}",
        "1 0 caller-{caller} controller.mode manual",
        "2 0 caller-{caller} t1.drive raising",
      ]
    }

    expect outcome("a", "reports 3") == "no_such_report"
    expect send("a", "poll").lines()[0].ends_with(" time=1 latest=2 run={run}")

    wait(4s)
    expect send("a", "reports 2").lines().filter(line => line.contains("t1.tap"))
      == ["5 2 plant t1.tap 0.5", "11 4 plant t1.tap 1"]
  })
}

// Applies a reply's reports, which have to be the next in order.
fn Poll.follow(edit self, reply: Str) {
  for report in read_reports(reply) {
    @latest += 1
    expect report.number == @latest
    @points[report.point] = report.value
  }
}

fn Poll.expect_to_match(self, fresh: Poll) {
  expect (@latest, @points) == (fresh.latest, fresh.points)
}

test "a poll that's taken while others make changes leads on to every later one" with scenarios {
  with_server(() => {
    set_mode("manual")
    requests = [
      "select t1\noperate t1 raise\noperate t1 raise",
      "select c1\noperate c1 close\nsource 110",
      "stick t1\nload 70 25",
    ]
    polls = simulate(only: [], () => {
      tasks.map_index(3, i => {
        expect send("caller-{i}", requests[i]).starts_with("ok")
        poll_on("caller-{i}")
      })
    })

    wait(5s)
    last = poll_on("a")
    expect poll("t1.tap t1.drive c1.breaker incoming.state") == "0.5 stuck closed collapsing"
    for earlier in polls {
      var followed = copy earlier
      followed.follow(send("a", "reports {earlier.latest}"))
      followed.expect_to_match(last)
    }
  })
}

// ## Restarts

// Ends the server and the named connections to it, and starts it again at once.
fn restart(connections: [Str]) {
  scenarios.kill()
  for connection in connections { close(connection) }
  scenarios.start([])
}

// Follows the reports up to number 3 on connection "a", and returns the run's name.
fn follow_three_reports() -> Text {
  expect outcome("a", "source 130") == "ok"
  run = whole_poll().run
  expect send("a", "poll").lines()[0] == "ok lines=25 time=0 latest=3 run={run}"
  expect send("a", "reports 3") == "ok lines=0 lost=0 latest=3 run={run}\n"
  run
}

test "each start has a new name of up to 32 lowercase letters and digits" with scenarios {
  with_server(() => {
    var names = Set<Text>()
    for _ in 0..10 {
      name = whole_poll().run
      expect 1 <= name.size <= 32 and name.bytes.all(byte => byte is 'a'..='z' | '0'..='9')
      expect names.add(name)
      restart([])
    }
  })
}

test "a bare report number is refused until that connection has been told the run" with scenarios {
  with_stopped_clock(() => {
    run = follow_three_reports()
    expect outcome("b", "select c1") == "ok"
    expect outcome("b", "reports 1") == "run_needed" and outcome("b", "reports 99") == "run_needed"
    expect outcome("b", "reports 4 {run}") == "no_such_report"
    expect outcome("b", "reports 1") == "run_needed"

    reply = send("b", "reports 1 {run.upper_ascii()}")
    expect reply.lines()[0] == "ok lines=2 lost=0 latest=3 run={run}"
    expect reply.lines()[1..].map(line => line.cut(' ').0) == ["2", "3"]
    expect send("b", "reports 1") == reply
    expect outcome("b", "cancel c1") == "ok"
  })
}

test "a request for reports is read before its run is checked" with scenarios {
  with_stopped_clock(() => {
    run = whole_poll().run
    expect outcome("a", "select c1") == "ok"
    expect outcome("a", "reports x y") == "bad_number"
    expect outcome("a", "reports 1 a b") == "bad_arguments"
    names: List<Text> = ["?", run.first_bytes(run.size - 1), "{run}0"]
    for name in names { expect outcome("a", "reports 0 {name}") == "other_run" }
    for request in ["reports 1", "reports 1 ?"] { expect send("a", request).contains(" poll ") }
    expect outcome("a", "cancel c1") == "ok"
  })
}

test "a report number from before a restart is refused" with scenarios {
  with_stopped_clock(() => {
    old_run = follow_three_reports()
    restart(["a"])
    set_mode("manual")
    expect select_and_operate("c1", "close") == "ok"
    for after in [0, 3, 99] {
      expect outcome("a", "reports {after} {old_run}") == "other_run"
    }

    expect outcome("a", "reports 3") == "run_needed"

    run = whole_poll().run
    reply = send("a", "reports 0")
    expect run != old_run and reply.lines()[0] == "ok lines=4 lost=0 latest=4 run={run}"
    expect reply.lines()[1].ends_with(" controller.mode manual")
  })
}

// A control room's display follows the reports, and polls only when it's refused.
fn refresh(edit display: Poll, names_run: Bool) {
  var request = "reports {display.latest}"
  if names_run { request += " {display.run}" }
  reply = send("display", request)
  if reply.starts_with("ok") { display.follow(reply) } else { display = poll_on("display") }
}

type Outage = nothing | reconnect | restart
type Change = source(u8) | load(u8)
type Changes = List<Change> where it.size <= 4

// What happens between one refresh and the next.
data Gap { outage: Outage, changes: Changes, names_run: Bool }
type Gaps = List<Gap> where it.size <= 6

test "a display is never silently out of date, whatever it missed" (gaps: Gaps) with scenarios {
  with_stopped_clock(() => {
    disturb("source 130")
    var display = poll_on("display")
    for gap in gaps {
      match gap.outage {
        :nothing => {}
        :reconnect => close("display")
        :restart => restart(["display", "operator"])
      }

      for change in gap.changes {
        match change {
          :source(kv) => _ = send("operator", "source {kv}")
          :load(mw) => _ = send("operator", "load {mw} 0")
        }
      }

      refresh(edit display, gap.names_run)
      display.expect_to_match(poll_on("operator"))
    }
  })
}
