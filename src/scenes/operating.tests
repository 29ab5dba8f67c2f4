// Scenes in which callers select devices and operate them.
import tasks
import server/scenarios { close, move_clock, wait, write_bytes }
import ./control_room {
  currents, disturb, outcome, poll, raise_and_wait, select, select_and_operate, set_mode, taps,
  with_server,
}

// ## Selections

test "a selection lasts ten seconds, whatever happens to the date" with scenarios {
  with_server(() => {
    expect select("a", "t1") != select("b", "t2")
    move_clock(1h)
    wait(9s)
    expect outcome("b", "select t1") == "selected_by_other"
    move_clock(-2h)
    wait(1s)
    expect outcome("b", "select t1") == "ok"
  })
}

test "only its holder can end a selection, by canceling or by hanging up" with scenarios {
  with_server(() => {
    expect outcome("a", "select group") == "ok"
    expect outcome("b", "cancel group") == "not_selected"
    close("b")
    expect outcome("c", "select t3") == "selected_by_other"
    expect outcome("a", "cancel group") == "ok"
    expect outcome("c", "select t3") == "ok"
    close("c")
    expect outcome("a", "select group") == "ok"
  })
}

test "a caller who's cut off loses its own selections, and nobody else's" with scenarios {
  last_line: Text = each("hello", "x".repeat(300))
  with_server(() => {
    expect outcome("a", "select t1") == "ok" and outcome("a", "select c1") == "ok"
    expect outcome("b", "select t2") == "ok"
    expect write_bytes("a", "{last_line}\n", 1s).is_closed()
    close("a")
    expect outcome("c", "select t1") == "ok" and outcome("c", "select c1") == "ok"
    expect outcome("c", "select t2") == "selected_by_other"
  })
}

test "of callers who select at once, exactly one wins" with scenarios {
  with_server(() => {
    devices = ["t1", "group", "t1"]
    outcomes = simulate(only: [], () => {
      tasks.map_index(3, i => outcome("caller-{i}", "select {devices[i]}"))
    })

    expect outcomes.sorted() == ["ok", "selected_by_other", "selected_by_other"]
  })
}

// ## Operating

test "an operate works once, and only for the holder of that device" with scenarios {
  with_server(() => {
    set_mode("manual")
    expect outcome("a", "operate t1 raise") == "not_selected"
    expect outcome("a", "select t1") == "ok"
    expect outcome("b", "operate t1 raise") == "not_selected"
    expect outcome("a", "operate t2 raise") == "not_selected"
    expect outcome("a", "operate group raise") == "not_selected"
    expect outcome("a", "operate t1 rise") == "unknown_action"
    expect outcome("a", "operate t1 raise") == "ok"
    wait(5s)
    expect outcome("a", "operate t1 raise") == "not_selected"
    wait(5s)
    expect poll(taps) == "1 0 0"
  })
}

test "a misspelling that isn't UTF-8 leaves the connection and the selection" with scenarios {
  with_server(() => {
    set_mode("manual")
    expect outcome("a", "select t1") == "ok"
    typo = write_bytes("a", concat(["operate t1 rais", [0xe9], "\n"]), 1s)
    expect typo.bytes().starts_with("error unknown_action") and not typo.is_closed()
    expect outcome("a", "operate t1 raise") == "ok"
  })
}

test "an operate that comes too late does nothing" with scenarios {
  with_server(() => {
    set_mode("manual")
    expect outcome("a", "select t1") == "ok"
    wait(10s)
    expect outcome("a", "operate t1 raise") == "not_selected"
    expect poll("t1.drive") == "idle"
  })
}

test "a step past the current limit is refused, and uses up the selection" with scenarios {
  with_server(() => {
    set_mode("manual")
    for _ in 0..2 {
      expect select_and_operate("t3", "lower") == "ok"
      wait(4s)
    }

    expect select_and_operate("t3", "lower") == "circulating_limit"
    expect outcome("operator", "operate t3 raise") == "not_selected"
    expect poll("t3.tap t3.drive t3.circulating_amps") == "-2 idle -96"
  })
}

test "circulating current depends on the taps, and not on the source" with scenarios {
  with_server(() => {
    set_mode("manual")
    raise_and_wait("t1", times: 2)
    for kv in [0, 200] {
      disturb("source {kv}")
      expect poll(currents) == "96 -48 -48"
    }
  })
}

test "two callers can't take steps at once that are only safe one at a time" with scenarios {
  with_server(() => {
    set_mode("manual")
    raise_and_wait("t1")
    expect outcome("caller-0", "select t1") == "ok" and outcome("caller-1", "select t2") == "ok"
    requests = ["operate t1 raise", "operate t2 lower"]
    outcomes = simulate(only: [], () => tasks.map_index(2, i => outcome("caller-{i}", requests[i])))
    expect outcomes.sorted() == ["circulating_limit", "ok"]
  })
}

test "a mechanism sticks halfway until it's freed" with scenarios {
  with_server(() => {
    set_mode("manual")
    disturb("stick t2")
    expect select_and_operate("group", "lower") == "ok"
    wait(20s)
    expect poll("{taps} t2.drive t2.circulating_amps") == "-1 -0.5 -1 stuck 24"
    expect select_and_operate("group", "lower") == "stuck"

    disturb("free t2")
    wait(2s)
    expect poll("t2.tap t2.drive t2.circulating_amps") == "-1 idle 0"
  })
}

test "a capacitor lifts the voltage while it's closed" with scenarios {
  with_server(() => {
    set_mode("manual")
    disturb("source 132\nload 0 5")
    expect select_and_operate("c2", "close") == "ok"
    expect poll("c1.breaker c2.breaker bus.kv") == "open closed 33.00"
    expect select_and_operate("c2", "close") == "already_so"
    expect select_and_operate("c2", "open") == "ok"
    expect poll("c2.breaker bus.kv") == "open 32.35"
  })
}
