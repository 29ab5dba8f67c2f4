// Scenes in which transformers are opened, tripped and brought back.
import tasks
import server/scenarios { wait }
import ./control_room {
  capacitor_breakers, changes_after, currents, disturb, expect_to_stay_at_rest, hold_load_steady,
  outcome, poll, poll_on, raise_and_wait, select, select_and_operate, send, set_mode, settle, taps,
  timeline, transformer_breakers, wait_until, with_server,
}

test "an operator can open any transformer but the last, even in automatic mode" with scenarios {
  with_server(() => {
    hold_load_steady()
    start = poll_on("operator")
    expect start.points.size == 25 and poll("controller.mode bus.kv") == "automatic 33.02"

    caller = select("operator", "t2")
    expect outcome("operator", "operate t2 open") == "ok"
    expect changes_after(start.latest) == [
      "caller-{caller} incoming.kv 133.28",
      "caller-{caller} bus.kv 32.77",
      "caller-{caller} t2.breaker open",
    ]
    expect select_and_operate("t2", "open") == "already_so"

    expect select_and_operate("t3", "open") == "ok"
    expect poll("incoming.kv bus.kv") == "132.62 31.97"
    expect select_and_operate("t1", "open") == "last_in_service"
    expect outcome("operator", "operate t1 open") == "not_selected"

    expect select_and_operate("group", "open") == "unknown_action"
    for name in ["group", "c1"] {
      expect outcome("operator", "trip {name}") == "unknown_device"
    }
  })
}

test "a stuck transformer counts as in service, so it can be left as the last" with scenarios {
  with_server(() => {
    set_mode("manual")
    disturb("load 40 10\nstick t1")
    raise_and_wait("t1")
    for name in ["t2", "t3"] { expect select_and_operate(name, "open") == "ok" }
    expect select_and_operate("t1", "open") == "last_in_service"
    expect poll("t1.drive t1.tap bus.kv") == "stuck 0.5 32.15"
  })
}

test "tripping all three leaves a dead bus, which the controller leaves alone" with scenarios {
  with_server(() => {
    hold_load_steady()
    for name in ["t1", "t2", "t3", "t1"] { disturb("trip {name}") }
    expect poll("incoming.kv bus.kv {transformer_breakers}") == "139.00 0.00 open open open"

    expect_to_stay_at_rest()

    expect select_and_operate("group", "raise") == "automatic_mode"
    set_mode("manual")
    expect select_and_operate("group", "raise") == "none_in_service"
    expect select_and_operate("t3", "close") == "ok"
    expect poll("incoming.kv bus.kv") == "132.62 31.97"
  })
}

test "picking the load up again can count as a collapse" with scenarios {
  with_server(() => {
    set_mode("manual")
    disturb("load 60 20\ntrip t1\ntrip t2\ntrip t3")
    wait_until(20)
    expect poll("incoming.state incoming.kv") == "healthy 139.00"
    expect select_and_operate("t1", "close") == "ok"
    expect poll("incoming.kv") == "127.04"
    settle()
    expect timeline(report => report.point == "incoming.state")
      == ["21 incoming.state collapsing", "60 incoming.state healthy"]
  })
}

test "on one stuck transformer, the controller rests if a capacitor would overshoot"
    with scenarios {
  with_server(() => {
    hold_load_steady()
    set_mode("manual")
    disturb("trip t2\ntrip t3\nstick t1")
    raise_and_wait("t1")
    disturb("load 0 0\nsource 125.2")
    expect select_and_operate("c1", "close") == "ok"
    settle()
    expect poll("bus.kv") == "32.48"

    set_mode("automatic")
    expect_to_stay_at_rest()

    disturb("free t1")
    settle()
    expect poll("bus.kv") == "32.68"
  })
}

test "a trip needs no selection and ends none, and the group steps without it" with scenarios {
  with_server(() => {
    hold_load_steady()
    expect outcome("a", "select group") == "ok"
    disturb("trip t2")
    expect outcome("operator", "select t2") == "selected_by_other"
    set_mode("manual")
    expect outcome("a", "operate group raise") == "ok"
    wait(4s)
    expect poll(taps) == "1 0 1"
  })
}

test "a stuck transformer is switched out, lined up and brought back" with scenarios {
  with_server(() => {
    hold_load_steady()
    set_mode("manual")
    disturb("stick t2")
    raise_and_wait("group")
    expect select_and_operate("t2", "open") == "ok"
    expect poll("t2.tap t2.drive {currents} bus.kv") == "0.5 stuck 0 0 0 33.14"

    set_mode("automatic")
    disturb("load 80 30")
    settle()
    expect poll(capacitor_breakers) == "closed closed closed"
    expect poll("{taps} incoming.kv bus.kv") == "6 0.5 6 124.91 32.61"
    expect select_and_operate("t2", "close") == "stuck"

    disturb("free t2")
    wait(2s)
    expect poll("t2.tap") == "1"
    raise_and_wait("t2", times: 2)
    expect select_and_operate("t2", "close") == "circulating_limit"
    expect select_and_operate("t2", "raise") == "ok"
    wait(2s)
    expect select_and_operate("t2", "close") == "moving"
    expect poll("t2.tap bus.kv") == "3.5 32.61"

    wait(2s)
    expect select_and_operate("t2", "close") == "ok"
    expect poll("{taps} {currents}") == "6 4 6 48 -96 48"
    settle()
    expect poll("{taps} bus.kv") == "6 6 6 33.20"
  })
}

test "a close and a step that could pass the current limit get the same reply" with scenarios {
  refused = "error circulating_limit that could push circulating current past its limit\n"
  with_server(() => {
    hold_load_steady()
    disturb("trip t2")
    raise_and_wait("t2", times: 3)
    _ = select("operator", "t2")
    expect send("operator", "operate t2 close") == refused

    set_mode("manual")
    raise_and_wait("t1", times: 2)
    _ = select("operator", "t1")
    expect send("operator", "operate t1 raise") == refused
  })
}

test "two in service have their own current limit, and are matched by lowering" with scenarios {
  with_server(() => {
    hold_load_steady()
    set_mode("manual")
    expect select_and_operate("t3", "open") == "ok"
    raise_and_wait("t1", times: 2)
    expect poll("{currents} bus.kv") == "72 -72 0 33.14"
    for name in ["t1", "group"] {
      expect select_and_operate(name, "raise") == "circulating_limit"
    }

    set_mode("automatic")
    settle()
    expect changes_after(0).filter(change => change.starts_with("controller "))
      == ["controller t1.drive lowering", "controller t1.drive lowering"]
    expect poll("{taps} bus.kv") == "0 0 0 32.77"
  })
}

test "a step that has begun holds off a close and an open, but goes on through a trip"
    with scenarios {
  with_server(() => {
    hold_load_steady()
    set_mode("manual")
    expect select_and_operate("t3", "open") == "ok"
    raise_and_wait("group", times: 2)
    expect select_and_operate("group", "raise") == "ok"
    expect select_and_operate("t3", "close") == "circulating_limit"
    expect select_and_operate("t2", "open") == "moving"
    disturb("trip t2")
    expect poll(taps) == "2 2 0"

    wait(4s)
    expect poll("{taps} {transformer_breakers} bus.kv") == "3 3 0 closed open open 33.04"
  })
}

test "a transformer that's closed during a group step doesn't join it" with scenarios {
  with_server(() => {
    set_mode("manual")
    disturb("load 40 10\ntrip t3")
    expect select_and_operate("group", "raise") == "ok"
    expect select_and_operate("t3", "close") == "ok"
    wait(4s)
    expect poll("{taps} {currents} bus.kv") == "1 1 0 24 24 -48 33.27"
  })
}

test "of three callers who each open a transformer at once, one is refused" with scenarios {
  with_server(() => {
    hold_load_steady()
    for i in 0..3 { expect outcome("caller-{i}", "select t{i + 1}") == "ok" }
    outcomes = simulate(only: [], () => {
      tasks.map_index(3, i => outcome("caller-{i}", "operate t{i + 1} open"))
    })

    expect outcomes.sorted() == ["last_in_service", "ok", "ok"]
    expect poll(transformer_breakers).words().map(state => state == "open")
      == outcomes.map(each => each == "ok")
  })
}

test "two callers can't close and step at once, if that's only safe one at a time" with scenarios {
  with_server(() => {
    set_mode("manual")
    expect select_and_operate("t3", "open") == "ok"
    raise_and_wait("group", times: 2)
    expect outcome("caller-0", "select t1") == "ok" and outcome("caller-1", "select t3") == "ok"
    requests = ["operate t1 raise", "operate t3 close"]
    outcomes = simulate(only: [], () => tasks.map_index(2, i => outcome("caller-{i}", requests[i])))
    expect outcomes.sorted() == ["circulating_limit", "ok"]
  })
}
