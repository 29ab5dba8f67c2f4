// Scenes in which the controller answers a change of load or source, or a collapse.
import server/scenarios { wait }
import ./control_room {
  capacitor_breakers, changes_after, disturb, outcome, poll, poll_on, raise_and_wait, reports_after,
  select_and_operate, set_band, set_mode, settle, taps, timeline, wait_until, with_server,
}

// ## Voltage control

test "a dip in the source shows as a collapse until thirty seconds after it" with scenarios {
  with_server(() => {
    disturb("source 110")
    wait(1s)
    disturb("source 139")
    wait(29s)
    expect poll("incoming.state") == "collapsing"
    wait(1s)
    expect poll("incoming.state") == "healthy"
  })
}

test "a fall as soon as the server has started is a collapse, and holds off raising"
    with scenarios {
  with_server(() => {
    disturb("source 128")
    wait(35s)
    expect poll("incoming.state t1.tap t1.drive") == "collapsing 0 idle"
  })
}

test "taps and capacitors obey either the controller or the operators" with scenarios {
  with_server(() => {
    expect select_and_operate("t1", "raise") == "automatic_mode"
    expect select_and_operate("c1", "close") == "automatic_mode"
    expect outcome("a", "operate controller manual") == "not_selected"
    set_mode("manual")
    disturb("load 70 25")
    wait(30s)
    expect poll("t1.tap c1.breaker") == "0 open"

    set_mode("automatic")
    wait(11s)
    expect changes_after(0).has("controller c1.breaker closed")
  })
}

test "automatic raising stops for a collapse, and resumes after it" with scenarios {
  with_server(() => {
    disturb("load 70 25\nsource 115")
    settle(2m)
    expect poll("incoming.state t1.tap c3.breaker") == "collapsing 0 closed"
    disturb("source 135")
    settle(2m)
    expect poll("incoming.state {taps}") == "healthy 4 4 4"
  })
}

test "in a collapse, a freed mechanism finishes its raise, and no other begins" with scenarios {
  with_server(() => {
    disturb("load 40 0\nsource 129\nstick t2")
    wait_until(20)
    expect poll(taps) == "1 0.5 1"
    disturb("source 110")
    wait_until(25)
    disturb("free t2")
    expect poll("incoming.state") == "collapsing"

    settle(95s)
    expect timeline(report => report.point == "t2.tap").last() == "27 t2.tap 1"
    expect poll("{taps} {capacitor_breakers} bus.kv") == "1 1 1 closed closed closed 29.22"
  })
}

test "a heavy load with few Mvar gets the capacitors before the taps" with scenarios {
  with_server(() => {
    set_mode("manual")
    disturb("source 132\nload 111 3")
    wait(45s)  // The sudden fall counts as a collapse, which would leave the controller no choice.
    set_mode("automatic")
    settle()
    expect poll("incoming.state {capacitor_breakers}") == "healthy closed closed closed"
  })
}

test "a spare capacitor ends a collapse while the bus is in its band" with scenarios {
  with_server(() => {
    for request in ["load 43 0", "source 133", "source 127"] {
      disturb(request)
      settle()
    }

    seen = poll_on("a").latest
    disturb("source 121")
    settle()
    expect poll("t1.tap {capacitor_breakers}") == "8 closed open open"
    expect poll("incoming.kv bus.kv incoming.state") == "120.88 33.38 healthy"

    changes = changes_after(seen)
    collapse = changes.find("plant incoming.state collapsing") else panic("there was no collapse")
    expect changes[collapse..].has("controller c1.breaker closed")
  })
}

test "a spare capacitor stays open until the band has room for it" with scenarios {
  with_server(() => {
    set_mode("manual")
    raise_and_wait("group", times: 8)
    for name in ["c1", "c2"] { expect select_and_operate(name, "close") == "ok" }
    disturb("source 118\nload 29 6")
    set_mode("automatic")
    settle()
    expect poll("c3.breaker bus.kv incoming.state incoming.kv") == "open 32.76 collapsing 118.69"

    disturb("load 37 5")
    settle()
    expect poll("c3.breaker bus.kv incoming.state incoming.kv") == "closed 33.49 healthy 120.65"
  })
}

test "on an overloaded line, the controller stops raising where the bus peaks" with scenarios {
  with_server(() => {
    disturb("source 200\nload 319 7")
    settle()
    expect poll(capacitor_breakers) == "closed closed closed"
    expect poll(taps) == "4 4 4"
    expect poll("bus.kv incoming.kv incoming.state") == "31.26 124.10 healthy"

    set_mode("manual")
    raise_and_wait("group")
    expect poll("t1.tap bus.kv") == "5 31.25"
  })
}

test "an operator can raise taps in a collapse" with scenarios {
  with_server(() => {
    set_mode("manual")
    disturb("source 100")
    wait(1s)
    expect select_and_operate("group", "raise") == "ok"
    expect poll("incoming.state t1.drive") == "collapsing raising"
  })
}

// ## Capacitors that the line needs

fn on_a_weak_line(scene: fn()) {
  with_server(() => {
    disturb("source 116\nload 20 0")
    settle()
    expect poll("incoming.kv incoming.state") == "121.80 healthy"
    scene()
  })
}

test "a lower band is reached by the taps, where a capacitor would collapse the line"
    with scenarios {
  on_a_weak_line(() => {
    seen = poll_on("operator").latest
    set_band("31 32")
    settle()
    expect poll("{capacitor_breakers} {taps}") == "open closed closed 4 4 4"
    expect poll("bus.kv incoming.kv") == "31.69 119.55"
    expect not reports_after(seen).any(report => report.point == "incoming.state")
  })
}

test "with the taps stuck, the controller rests over its band and keeps the line healthy"
    with scenarios {
  on_a_weak_line(() => {
    disturb("stick t2")
    set_band("30 31")
    settle()
    expect poll("{capacitor_breakers} {taps}") == "open closed closed 4 4.5 4"
    expect poll("bus.kv incoming.kv incoming.state") == "31.76 119.56 healthy"
  })
}

test "matching the taps doesn't cost the line the capacitor that ended its collapse"
    with scenarios {
  with_server(() => {
    set_mode("manual")
    raise_and_wait("group", times: 7)
    for name in ["t1", "t2"] { raise_and_wait(name) }
    for name in ["c1", "c2"] { expect select_and_operate(name, "close") == "ok" }
    disturb("source 115\nload 30 0")
    set_mode("automatic")
    settle()
    expect poll("{capacitor_breakers} {taps}") == "closed closed closed 7 7 7"
    expect poll("bus.kv incoming.kv incoming.state") == "33.20 120.34 healthy"
  })
}

// NOTES.md has this as a known limit.
test "lowering the taps can take a line that's barely healthy under 118.80" with scenarios {
  with_server(() => {
    disturb("source 115.25\nload 20 0")
    settle()
    set_band("30 31")
    settle()
    expect changes_after(0).has("controller incoming.kv 118.86")
    expect poll("{capacitor_breakers} {taps}") == "open closed closed 2 2 2"
    expect poll("bus.kv incoming.kv incoming.state") == "30.70 118.62 collapsing"
  })
}

test "an operator can open a capacitor that the line needs" with scenarios {
  on_a_weak_line(() => {
    set_mode("manual")
    for name in ["c1", "c2"] { expect select_and_operate(name, "open") == "ok" }
    expect poll("incoming.kv") == "117.56"
  })
}
