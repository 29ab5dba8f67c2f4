// Scenes in which an operator sets the band.
import tasks
import server/scenarios
import ./control_room {
  band_ends, capacitor_breakers, changes_after, disturb, expect_to_stay_at_rest, hold_load_steady,
  is_by_controller, outcome, poll, poll_on, raise_and_wait, reports_after, select,
  select_and_operate, send, set_band, set_mode, settle, taps, timeline, with_server,
}

test "a new band is reported, and the controller follows it down and back up" with scenarios {
  with_server(() => {
    hold_load_steady()
    start = poll_on("operator")
    expect start.points.size == 25

    caller = select("operator", "controller")
    expect outcome("operator", "operate controller band 31.5 32.5") == "ok"
    expect changes_after(start.latest)
      == ["caller-{caller} controller.low_kv 31.50", "caller-{caller} controller.high_kv 32.50"]
    settle()
    expect poll("{taps} bus.kv") == "-2 -2 -2 32.27"

    set_band("32.5 33.5")
    settle()
    expect poll("{capacitor_breakers} bus.kv") == "closed open open 32.87"
    expect changes_after(start.latest).has("controller c1.breaker closed")
  })
}

test "a wide band lets the bus sag, and moving one end gives one report" with scenarios {
  with_server(() => {
    hold_load_steady()
    set_band("31 35")
    disturb("load 60 20")
    settle()
    expect timeline(is_by_controller).is_empty()
    expect poll("bus.kv") == "31.41"

    seen = poll_on("operator").latest
    caller = select("operator", "controller")
    expect outcome("operator", "operate controller band 32.5 35") == "ok"
    expect changes_after(seen) == ["caller-{caller} controller.low_kv 32.50"]
    settle()
    expect poll("{capacitor_breakers} bus.kv") == "closed closed open 32.56"
  })
}

test "a band that's set in manual mode waits for automatic mode" with scenarios {
  with_server(() => {
    hold_load_steady()
    set_mode("manual")
    set_band("31 32")
    settle()
    expect poll("controller.mode bus.kv") == "manual 33.02"

    set_mode("automatic")
    settle()
    expect poll("{band_ends} {taps} bus.kv") == "31.00 32.00 -3 -3 -3 31.89"
  })
}

test "a badly written band leaves the selection in place" with scenarios {
  with_server(() => {
    hold_load_steady()
    expect outcome("a", "select controller") == "ok"
    for ends in ["29.99 33", "33 36.01", "34 32", "low 34"] {
      expect outcome("a", "operate controller band {ends}") == "bad_number"
    }

    for action in ["band", "band 32", "band 32 33 34"] {
      expect outcome("a", "operate controller {action}") == "bad_arguments"
    }

    expect outcome("a", "operate controller band 30 36") == "ok"
    expect outcome("a", "operate controller band 31 35") == "not_selected"
    expect poll(band_ends) == "30.00 36.00"
  })
}

test "asking for the present band is refused, and uses up the selection" with scenarios {
  with_server(() => {
    hold_load_steady()
    seen = poll_on("operator").latest
    expect select_and_operate("controller", "band 32.50 33.5") == "already_so"
    expect changes_after(seen).is_empty()
    expect outcome("operator", "operate controller band 31 35") == "not_selected"
  })
}

test "only the controller's holder can set the band" with scenarios {
  with_server(() => {
    hold_load_steady()
    expect outcome("operator", "select controller") == "ok"
    expect outcome("b", "select controller") == "selected_by_other"
    expect outcome("b", "operate controller band 31 32") == "not_selected"
    expect outcome("operator", "operate controller band 33.5 34.5") == "ok"
    settle()
    expect poll("{capacitor_breakers} bus.kv") == "closed open open 33.66"
  })
}

test "the controller follows a new band with just those in service" with scenarios {
  with_server(() => {
    hold_load_steady()
    disturb("trip t2")
    set_band("31 32")
    settle()
    expect poll("{taps} bus.kv") == "-3 0 -3 31.65"
  })
}

test "callers who set bands at once never get their ends mixed" with scenarios {
  with_server(() => {
    hold_load_steady()
    bands: List<Text> = ["30.00 31.00", "32.00 33.00", "34.00 35.00"]
    seen = poll_on("operator").latest
    replies = simulate(only: [], () => {
      tasks.map_index(
        3,
        i => send("caller-{i}", "select controller\noperate controller band {bands[i]}"),
      )
    })

    // An operate frees the controller, so several may win it in turn.
    var accepted = List<Text>()
    for at, reply in replies {
      expect reply.starts_with("ok ") == reply.ends_with("\nok\n")
      if reply.starts_with("ok ") { accepted.push(bands[at]) }
    }

    values = reports_after(seen).map(report => report.value)
    reported = values.chunks(2).map(ends => ends.join(" "))
    expect reported.sorted() == accepted and reported.last() == poll(band_ends)
  })
}

// NOTES.md has this and the next as known limits.
test "the controller rests outside a band that lies between two taps" with scenarios {
  with_server(() => {
    hold_load_steady()
    set_band("33.30 33.35")
    settle()
    expect timeline(is_by_controller).is_empty()
    expect poll("bus.kv") == "33.02"

    set_band("33.30 33.40")
    settle()
    expect poll("{taps} bus.kv") == "1 1 1 33.40"
  })
}

test "taps are matched at a narrow band's expense, but never by stepping away from it"
    with scenarios {
  (ends, rest) = each(("33.10 33.20", "0 0 0 0 33.02"), ("33.18 33.22", "0 1 0 48 33.15"))
  with_server(() => {
    hold_load_steady()
    set_mode("manual")
    raise_and_wait("t2")
    set_mode("automatic")
    set_band(ends)
    settle()
    expect poll("{taps} t2.circulating_amps bus.kv") == rest

    expect_to_stay_at_rest()
  })
}
