// Scenes that time the controller's wait.
import server/scenarios { wait }
import ./control_room {
  disturb, hold_load_steady, is_by_controller, reports_after, set_band, settle, timeline,
  wait_until, with_server,
}

test "a step starts ten seconds after the daily load takes the bus out of its band" with scenarios {
  with_server(() => {
    wait(90s)
    expect timeline(report => report.point == "bus.kv" and report.value == "33.51")
      == ["72 bus.kv 33.51"]
    expect timeline(is_by_controller)
      == ["82 t1.drive lowering", "82 t2.drive lowering", "82 t3.drive lowering"]
  })
}

test "the wait for another step begins when the last one ends" with scenarios {
  with_server(() => {
    hold_load_steady()
    disturb("source 150")
    wait(45s)
    expect timeline(report => report.point == "t1.drive") == [
      "11 t1.drive lowering",
      "15 t1.drive idle",
      "25 t1.drive lowering",
      "29 t1.drive idle",
      "39 t1.drive lowering",
      "43 t1.drive idle",
    ]
  })
}

test "two capacitors in a row are eleven seconds apart" with scenarios {
  with_server(() => {
    disturb("load 60 20")
    settle()
    expect timeline(report => report.point.ends_with(".breaker"))
      == ["11 c1.breaker closed", "22 c2.breaker closed"]
  })
}

test "a band that's set and set back restarts the wait only if a turn came between" with scenarios {
  (set_back_at, step_at) = each((5, 11), (6, 17))
  with_server(() => {
    disturb("load 40 10\nsource 150")
    wait_until(5)
    set_band("30 36")
    wait_until(set_back_at)
    set_band("32.5 33.5")
    wait_until(20)
    expect timeline(is_by_controller).first() == "{step_at} t1.drive lowering"
  })
}

// Sends the two requests in turn, one every five seconds.
fn alternate(first: Str, second: Str, seconds: Size) {
  for turn in 0..seconds / 5 {
    due = Clock.monotonic() + 5s
    disturb(if turn % 2 == 0 { first } else { second })
    wait(due - Clock.monotonic())
  }
}

fn bus_readings() -> List<F64> {
  reports = reports_after(0).filter(report => report.point == "bus.kv")
  reports.map(report => report.value.to_float() else panic("that isn't a voltage"))
}

test "a load that calls for a tap and a capacitor in turn doesn't stall the controller"
    with scenarios {
  with_server(() => {
    disturb("source 129")
    alternate("load 40 0", "load 40 1", seconds: 40)
    (moves, seen) = (timeline(is_by_controller), bus_readings().size)
    expect moves.count(line => line.contains("t1.drive") or line.contains(".breaker")) == 2

    alternate("load 40 0", "load 40 1", seconds: 560)
    expect timeline(is_by_controller) == moves
    expect bus_readings()[seen - 1..].min() == 32.48
  })
}

test "a bus that's under and over its band in turn gets no move" with scenarios {
  with_server(() => {
    hold_load_steady()
    alternate("source 136.5", "source 141.5", seconds: 600)
    readings = bus_readings()
    expect readings.size == 120
      and readings.chunks(2).all(pair => pair[0] < 32.5 and pair[1] > 33.5)
    expect timeline(is_by_controller).is_empty()
  })
}
