// Scenes in which callers follow the reports, even across a restart.
import tasks
import server/scenarios { close, wait }
import ./control_room {
  Poll, disturb, outcome, poll, poll_on, read_reports, select, select_and_operate, send, set_mode,
  whole_poll, with_server, with_tick,
}

// ## Reports

test "every caller can collect the same numbered reports" with scenarios {
  with_server(() => {
    run = whole_poll().run
    expect send("operator", "reports 0") == "ok lines=0 lost=0 latest=0 run={run}\n"
    set_mode("manual")
    caller = select("operator", "t1")
    expect outcome("operator", "operate t1 raise") == "ok"
    for reader in ["a", "b", "a"] {
      expect send(reader, "reports 0").lines() == [
        "ok lines=2 lost=0 latest=2 run={run}",
        "1 0 caller-{caller} controller.mode manual",
        "2 0 caller-{caller} t1.drive raising",
      ]
    }

    expect outcome("a", "reports 3") == "no_such_report"
    expect send("a", "poll").lines()[0].ends_with(" time=1 latest=2 run={run}")

    wait(4s)
    expect send("a", "reports 2").lines().filter(line => line.contains("t1.tap"))
      == ["5 2 plant t1.tap 0.5", "11 4 plant t1.tap 1"]
  })
}

// Applies a reply's reports, which have to be the next in order.
fn Poll.follow(edit self, reply: Str) {
  for report in read_reports(reply) {
    @latest += 1
    expect report.number == @latest
    @points[report.point] = report.value
  }
}

fn Poll.expect_to_match(self, fresh: Poll) {
  expect (@latest, @points) == (fresh.latest, fresh.points)
}

test "a poll that's taken while others make changes leads on to every later one" with scenarios {
  with_server(() => {
    set_mode("manual")
    requests = [
      "select t1\noperate t1 raise\noperate t1 raise",
      "select c1\noperate c1 close\nsource 110",
      "stick t1\nload 70 25",
    ]
    polls = simulate(only: [], () => {
      tasks.map_index(3, i => {
        expect send("caller-{i}", requests[i]).starts_with("ok")
        poll_on("caller-{i}")
      })
    })

    wait(5s)
    last = poll_on("a")
    expect poll("t1.tap t1.drive c1.breaker incoming.state") == "0.5 stuck closed collapsing"
    for earlier in polls {
      var followed = copy earlier
      followed.follow(send("a", "reports {earlier.latest}"))
      followed.expect_to_match(last)
    }
  })
}

// ## Restarts

// No simulated second passes, so only callers change the station.
fn with_stopped_clock(scene: fn()) { with_tick(1h, scene) }

// Ends the server and the named connections to it, and starts it again at once.
fn restart(connections: [Str]) {
  scenarios.kill()
  for connection in connections { close(connection) }
  scenarios.start([])
}

// Follows the reports up to number 3 on connection "a", and returns the run's name.
fn follow_three_reports() -> Text {
  expect outcome("a", "source 130") == "ok"
  run = whole_poll().run
  expect send("a", "poll").lines()[0] == "ok lines=25 time=0 latest=3 run={run}"
  expect send("a", "reports 3") == "ok lines=0 lost=0 latest=3 run={run}\n"
  run
}

test "each start has a new name of up to 32 lowercase letters and digits" with scenarios {
  with_server(() => {
    var names = Set<Text>()
    for _ in 0..10 {
      name = whole_poll().run
      expect 1 <= name.size <= 32 and name.bytes.all(byte => byte is 'a'..='z' | '0'..='9')
      expect names.add(name)
      restart([])
    }
  })
}

test "a bare report number is refused until that connection has been told the run" with scenarios {
  with_stopped_clock(() => {
    run = follow_three_reports()
    expect outcome("b", "select c1") == "ok"
    expect outcome("b", "reports 1") == "run_needed" and outcome("b", "reports 99") == "run_needed"
    expect outcome("b", "reports 4 {run}") == "no_such_report"
    expect outcome("b", "reports 1") == "run_needed"

    reply = send("b", "reports 1 {run.upper_ascii()}")
    expect reply.lines()[0] == "ok lines=2 lost=0 latest=3 run={run}"
    expect reply.lines()[1..].map(line => line.cut(' ').0) == ["2", "3"]
    expect send("b", "reports 1") == reply
    expect outcome("b", "cancel c1") == "ok"
  })
}

test "a request for reports is read before its run is checked" with scenarios {
  with_stopped_clock(() => {
    run = whole_poll().run
    expect outcome("a", "select c1") == "ok"
    expect outcome("a", "reports x y") == "bad_number"
    expect outcome("a", "reports 1 a b") == "bad_arguments"
    names: List<Text> = ["?", run.first_bytes(run.size - 1), "{run}0"]
    for name in names { expect outcome("a", "reports 0 {name}") == "other_run" }
    for request in ["reports 1", "reports 1 ?"] { expect send("a", request).contains(" poll ") }
    expect outcome("a", "cancel c1") == "ok"
  })
}

test "a report number from before a restart is refused" with scenarios {
  with_stopped_clock(() => {
    old_run = follow_three_reports()
    restart(["a"])
    set_mode("manual")
    expect select_and_operate("c1", "close") == "ok"
    for after in [0, 3, 99] {
      expect outcome("a", "reports {after} {old_run}") == "other_run"
    }

    expect outcome("a", "reports 3") == "run_needed"

    run = whole_poll().run
    reply = send("a", "reports 0")
    expect run != old_run and reply.lines()[0] == "ok lines=4 lost=0 latest=4 run={run}"
    expect reply.lines()[1].ends_with(" controller.mode manual")
  })
}

// A control room's display follows the reports, and polls only when it's refused.
fn refresh(edit display: Poll, names_run: Bool) {
  var request = "reports {display.latest}"
  if names_run { request += " {display.run}" }
  reply = send("display", request)
  if reply.starts_with("ok") { display.follow(reply) } else { display = poll_on("display") }
}

type Outage = nothing | reconnect | restart
type Change = source(u8) | load(u8)
type Changes = List<Change> where it.size <= 4

// What happens between one refresh and the next.
data Gap { outage: Outage, changes: Changes, names_run: Bool }
type Gaps = List<Gap> where it.size <= 6

test "a display is never silently out of date, whatever it missed" (gaps: Gaps) with scenarios {
  with_stopped_clock(() => {
    disturb("source 130")
    var display = poll_on("display")
    for gap in gaps {
      match gap.outage {
        :nothing => {}
        :reconnect => close("display")
        :restart => restart(["display", "operator"])
      }

      for change in gap.changes {
        match change {
          :source(kv) => _ = send("operator", "source {kv}")
          :load(mw) => _ = send("operator", "load {mw} 0")
        }
      }

      refresh(edit display, gap.names_run)
      display.expect_to_match(poll_on("operator"))
    }
  })
}
