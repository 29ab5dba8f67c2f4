// What the scenes share. A scene runs the real main on a simulated network and clock, so a wait
// takes no time and a race can be repeated.
import server/scenarios { close, wait, write_bytes }
import /src/main

pub fn with_server(scene: fn()) {
  scenarios.run(main.main, settings: ["--listen", "127.0.0.1:8090"], scene)
}

pub fn with_tick(tick: Duration, scene: fn()) {
  scenarios.run(main.main, settings: ["--listen", "127.0.0.1:8090", "--tick", "{tick}"], scene)
}

// ## Requests

// Sends lines on the named connection, which stays open, and returns the replies. It takes 100 ms.
pub fn send(connection: Str, lines: Str) -> Text {
  write_bytes(connection, "{lines}\n", 1s).bytes().utf8_lossy()
}

// Asks on a connection of its own, so that no other is told the run.
fn ask_once(request: Str) -> Text {
  reply = send("onlooker", request)
  close("onlooker")
  reply
}

// Sends one request, and returns "ok" or the code of its error.
pub fn outcome(connection: Str, request: Str) -> Text {
  reply = send(connection, request)
  match reply.words().list() {
    ["ok", ..] => "ok"
    ["error", code, ..] => code
    else => panic("that isn't a reply")
  }
}

// The value of a `name=value` field in a reply's first line.
fn field(reply: Str, name: Str) -> Text {
  word = reply.cut('\n').0.words().first_where(word => word.starts_with("{name}="))
    else panic("the reply lacks that field")
  word.trim_prefix("{name}=")
}

fn read_int(word: Str) -> Int { word.to_int() else panic("that isn't a number") }

// ## Polls

pub const taps = "t1.tap t2.tap t3.tap"
pub const currents = "t1.circulating_amps t2.circulating_amps t3.circulating_amps"
pub const transformer_breakers = "t1.breaker t2.breaker t3.breaker"
pub const capacitor_breakers = "c1.breaker c2.breaker c3.breaker"
pub const band_ends = "controller.low_kv controller.high_kv"

pub data Poll { time: Int, latest: Int, run: Text, points: Map<Text, Text> }

fn read_poll(reply: Str) -> Poll {
  var points = Map<Text, Text>()
  for line in reply.lines()[1..] {
    [name, value] = line.words().list() else panic("that isn't a point")
    points[name] = value
  }

  Poll {
    time: read_int(field(reply, "time")),
    latest: read_int(field(reply, "latest")),
    run: field(reply, "run"),
    points,
  }
}

pub fn poll_on(connection: Str) -> Poll { read_poll(send(connection, "poll")) }

pub fn whole_poll() -> Poll { read_poll(ask_once("poll")) }

// Polls once, and returns the values of the points whose names are given, with spaces between.
pub fn poll(names: Str) -> Text {
  points = whole_poll().points
  names.words().map(name => "{points.get(name) else panic("no such point")}").join(" ")
}

// Keeps polling until the station has reached that simulated second.
pub fn wait_until(second: Int) {
  while whole_poll().time < second {}
}

// ## Reports

pub data Report { number: Int, second: Int, cause: Text, point: Text, value: Text }

pub fn read_reports(reply: Str) -> List<Report> {
  reply.lines()[1..].map(line => {
    [number, second, cause, point, value] = line.words().list() else panic("that isn't a report")
    Report { number: read_int(number), second: read_int(second), cause, point, value }
  })
}

// Every report after number `seen`. They have to fit on one page.
pub fn reports_after(seen: Int) -> List<Report> {
  reply = ask_once("reports {seen} {whole_poll().run}")
  expect seen + read_int(field(reply, "lines")) == read_int(field(reply, "latest"))
  read_reports(reply)
}

// The cause, point and value of each report after number `seen`.
pub fn changes_after(seen: Int) -> List<Text> {
  reports_after(seen).map(report => "{report.cause} {report.point} {report.value}")
}

// The second, point and value of each report so far that's wanted.
pub fn timeline(is_wanted: fn(Report) -> Bool) -> List<Text> {
  reports_after(0).filter(is_wanted).map(report => "{report.second} {report.point} {report.value}")
}

pub fn is_by_controller(report: Report) -> Bool { report.cause == "controller" }

// ## The operator

// Returns the caller's number. The first isn't 1, since a scene connects to see if the server is
// up.
pub fn select(connection: Str, device: Str) -> Int {
  reply = send(connection, "select {device}")
  reply.trim_prefix("ok expires_ms=10000 caller=").trim_suffix("\n").to_int()
    else panic("the select was refused")
}

pub fn select_and_operate(device: Str, action: Str) -> Text {
  _ = select("operator", device)
  outcome("operator", "operate {device} {action}")
}

pub fn set_mode(mode: Str) { expect select_and_operate("controller", mode) == "ok" }

pub fn set_band(ends: Str) {
  expect select_and_operate("controller", "band {ends}") == "ok"
}

pub fn raise_and_wait(device: Str, times: Size = 1) {
  for _ in 0..times {
    expect select_and_operate(device, "raise") == "ok"
    wait(4s)
  }
}

// Sends requests that need no selection, one to a line, and expects each to be accepted.
pub fn disturb(requests: Str) {
  expect send("operator", requests) == "ok\n".repeat(requests.lines().size)
}

// Holds the load where the day begins, which leaves the bus in its band at 33.02.
pub fn hold_load_steady() { disturb("load 40 10") }

// Gives the controller time to come to rest. The operator, who has to be connected, hangs up first,
// or it would be cut off for its silence.
pub fn settle(time: Duration = 5m) {
  close("operator")
  wait(time)
}

// No point changes for five minutes.
pub fn expect_to_stay_at_rest() {
  seen = poll_on("operator").latest
  settle()
  expect changes_after(seen).is_empty()
}
