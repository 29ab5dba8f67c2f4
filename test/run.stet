// Checks the built server for what a simulation can't show: real sockets, real time and size.
import exec
import net
import settings
import tasks
import server/listener

fn next_line(edit connection: listener.Connection) -> Text {
  connection.read_line(256).utf8_lossy()
}

// The value in a reply's `name=value`.
fn text_field(header: Str, name: Str) -> Text? {
  word = try header.words().first_where(word => word.starts_with("{name}="))
  word.trim_prefix("{name}=")
}

fn field(header: Str, name: Str) -> Int? { text_field(header, name)?.to_int() }

data Reply { header: Text, lines: List<Text> }

fn read_reply(edit connection: listener.Connection) -> Reply {
  header = next_line(edit connection)
  var lines = List<Text>()
  if field(header, "lines") is some(count) {
    for _ in 0..count { lines.push(next_line(edit connection)) }
  }

  Reply { header, lines }
}

fn ask(socket: net.Conn, request: Str) -> Reply {
  var connection = listener.wrap_outgoing(socket.id(), 30s)
  connection.send("{request}\n")
  read_reply(edit connection)
}

fn check_the_controller_runs(socket: net.Conn) {
  if ask(socket, "load 80 30").header != "ok" { panic("the load was refused") }

  // At the default tick, the third capacitor would take 33 seconds.
  deadline = Clock.monotonic() + 20s
  while not ask(socket, "poll").lines.has("c3.breaker closed") {
    if Clock.monotonic() > deadline { panic("the controller didn't answer the load") }
    _ = tasks.sleep(10ms)
  }
}

// Overflows the log, and then collects all that's left of it.
fn check_a_full_log(socket: net.Conn) {
  var connection = listener.wrap_outgoing(socket.id(), 30s)
  for _ in 0..40 {
    connection.send("source 140\nsource 139\n".repeat(500))
    for _ in 0..1000 {
      if next_line(edit connection) != "ok" { panic("a source was refused") }
    }
  }

  var seen = 0, collected = 0
  loop {
    page = ask(socket, "reports {seen}")
    seen += field(page.header, "lost") else panic("the reports were refused")
    for line in page.lines {
      seen += 1
      if not line.starts_with("{seen} ") { panic("a report is out of sequence") }
    }

    collected += page.lines.size
    if field(page.header, "latest") == seen { break }
  }

  if not (100_000 <= collected < seen) { panic("the log didn't keep its last 100,000 reports") }
}

fn check_a_crowd(port: net.Port) {
  var sockets = List<net.Conn>()
  for _ in 0..300 { sockets.push(net.connect("127.0.0.1", port)) }

  selected = tasks.map(sockets, socket => ask(socket, "select controller").header.starts_with("ok"))
  operated = tasks.map(sockets, socket => ask(socket, "operate controller manual").header == "ok")
  if selected.count(has_won => has_won) != 1 { panic("there wasn't exactly one holder") }
  if operated != selected { panic("it wasn't just the holder who could operate") }
}

fn server_command(port: net.Port, tick: Duration) -> exec.Command {
  program = Env.get("PROGRAM") else panic("PROGRAM isn't set")
  exec.any_program(program, ["--listen", "127.0.0.1:{port}", "--tick", "{tick}"])
}

// The server that `socket` reaches already has the port.
fn check_failed_starts(port: net.Port, socket: net.Conn) {
  bad_tick = exec.run(server_command(port, tick: 0s), timeout: 30s)
  if bad_tick.code() != 2
      or not bad_tick.error.starts_with("error: --tick: has to be more than 0s") {
    panic("a tick of 0s wasn't refused")
  }

  second_server = exec.run(server_command(port, tick: 1s), timeout: 30s)
  if second_server.code() != 1 { panic("a port that's in use wasn't refused") }
  if not ask(socket, "poll").header.starts_with("ok") { panic("the first server didn't answer") }
}

fn with_server<E>(port: net.Port, check: fn(net.Conn) fails E) {
  command = server_command(port, tick: 2ms)
  :started(server) = exec.start(command, exec.Start { output: :pipe, error: :inherit })
    else panic("the server didn't start")
  if Exec.stream(server, :output)?.next() is none { panic("the server didn't start") }

  check(net.connect("127.0.0.1", port))

  if exec.stop(server, :term, 10s) is not :exited(0) { panic("the server didn't stop cleanly") }
}

fn check_quick_restarts(port: net.Port) {
  var runs = List<Text>()
  for _ in 0..5 {
    with_server(port, socket => {
      for run in runs {
        if not ask(socket, "reports 0 {run}").header.starts_with("error other_run") {
          panic("an earlier run's name was accepted")
        }
      }

      runs.push(text_field(ask(socket, "poll").header, "run") else panic("the poll named no run"))
    })
  }
}

fn main() {
  port = settings.port("PORT") else panic("PORT isn't set")
  with_server(port, socket => {
    check_the_controller_runs(socket)
    check_a_full_log(socket)
    check_a_crowd(port)
    check_failed_starts(port, socket)
  })

  check_quick_restarts(port)
}
