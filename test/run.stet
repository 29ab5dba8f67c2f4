// Checks the built server for what a simulation can't show: real sockets, real time and size.
import exec
import net
import settings
import server/listener

fn next_line(edit connection: listener.Connection) -> Text {
  connection.read_line(256).utf8_lossy()
}

// The number in a reply's `name=number`.
fn field(header: Str, name: Str) -> Int? {
  word = try header.words().first_where(word => word.starts_with("{name}="))
  word.trim_prefix("{name}=").to_int()
}

data Reply { header: Text, lines: List<Text> }

fn read_reply(edit connection: listener.Connection) -> Reply {
  header = next_line(edit connection)
  var lines = List<Text>()
  if field(header, "lines") is some(count) {
    for _ in 0..count { lines.push(next_line(edit connection)) }
  }

  Reply { header, lines }
}

fn ask(socket: net.Conn, request: Str) -> Reply {
  var connection = listener.wrap_outgoing(socket.id(), 30s)
  connection.send("{request}\n")
  read_reply(edit connection)
}

fn main() {
  program = Env.get("PROGRAM") else panic("PROGRAM isn't set")
  port = settings.port("PORT") else panic("PORT isn't set")
  command = exec.any_program(program, ["--listen", "127.0.0.1:{port}"])
  :started(server) = exec.start(command, exec.Start { output: :pipe, error: :inherit })
    else panic("the server didn't start")
  if Exec.stream(server, :output)?.next() is none { panic("the server didn't start") }

  socket = net.connect("127.0.0.1", port)
  if not ask(socket, "poll").lines.has("source.kv 139.00") { panic("the poll is wrong") }

  if exec.stop(server, :term, 10s) is not :exited(0) { panic("the server didn't stop cleanly") }
}
