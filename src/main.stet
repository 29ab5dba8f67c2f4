// tap-changers --listen HOST:PORT [--tick DURATION]
//
// Simulates three parallel transformers for a control room to poll and command. README.md describes
// the protocol.
must only panic explicitly

import cli
import net
import shared_state
import tasks
import server/listener
import ./reports { Reports }
import ./run { Run }
import ./state { Shared, State }
import ./talk

// Nothing else acts in a caller's name, or makes time pass.
claim never uses State.select except [talk.answer]
claim never uses State.cancel except [talk.answer]
claim never uses State.operate except [talk.answer]
claim never uses State.disturb except [talk.answer]
claim never uses State.disconnect except [talk.disconnect]
claim never uses talk.answer except [talk.handle_connection]
claim never uses State.tick except [run_station]

// There's no way to the reports that skips the check of the run.
claim never uses Reports.after except [talk.answer]

type Tick = Duration where it > 0s, "has to be more than 0s"

data Options is cli.Cli {
  listen: net.Address,  // where callers connect
  tick: Tick = 1s,      // the real time that one simulated second takes
}

// Each second has a deadline, so that a sleep that ends late doesn't delay all the later ones.
fn run_station(tick: Tick) {
  var due = Clock.monotonic() + tick
  while tasks.sleep(max(due - Clock.monotonic(), 0s)) is :woke {
    shared_state.change(Shared, (state, _) => state.tick())
    due += tick
  }
}

// The exit code is 2 for a bad option, and 1 for any other failure.
fn main() {
  Options { listen: address, tick } = cli.read<Options>("tap-changers")
  run = Run()
  with Shared = state.new() {
    has_listened = listener.serve(
      address.host,
      address.port,
      talk.options,
      port => Console.line("listening on {address.line_with_port(port)}"),
      connection => talk.handle_connection(edit connection, run),
      talk.send_goodbye,
      background: () => run_station(tick),
    )
    if not has_listened { tasks.quit(1) }
  }
}
