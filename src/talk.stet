// Handles one connection: it reads each line, carries out the request, and sends the reply.
import net
import shared_state
import tasks
import server/listener
import ./protocol { Request }
import ./reports
import ./selections { Caller }
import ./state { Shared, State }

const max_line_size = 256

pub const options: listener.Options = listener.Options {
  files_per_connection: 0,
  shutdown_timeout: 4s,
  limits: tasks.Limits { cpu: :per_slice(10s), memory: 1 << 20 },
}

// However a connection ends, its selections end with it.
unique type Session { caller: Caller } cleanup disconnect(caller)

fn disconnect(caller: Caller) {
  claim before State.disconnect(_, who) { who == caller }
  claim State.disconnect called

  shared_state.change(Shared, (state, _) => state.disconnect(caller))
}

pub fn handle_connection(edit connection: listener.Connection) {
  // Each request is made with the number that this connection was given.
  claim before answer(caller, request) {
    last State.connect returned caller and last protocol.parse returned request
  }

  // Hanging up releases this caller's selections, and nobody else's.
  claim if succeeds or fails {
    disconnect.calls.size == 1 and last State.connect returned caller and disconnect(caller) called
  }

  session = Session { caller: shared_state.change(Shared, (state, _) => state.connect()) }
  loop {
    connection.mark_idle()  // A shutdown doesn't wait for a connection that is between requests.
    line = connection.read_line(max_line_size)
    reply = answer(session.caller, protocol.parse(line)) catch refusal {
      connection.send(protocol.refusal_reply(refusal))

      // The client may be speaking some other protocol, whose later lines mustn't be obeyed.
      if refusal is :unknown_command { return }
      continue
    }

    connection.send(reply)
  }
}

fn answer(caller: Caller, request: Request) -> Text {
  // The rules are given this caller, what it asked for, and the time now.
  claim before State.select(_, who, device, now) {
    who == caller and request == :select(device) and last Clock.monotonic returned now
  }

  claim before State.cancel(_, who, device, now) {
    who == caller and request == :cancel(device) and last Clock.monotonic returned now
  }

  claim before State.operate(_, who, command, now) {
    who == caller and request == :operate(command) and last Clock.monotonic returned now
  }

  claim before State.disturb(_, who, disturbance) {
    who == caller and request == :disturb(disturbance)
  }

  claim before reports.Reports.after(_, seen) { request == :reports(seen) }

  // The caller hears `ok` just if the rules agreed.
  claim if request is :select(_) { succeeds == (last State.select returned _) }
  claim if request is :cancel(_) { succeeds == (last State.cancel returned _) }
  claim if request is :operate(_) { succeeds == (last State.operate returned none) }
  claim if request is :disturb(_) { State.disturb called }

  match request {
    :poll =>
      shared_state.read(Shared, state => protocol.poll_reply(state.station, state.reports.latest))
    :reports(after) =>
      shared_state.read(Shared, state => protocol.reports_reply(state.reports.after(after)))
    :select(device) => {
      shared_state.change(Shared, (state, _) => state.select(caller, device, Clock.monotonic()))
      protocol.select_reply(caller)
    }
    :cancel(device) => {
      shared_state.change(Shared, (state, _) => state.cancel(caller, device, Clock.monotonic()))
      "ok\n"
    }
    :operate(command) => {
      refusal = shared_state.change(Shared, (state, _) => {
        state.operate(caller, command, Clock.monotonic())
      })

      if refusal is some(reason) { fail reason }
      "ok\n"
    }
    :disturb(disturbance) => {
      shared_state.change(Shared, (state, _) => state.disturb(caller, disturbance))
      "ok\n"
    }
  }
}

// The listener calls this whenever a connection ends, unless handle_connection returned normally.
pub fn send_goodbye(socket: net.Conn, reason: listener.EndReason) {
  match reason {
    :full => _ = Net.write(socket, protocol.refusal_reply(:server_full))
    :too_long => _ = Net.write(socket, protocol.refusal_reply(:line_too_long))
    :idle => _ = Net.write(socket, protocol.refusal_reply(:idle))
    :draining | :stopped(_) | :closed | :aborted => {}
  }
}
