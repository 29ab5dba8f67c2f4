// Handles one connection: it reads each line, carries out the request, and sends the reply.
import net
import shared_state
import tasks
import server/listener
import ./protocol { Request }
import ./refusal { Refusal }
import ./reports
import ./run { Run }
import ./selections { Caller }
import ./state { Shared, State }

const max_line_size = 256

pub const options: listener.Options = listener.Options {
  files_per_connection: 0,
  shutdown_timeout: 4s,
  limits: tasks.Limits { cpu: :per_slice(10s), memory: 1 << 20 },
}

// However a connection ends, its selections end with it.
unique type Session { caller: Caller, was_told_run: Bool = false } cleanup disconnect(caller)

fn disconnect(caller: Caller) {
  claim before State.disconnect(_, who) { who == caller }
  claim State.disconnect called

  shared_state.change(Shared, (state, _) => state.disconnect(caller))
}

pub fn handle_connection(edit connection: listener.Connection, run: Run) {
  // Each request is made with the number that this connection was given.
  claim before answer(asker, request, given_run) {
    last State.connect returned caller
      and asker.caller == caller
      and last protocol.parse returned request
      and given_run == run
  }

  // It has been told the run just if one of its own polls or requests for reports has succeeded.
  claim before answer(asker, _, _) {
    asker.was_told_run == any answer(_, earlier, _) returned _ { earlier is :poll | :reports(_, _) }
  }

  // Hanging up releases this caller's selections, and nobody else's.
  claim if succeeds or fails {
    disconnect.calls.size == 1 and last State.connect returned caller and disconnect(caller) called
  }

  var session = Session { caller: shared_state.change(Shared, (state, _) => state.connect()) }
  loop {
    connection.mark_idle()  // A shutdown doesn't wait for a connection that is between requests.
    line = connection.read_line(max_line_size)
    reply = answer(edit session, protocol.parse(line), run) catch refusal {
      connection.send(protocol.refusal_reply(refusal))

      // The client may be speaking some other protocol, whose later lines mustn't be obeyed.
      if refusal is :unknown_command { return }
      continue
    }

    connection.send(reply)
  }
}

fn answer(edit session: Session, request: Request, run: Run) -> Text {
  // The rules are given this caller, what it asked for, and the time now.
  claim before State.select(_, who, device, now) {
    who == old session.caller and request == :select(device) and last Clock.monotonic returned now
  }

  claim before State.cancel(_, who, device, now) {
    who == old session.caller and request == :cancel(device) and last Clock.monotonic returned now
  }

  claim before State.operate(_, who, command, now) {
    who == old session.caller and request == :operate(command) and last Clock.monotonic returned now
  }

  claim before State.disturb(_, who, disturbance) {
    who == old session.caller and request == :disturb(disturbance)
  }

  claim before reports.Reports.after(_, seen) { request is :reports(after, _) and after == seen }

  // **Rule 5.** Reports are given just for a number that's known to be this run's.
  claim if request is :reports(after, run_name) {
    is_of_this_run = if run_name is some(name) {
      name == run.name
    } else {
      after == 0 or old session.was_told_run
    }

    (reports.Reports.after called) == is_of_this_run
  }

  // The caller hears `ok` just if the rules agreed.
  claim if request is :reports(_, _) { succeeds == (last reports.Reports.after returned _) }
  claim if request is :select(_) { succeeds == (last State.select returned _) }
  claim if request is :cancel(_) { succeeds == (last State.cancel returned _) }
  claim if request is :operate(_) { succeeds == (last State.operate returned none) }
  claim if request is :disturb(_) { State.disturb called }

  caller = session.caller
  match request {
    :poll => {
      session.was_told_run = true
      shared_state.read(Shared, state => {
        protocol.poll_reply(state.station, state.reports.latest, run)
      })
    }
    :reports(after, run_name) => {
      if run_name is some(name) and name != run.name { fail Refusal.other_run }
      if run_name is none and after > 0 and not session.was_told_run { fail Refusal.run_needed }

      page = shared_state.read(Shared, state => state.reports.after(after))
      session.was_told_run = true
      protocol.reports_reply(page, run)
    }
    :select(device) => {
      shared_state.change(Shared, (state, _) => state.select(caller, device, Clock.monotonic()))
      protocol.select_reply(caller)
    }
    :cancel(device) => {
      shared_state.change(Shared, (state, _) => state.cancel(caller, device, Clock.monotonic()))
      "ok\n"
    }
    :operate(command) => {
      refusal = shared_state.change(Shared, (state, _) => {
        state.operate(caller, command, Clock.monotonic())
      })

      if refusal is some(reason) { fail reason }
      "ok\n"
    }
    :disturb(disturbance) => {
      shared_state.change(Shared, (state, _) => state.disturb(caller, disturbance))
      "ok\n"
    }
  }
}

// The listener calls this whenever a connection ends, unless handle_connection returned normally.
pub fn send_goodbye(socket: net.Conn, reason: listener.EndReason) {
  match reason {
    :full => _ = Net.write(socket, protocol.refusal_reply(:server_full))
    :too_long => _ = Net.write(socket, protocol.refusal_reply(:line_too_long))
    :idle => _ = Net.write(socket, protocol.refusal_reply(:idle))
    :draining | :stopped(_) | :closed | :aborted => {}
  }
}
