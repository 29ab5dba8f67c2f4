// The state that all connections share. A change runs on a draft, so if it fails or panics, the
// state stays as it was and the other connections carry on.
import shared_state { SharedState }
import ./device { Device }
import ./selections { Caller, Selections }
import ./station { Disturbance, Station }

pub shared port Shared = SharedState<State>

pub type State {
  pub readonly station: Station = Station(),
  selections: Selections = Selections(),
  callers_so_far: Int = 0,
}

pub fn new() -> SharedState<State> { shared_state.new(State {}) }

pub fn State.connect(edit self) -> Caller {
  @callers_so_far += 1
  Caller(@callers_so_far)
}

pub fn State.disconnect(edit self, caller: Caller) { @selections.release_all(caller) }

pub fn State.select(edit self, caller: Caller, device: Device, now: MonotonicTime) {
  @selections.select(caller, device, now)
}

pub fn State.cancel(edit self, caller: Caller, device: Device, now: MonotonicTime) {
  @selections.use_up(caller, device, now)
}

pub fn State.disturb(edit self, disturbance: Disturbance) { @station.disturb(disturbance) }
