// The state that all connections share. A change runs on a draft, so if it fails or panics, the
// state stays as it was and the other connections carry on.
import shared_state { SharedState, Visitor }
import ./collapse
import ./device { Command, Device }
import ./group { Unit }
import ./points
import ./refusal { Refusal }
import ./reports { Cause, Reports }
import ./rules { has_same_orders, has_same_positions, moved_in_a_tick, tap_ordered, was_obeyed }
import ./selections { Caller, Selections }
import ./station { Disturbance, Station }

pub shared port Shared = SharedState<State>

pub type State {
  pub readonly station: Station = Station(),
  pub readonly reports: Reports = Reports(),
  selections: Selections = Selections(),
  callers_so_far: Int = 0,
  callers: ProofOnly<List<Caller>> = proof_only([]),  // Every number that has been given out.
}
  // There's no way around select-before-operate, and no other way to gain a selection.
  claim every pub method except [operate, tick] { has_same_orders(old @station, @station) }
  claim every pub method except [select] {
    every who: Caller, what: Device, time: MonotonicTime {
      if @selections.holds(who, what, time) { (old @selections).holds(who, what, time) }
    }
  }

  // Nothing else can end a selection, and each of these four claims which it ends.
  claim every pub method except [select, cancel, operate, disconnect] {
    @selections == old @selections
  }

  // Only time moves a mechanism or ends a collapse, and only a disturbance changes a jam.
  claim every pub method except [tick] { has_same_positions(old @station, @station) }
  claim every pub method except [tick] { identical(@station.watch, old @station.watch) }
  claim every pub method except [disturb] { rules.has_conditions(none, old @station, @station) }

  // **Rule 8.** Nothing else works a transformer's breaker, and these two claim when they do.
  claim every pub method except [operate, disturb] {
    rules.has_same_service(old @station, @station)
  }

  // **Rule 10.** Nothing else changes the band, and `operate` claims when it does.
  claim every pub method except [operate] { rules.has_same_band(old @station, @station) }

  // **Rule 12.** No request shortens the controller's wait, and only a change of mode restarts it.
  claim every pub method except [tick] {
    rules.has_same_wait_unless_mode_changed(old @station, @station)
  }

  // **Rule 4.** No second goes unread, counting from second 0, so every fall has a reading before
  // it.
  claim @station.watch.readings.size == @station.seconds + 1

  // **Rule 5.** A poll from before any change, with the reports since, gives the poll after it.
  claim every pub method { @reports.continues(old @reports) }
  claim every pub method {
    points.lead_from(
      points.scan(old @station),
      @reports.points_after(old @reports.latest),
      points.scan(@station),
    )
  }

  // No number that has been given out is forgotten, or is still to come.
  claim every caller in @callers { Int(caller) <= @callers_so_far }
  claim every pub method except [connect] { @callers == old @callers }

fn State.visit_tables(edit self, edit visitor: Visitor) { @reports.visit(edit visitor) }

pub fn new() -> SharedState<State> { shared_state.new(State {}, State.visit_tables) }

pub fn State.connect(edit self) -> Caller {
  // No two connections get the same number.
  claim not (old @callers).has(result)
  claim @callers == old @callers + [result]

  @callers_so_far += 1
  caller = Caller(@callers_so_far)
  @callers = proof_only(@callers + [caller])
  caller
}

pub fn State.disconnect(edit self, caller: Caller) {
  claim every who: Caller, what: Device, time: MonotonicTime {
    @selections.holds(who, what, time)
      == (who != caller and (old @selections).holds(who, what, time))
  }

  @selections.release_all(caller)
}

pub fn State.select(edit self, caller: Caller, device: Device, now: MonotonicTime) {
  // A free device goes to the caller who asked, for ten seconds. No other holding changes.
  claim fails == (old @selections).is_taken(caller, device, now)
  claim every who: Caller, what: Device, time: MonotonicTime {
    if time >= now {
      @selections.holds(who, what, time)
        == if succeeds and who == caller and what == device {
          time < now + 10s
        } else {
          (old @selections).holds(who, what, time)
        }
    }
  }

  @selections.select(caller, device, now)
}

pub fn State.cancel(edit self, caller: Caller, device: Device, now: MonotonicTime) {
  claim succeeds == (old @selections).holds(caller, device, now)
  claim if succeeds {
    selections.ended_just(caller, device, old @selections, @selections)
  } else {
    @selections == old @selections
  }

  @selections.use_up(caller, device, now)
}

// Returns the refusal, if there is one. Failing with it would drop the draft, and so hand back a
// selection that has been used.
pub fn State.operate(edit self, caller: Caller, command: Command, now: MonotonicTime) -> Refusal? {
  spec was_held = (old @selections).holds(caller, command.device(), now)

  // **Rule 1.** Just the holder of an unexpired selection gets through, and just once.
  claim (result == :not_selected) == not was_held
  claim (result is none) == (was_held and rules.is_allowed(command, old @station))
  claim if result is none {
    was_obeyed(command, old @station, @station)
  } else {
    @station == old @station
  }

  claim if was_held {
    selections.ended_just(caller, command.device(), old @selections, @selections)
  } else {
    @selections == old @selections
  }

  // **Rule 2.** Whatever someone else holds is left alone.
  claim every other: Caller, device: Device {
    if other != caller and (old @selections).holds(other, device, now) {
      rules.is_left_alone(device, old @station, @station)
    }
  }

  // **Rule 8.** No operate leaves the bus without a transformer.
  claim if (old @station).group.has_any_in_service() { @station.group.has_any_in_service() }

  // **Rule 10.** The holder of `controller` gets exactly the band that it asks for.
  claim @station.controller.band
    == if command is :set_band(asked) and (old @selections).holds(caller, :controller, now) {
      asked
    } else {
      (old @station).controller.band
    }

  @selections.use_up(caller, command.device(), now) catch refusal { return refusal }
  @change_station(:caller(caller), station => station.operate(command)) catch refusal {
    return refusal
  }

  none
}

pub fn State.disturb(edit self, caller: Caller, disturbance: Disturbance) {
  claim rules.has_conditions(disturbance, old @station, @station)
  claim every unit: Unit {
    @station.group.breaker(unit)
      == if disturbance == :trip(unit) { :open } else { (old @station).group.breaker(unit) }
  }

  @change_station(:caller(caller), station => station.disturb(disturbance))
}

// Lets one simulated second pass.
pub fn State.tick(edit self) {
  claim @station.seconds == old @station.seconds + 1

  // **Rule 12.** The controller's turns are a second apart.
  claim Station.regulate.calls.size == 1

  // **Rule 4.** No raise begins in a collapse.
  claim rules.has_no_raise_in_collapse(old @station, @station)

  // A collapse is declared just when the readings show one, and this second's is among them.
  claim @station.watch.is_collapsing() == collapse.show_a_collapse(@station.watch.readings)
  claim @station.watch.readings
    == old @station.watch.readings + [rules.incoming_before_switching(old @station, @station)]

  // The harm: whatever the watch says, no raise begins on a line that's under 90%.
  claim every unit: Unit {
    if tap_ordered(@station, unit) > tap_ordered(old @station, unit) {
      @station.voltages().incoming >= 118.80
    }
  }

  // **Rule 7.** No raise of the group begins that would lower the bus.
  claim rules.has_no_harmful_raise(old @station, @station)

  // **Rule 9.** The controller leaves alone what's out of service.
  claim rules.spares_those_out_of_service(old @station, @station)

  // **Rule 13.** It opens no capacitor that the line needs.
  claim rules.opens_only_spare_capacitors(old @station, @station)

  claim if (old @station).controller.mode is :manual { has_same_orders(old @station, @station) }

  // Each mechanism runs for a second, and then the controller may start one that's at rest.
  claim every unit: Unit {
    moved_in_a_tick((old @station).group.mechanism(unit), @station.group.mechanism(unit))
  }

  spec start = self
  @change_station(:plant, station => station.advance())
  spec middle = self
  @change_station(:controller, station => station.regulate())

  // Each half's reports lead to the points after it, so together they cover the whole second.
  spec early = middle.reports.points_after(start.reports.latest)
  spec late = @reports.points_after(middle.reports.latest)
  prove @reports.points_after(start.reports.latest) == early + late

  // Following one half and then the other is the same as following them joined.
  proof points.leads_on(
    points.scan(start.station),
    early,
    points.scan(middle.station),
    late,
    points.scan(@station),
  )
}

// Every change to the station goes through here. The reports come from comparing its points, so a
// new command or point can't forget to make one.
fn State.change_station<E>(edit self, cause: Cause, change: fn(edit Station) fails E) fails E {
  before = @station
  change(edit @station)
  @reports.add_all(@station.seconds, cause, points.changes(before, @station))
}
