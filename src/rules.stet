// The terms in which claims describe a change to the station. None of this is built into the
// server. The rules' numbers are those in NOTES.md.
import ./capacitors { Capacitor }
import ./device { Command, Device }
import ./grid { Bank, Reading }
import ./group { Unit }
import ./mechanism { Mechanism }
import ./policy { Situation }
import ./station { Disturbance, Station }

// ## What stayed as it was

// The tap that it's on, or has been sent to.
pub spec fn tap_ordered(station: Station, unit: Unit) -> Int {
  station.group.mechanism(unit).destination()
}

pub spec fn has_same_positions(before: Station, after: Station) -> Bool {
  every unit: Unit {
    after.group.mechanism(unit).position() == before.group.mechanism(unit).position()
  }
}

pub spec fn has_same_service(before: Station, after: Station) -> Bool {
  every unit: Unit { after.group.breaker(unit) == before.group.breaker(unit) }
}

pub spec fn has_same_band(before: Station, after: Station) -> Bool {
  after.controller.band == before.controller.band
}

// No tap, capacitor, mode or band was given a command between the two.
pub spec fn has_same_orders(before: Station, after: Station) -> Bool {
  after.capacitors == before.capacitors
    and is_left_alone(:controller, before, after)
    and every unit: Unit { tap_ordered(after, unit) == tap_ordered(before, unit) }
}

// None of this device's equipment was given a command between the two.
pub spec fn is_left_alone(device: Device, before: Station, after: Station) -> Bool {
  match device {
    :transformers(:one(unit)) => is_unit_left_alone(unit, before, after)
    :transformers(:together) => every unit: Unit { is_unit_left_alone(unit, before, after) }
    :capacitor(one) => after.capacitors.breaker(one) == before.capacitors.breaker(one)
    :controller => after.controller.mode == before.controller.mode and has_same_band(before, after)
  }
}

spec fn is_unit_left_alone(unit: Unit, before: Station, after: Station) -> Bool {
  tap_ordered(after, unit) == tap_ordered(before, unit)
    and after.group.breaker(unit) == before.group.breaker(unit)
}

// ## Commands and disturbances

// The station has no reason to refuse this command from an operator.
pub spec fn is_allowed(command: Command, station: Station) -> Bool {
  is_manual = station.controller.mode is :manual
  match command {
    :step(movers, direction) => {
      is_out_of_service = movers is :one(unit) and station.group.breaker(unit) is :open
      (is_manual or is_out_of_service) and station.group.allows_step(movers, direction)
    }
    :switch_transformer(unit, to) => station.group.allows_switch(unit, to)
    :switch_capacitor(capacitor, to) => is_manual and station.capacitors.breaker(capacitor) != to
    :set_mode(to) => station.controller.mode != to
    :set_band(to) => station.controller.band != to
  }
}

// The command's device did as it was told, and no other did anything.
pub spec fn was_obeyed(command: Command, before: Station, after: Station) -> Bool {
  taps_agree = every unit: Unit {
    tap_ordered(after, unit) - tap_ordered(before, unit)
      == if command is :step(movers, direction) {
        before.group.taps_asked(movers, direction, unit)
      } else {
        0
      }
  }

  service_agrees = every unit: Unit {
    after.group.breaker(unit)
      == if command is :switch_transformer(one, to) and one == unit {
        to
      } else {
        before.group.breaker(unit)
      }
  }

  capacitors_agree = every each: Capacitor {
    after.capacitors.breaker(each)
      == if command is :switch_capacitor(one, to) and one == each {
        to
      } else {
        before.capacitors.breaker(each)
      }
  }

  mode = if command is :set_mode(to) { to } else { before.controller.mode }
  band = if command is :set_band(to) { to } else { before.controller.band }
  controller_agrees = after.controller.mode == mode and after.controller.band == band
  taps_agree and service_agrees and capacitors_agree and controller_agrees
}

// A disturbance sets the one thing that it names, and each lasts until another replaces it.
pub spec fn has_conditions(disturbance: Disturbance?, before: Station, after: Station) -> Bool {
  jams_agree = every unit: Unit {
    after.group.mechanism(unit).is_jammed
      == (disturbance == :stick(unit)
        or (before.group.mechanism(unit).is_jammed and disturbance != :free(unit)))
  }

  source = if disturbance is some(:source(kv)) { kv } else { before.source }
  demand = if disturbance is some(:load(to)) { to } else { before.demand }
  jams_agree and after.source == source and after.demand == demand
}

// ## The passing of time

// It ran for a second. If that left it at rest, it may also have been given a new step.
pub spec fn moved_in_a_tick(before: Mechanism, after: Mechanism) -> Bool {
  match before.drive() {
    :stuck => after == before
    :idle => after.position() == before.position()
    :raising | :lowering => if before.seconds_left() == 1 {
      after.position() == 2 * before.destination()
    } else {
      mechanism.ran_a_second(before, after)
    }
  }
}

// Each is where it was. One that was at rest may have been given a step.
pub spec fn has_moved_no_mechanism(before: Station, after: Station) -> Bool {
  has_same_positions(before, after) and every unit: Unit {
    earlier = before.group.mechanism(unit)
    if earlier.drive() is not :idle { after.group.mechanism(unit) == earlier }
  }
}

// The incoming voltage at the end of a tick, but for any capacitor that the controller switched.
pub spec fn incoming_before_switching(before: Station, after: Station) -> Reading {
  grid.solve(after.source, after.load(), before.capacitors.mvar(), after.group.bank()).incoming
}

// ## The controller's turn and its wait

// The policy was shown the station as it is.
pub spec fn is_true_picture(seen: Situation, station: Station) -> Bool {
  seen.is_collapsing == station.watch.is_collapsing()
    and seen.source == station.source
    and seen.load == station.load()
    and seen.group == station.group
    and seen.capacitors == station.capacitors
    and seen.bus == station.voltages().bus
    and seen.band == station.controller.band
}

// **Rule 12.** If its wait is over, the controller makes the move that it wants now, and has to
// wait afresh. Otherwise it orders nothing, and in automatic mode this turn counts toward the wait.
pub spec fn moved_just_when_due(wanted: Command?, before: Station, after: Station) -> Bool {
  if wanted is some(command) and before.controller.has_waited_for(wanted) {
    return was_obeyed(command, before, after) and after.controller.wants.is_empty()
  }

  has_same_orders(before, after)
    and (before.controller.mode is :manual
      or after.controller.wants == before.controller.wants + [wanted])
}

// **Rule 12.** The wait started again if the mode changed, and otherwise stands where it did.
pub spec fn has_same_wait_unless_mode_changed(before: Station, after: Station) -> Bool {
  has_same_mode = after.controller.mode == before.controller.mode
  after.controller.wants == if has_same_mode { before.controller.wants } else { [] }
}

// ## The controller and its band

// **Rule 6.** Nothing was ordered that works against the band. Inside it, a capacitor was closed
// only in a collapse, and left the bus there. With the taps matched, nothing else was ordered.
pub spec fn is_toward_band(before: Station, after: Station) -> Bool {
  bus = before.voltages().bus
  band = before.controller.band
  if bus < band.low { return has_no_move_down(before, after) }
  if bus > band.high { return has_no_move_up(before, after) }

  if after.capacitors != before.capacitors {
    return before.watch.is_collapsing()
      and band.low <= after.voltages().bus <= band.high
      and any each: Capacitor { was_obeyed(:switch_capacitor(each, :closed), before, after) }
  }

  before.group.is_mismatched() or has_same_orders(before, after)
}

// No tap was sent lower, and no capacitor was opened.
spec fn has_no_move_down(before: Station, after: Station) -> Bool {
  (every unit: Unit { tap_ordered(after, unit) >= tap_ordered(before, unit) })
    and every each: Capacitor {
      if before.capacitors.breaker(each) is :closed { after.capacitors.breaker(each) is :closed }
    }
}

// No tap was sent higher, and no capacitor was closed.
spec fn has_no_move_up(before: Station, after: Station) -> Bool {
  has_no_raise(before, after) and every each: Capacitor {
    if before.capacitors.breaker(each) is :open { after.capacitors.breaker(each) is :open }
  }
}

// **Rule 6.** The bus went from under its band to over it, or the reverse.
pub spec fn crossed_band(before: Station, after: Station) -> Bool {
  (is_under_band(before) and is_over_band(after)) or (is_over_band(before) and is_under_band(after))
}

spec fn is_under_band(station: Station) -> Bool {
  station.voltages().bus < station.controller.band.low
}

spec fn is_over_band(station: Station) -> Bool {
  station.voltages().bus > station.controller.band.high
}

// **Rule 6.** From matched taps at rest, nothing was ordered that will leave the bus on the far
// side of its band, or take it out. So there will be nothing to take back.
pub spec fn has_no_overshoot(before: Station, after: Station) -> Bool {
  if before.group.is_mismatched() or not before.group.is_idle() { return true }

  (bus, band) = (before.voltages().bus, before.controller.band)
  finished = bus_once_finished(after)
  (bus < band.low or finished >= band.low) and (bus > band.high or finished <= band.high)
}

// ## The controller on a weak or overloaded line

// **Rule 4.** In a collapse, no tap was sent any higher than it was already going.
pub spec fn has_no_raise_in_collapse(before: Station, after: Station) -> Bool {
  not after.watch.is_collapsing() or has_no_raise(before, after)
}

spec fn has_no_raise(before: Station, after: Station) -> Bool {
  every unit: Unit { tap_ordered(after, unit) <= tap_ordered(before, unit) }
}

// **Rule 7.** If all in service were sent higher, the bus will read no lower once they get there.
pub spec fn has_no_harmful_raise(before: Station, after: Station) -> Bool {
  was_raised = every unit: Unit {
    if before.group.is_in_service(unit) { tap_ordered(after, unit) > tap_ordered(before, unit) }
  }

  not was_raised or bus_once_finished(after) >= after.voltages().bus
}

// **Rule 13.** If a capacitor was opened, the line wasn't collapsing, and still reads at least 90%.
pub spec fn opens_only_spare_capacitors(before: Station, after: Station) -> Bool {
  every each: Capacitor {
    if before.capacitors.breaker(each) is :closed and after.capacitors.breaker(each) is :open {
      not after.watch.is_collapsing() and after.voltages().incoming >= 118.80
    }
  }
}

// The line is collapsing, nothing in service is moving, and the band has room for this capacitor,
// which is the first that's open.
pub spec fn should_support_line(station: Station, capacitor: Capacitor) -> Bool {
  is_first_open = station.capacitors.breaker(capacitor) is :open and every other: Capacitor {
    if Int(other) < Int(capacitor) { station.capacitors.breaker(other) is :closed }
  }

  is_still = every unit: Unit {
    if station.group.is_in_service(unit) { station.group.mechanism(unit).drive() is :idle | :stuck }
  }

  band = station.controller.band
  station.watch.is_collapsing()
    and is_still
    and is_first_open
    and band.low <= station.voltages().bus <= band.high
    and band.low
      <= bus_with(station, station.capacitors.mvar() + 5, station.group.bank())
      <= band.high
}

// ## The controller and what's out of service

// **Rule 9.** No transformer that's out of service was stepped. With none in service, nothing was
// ordered at all.
pub spec fn spares_those_out_of_service(before: Station, after: Station) -> Bool {
  if not before.group.has_any_in_service() { return has_same_orders(before, after) }
  every unit: Unit {
    before.group.is_in_service(unit) or tap_ordered(after, unit) == tap_ordered(before, unit)
  }
}

// ## What the bus would read

spec fn bus_once_finished(station: Station) -> Reading {
  // With nothing left to finish, this is what a poll shows.
  claim if station.group.is_idle() { result == station.voltages().bus }

  bus_with(station, station.capacitors.mvar(), station.group.bank_at_destination(plus: 0))
}

// What the bus would read with other settings, at the present source and load.
spec fn bus_with(station: Station, capacitor_mvar: Int, bank: Bank) -> Reading {
  grid.solve(station.source, station.load(), capacitor_mvar, bank).bus
}
