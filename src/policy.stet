// Chooses between moving taps and switching capacitors, to hold the bus voltage in its band.
import ./band { Band }
import ./capacitors { Capacitor, Capacitors }
import ./collapse
import ./device { Command }
import ./grid { Bank, Load, Reading, SourceKilovolts, Voltages }
import ./group { Group, Movers, Unit }
import ./mechanism { Drive, Tap }
import ./way { Way }

pub data Situation {
  bus: Reading,
  band: Band,
  is_collapsing: Bool,
  source: SourceKilovolts,
  load: Load,
  group: Group,
  capacitors: Capacitors,
}

// The move that the controller wants now, if any. Nothing in this module changes the station.
pub fn Situation.best_command(self) -> Command? {
  // **Rules 4 and 13.** Nothing is chosen that would draw more from a collapsing line.
  claim if @is_collapsing and result is some(command) {
    command is :step(_, :lower) | :switch_capacitor(_, :closed)
  }

  // **Rule 13.** No capacitor is opened that would leave the line under 90%.
  claim if result is some(:switch_capacitor(_, :open)) { @incoming_with(more_mvar: -5) >= 118.80 }

  // **Rule 6.** It only pushes the bus toward its band. There it only matches the taps, or closes
  // a capacitor in a collapse.
  claim if result is some(command) {
    if @bus < @band.low {
      command is :step(_, :raise) | :switch_capacitor(_, :closed)
    } else if @bus > @band.high {
      command is :step(_, :lower) | :switch_capacitor(_, :open)
    } else if command is :switch_capacitor(_, :closed) {
      @is_collapsing
    } else {
      command is :step(:one(_), _) and @group.is_mismatched()
    }
  }

  // **Rule 6.** No capacitor carries the bus right across its band.
  claim if @bus < @band.low and result is some(:switch_capacitor(_, _)) {
    @bus_with(more_mvar: 5) <= @band.high
  }

  claim if @bus > @band.high and result is some(:switch_capacitor(_, _)) {
    @bus_with(more_mvar: -5) >= @band.low
  }

  // Nor does a step of the group.
  claim if result == :step(:together, :raise) { @bus_with_all_moved(taps: 1) <= @band.high }
  claim if result == :step(:together, :lower) { @bus_with_all_moved(taps: -1) >= @band.low }

  // **Rule 7.** The group is never raised to a tap where the bus would read lower.
  claim if result == :step(:together, :raise) { @bus_with_all_moved(taps: 1) >= @bus }

  // Nor can the last one in service get around that by stepping alone.
  claim if result is some(:step(:one(_), _)) { @group.is_mismatched() }

  // **Rule 9.** It steps only those in service, and with none it does nothing.
  claim if result is some(:step(:one(unit), _)) { @group.is_in_service(unit) }
  claim if not @group.has_any_in_service() { result is none }

  // **Rule 6.** It doesn't give up while it has a means, whatever those out of service are doing.
  claim if @group.has_any_in_service() and @group.is_idle() {
    if @bus < @band.low and @has_means_to_raise() or @bus > @band.high and @has_means_to_lower() {
      result is not none
    }
  }

  // The station won't refuse the move.
  claim if result is some(command) { @can_carry_out(command) }

  if @group.bank().size == 0 { return none }
  if @has_drive(:raising) or @has_drive(:lowering) { return none }

  if @bus < @band.low {
    @propose_correction(:up)
  } else if @bus > @band.high {
    @propose_correction(:down)
  } else {
    @propose_line_support() else @propose_matching_step()
  }
}

fn Situation.propose_correction(self, way: Way) -> Command? {
  if @would_relieve_line(way) {
    @propose_capacitor(way) else @propose_step(way)
  } else {
    @propose_step(way) else @propose_capacitor(way)
  }
}

// A capacitor relieves a collapsing line. One that took the bus out of its band could be opened
// again as soon as the line recovered, and the controller would hunt.
fn Situation.propose_line_support(self) -> Command? {
  if not @is_collapsing { return none }

  command = try @propose_capacitor(:up)
  if @band.low <= @voltages_if_switched(:up).bus <= @band.high { command } else { none }
}

// Brings the odd transformer toward the other two, or else the highest down, to end the current
// that circulates.
fn Situation.propose_matching_step(self) -> Command? {
  if @are_taps_matched() { return none }

  taps = @group.in_service().map(unit => @tap(unit))
  are_two_highest = taps.count(tap => tap == taps.max()) == 2
  @propose_step(if are_two_highest { :up } else { :down })
}

// ## Capacitors

// Whether switching a capacitor would bring the reactive power on the line closer to nothing.
fn Situation.would_relieve_line(self, way: Way) -> Bool {
  now = grid.line_mvar(@load, @capacitors.mvar(), @group.bank())
  grid.line_mvar(@load, @mvar_if_switched(way), @group.bank()).abs() < now.abs()
}

fn Situation.propose_capacitor(self, way: Way) -> Command? {
  if way is :down and @is_collapsing { return none }

  capacitor = try Capacitor.all.first_where(each => @capacitors.breaker(each) != way.breaker)
  switched = @voltages_if_switched(way)
  if way is :down and switched.incoming < collapse.lowest_healthy { return none }

  // A capacitor can move the bus by more than the band's width. The controller would then switch it
  // back, and hunt.
  if @band.is_crossed(@bus, switched.bus) {
    none
  } else {
    :switch_capacitor(capacitor, way.breaker)
  }
}

fn Situation.voltages_if_switched(self, way: Way) -> Voltages {
  grid.solve(@source, @load, @mvar_if_switched(way), @group.bank())
}

fn Situation.mvar_if_switched(self, way: Way) -> Int {
  @capacitors.mvar() + if way is :up { capacitors.mvar_each } else { -capacitors.mvar_each }
}

// ## Taps

fn Situation.propose_step(self, way: Way) -> Command? {
  // **Rule 6.** No step that counts as a means is held back.
  claim if @group.has_any_in_service() and @group.is_idle() {
    if way is :up and @bus < @band.low and not @is_collapsing and @has_useful_raise()
        or way is :down and @bus > @band.high and @has_useful_lower() {
      result is not none
    }
  }

  if @are_taps_blocked(way) { return none }

  movers = @next_movers(way)

  // Catching up never passes the current limit.
  prove if @group.is_idle() and @group.is_mismatched() { @group.allows_step(movers, way.direction) }

  // Catching up evens out the taps, unless it only changes which is the odd one.
  prove if @group.is_idle() {
    @would_even_out_taps(movers)
      == (@group.is_mismatched() and not @has_odd_one(way.direction.sign))
  }

  if not @group.can_start(movers, way.direction) or @would_backfire(movers, way) { return none }
  :step(movers, way.direction)
}

// Whether no step this way will do, whichever transformers take it.
fn Situation.are_taps_blocked(self, way: Way) -> Bool {
  (way is :up and @is_collapsing) or @has_drive(:stuck)
}

// Matched taps move together. Otherwise the one that's furthest behind catches up.
fn Situation.next_movers(self, way: Way) -> Movers {
  if @are_taps_matched() { :together } else { :one(@furthest_behind(way)) }
}

fn Situation.would_backfire(self, movers: Movers, way: Way) -> Bool {
  stepped = @bus_if_stepped(movers, way)

  // On an overloaded line, the current that a raise draws can cost more voltage than the tap gives.
  if movers is :together and way is :up and stepped < @bus { return true }

  // A step across a narrow band would be taken back, and the controller would hunt. One that evens
  // out the taps is safe, since no step of the controller's spreads them again.
  @band.is_crossed(@bus, stepped) and not @would_even_out_taps(movers)
}

// A transformer that's catching up moves one tap toward the mean of the others. From a whole tap
// behind that mean or more, it ends nearer. From half a tap behind, as at taps 0, 1 and 0, it ends
// half a tap ahead, which only changes which is the odd one.
fn Situation.would_even_out_taps(self, movers: Movers) -> Bool {
  :one(mover) = movers else return false
  units = @group.in_service()
  total_gap = units.sum(unit => @tap(unit) - @tap(mover)).abs()
  total_gap >= units.size - 1  // That's a tap for each of the others.
}

fn Situation.bus_if_stepped(self, movers: Movers, way: Way) -> Reading {
  grid.solve(@source, @load, @capacitors.mvar(), @group.bank_if_stepped(movers, way.direction)).bus
}

fn Situation.tap(self, unit: Unit) -> Tap { @group.mechanism(unit).destination() }

// ## The transformers in service

fn Situation.has_drive(self, drive: Drive) -> Bool {
  @group.in_service().any(unit => @group.mechanism(unit).drive() == drive)
}

fn Situation.are_taps_matched(self) -> Bool {
  claim result == not @group.is_mismatched()

  units = @group.in_service()
  units.all(unit => @tap(unit) == @tap(units[0]))
}

fn Situation.furthest_behind(self, way: Way) -> Unit {
  claim @group.is_in_service(result)
  claim every unit: Unit {
    if @group.is_in_service(unit) {
      if way is :up { @tap(result) <= @tap(unit) } else { @tap(result) >= @tap(unit) }
    }
  }

  @group.in_service().min_by(unit => @tap(unit) * way.direction.sign)
    else panic("the controller does nothing with none in service")
}

// ## Terms for the claims
//
// These don't use the forecasts above, so that a slip in those can't change the claims too.

pub spec fn Situation.can_carry_out(self, command: Command) -> Bool {
  match command {
    :step(movers, direction) => @group.allows_step(movers, direction)
    :switch_capacitor(capacitor, to) => @capacitors.breaker(capacitor) != to
    :switch_transformer(_, _) | :set_mode(_) | :set_band(_) => false
  }
}

spec fn Situation.has_means_to_raise(self) -> Bool {
  has_open = any each: Capacitor { @capacitors.breaker(each) is :open }
  (has_open and @bus_with(more_mvar: 5) <= @band.high)
    or (not @is_collapsing and @has_useful_raise())
}

spec fn Situation.has_means_to_lower(self) -> Bool {
  has_closed = any each: Capacitor { @capacitors.breaker(each) is :closed }
  has_spare = has_closed and not @is_collapsing and @incoming_with(more_mvar: -5) >= 118.80
  (has_spare and @bus_with(more_mvar: -5) >= @band.low) or @has_useful_lower()
}

// One transformer can catch up, or the group has a next tap where the bus reads no lower and isn't
// over its band.
spec fn Situation.has_useful_raise(self) -> Bool {
  if @has_odd_one(ahead: 1) { return @bus_with_one_moved(taps: 1) <= @band.high }

  has_next_tap = any unit: Unit { @group.is_in_service(unit) and @tap(unit) < 8 }
  @group.is_mismatched() or (has_next_tap and @bus <= @bus_with_all_moved(taps: 1) <= @band.high)
}

spec fn Situation.has_useful_lower(self) -> Bool {
  if @has_odd_one(ahead: -1) { return @bus_with_one_moved(taps: -1) >= @band.low }

  has_next_tap = any unit: Unit { @group.is_in_service(unit) and @tap(unit) > -8 }
  @group.is_mismatched() or (has_next_tap and @bus_with_all_moved(taps: -1) >= @band.low)
}

// All three are in service, and one is this many taps above both of the others.
spec fn Situation.has_odd_one(self, ahead: Tap) -> Bool {
  any odd: Unit {
    every unit: Unit {
      @group.is_in_service(unit) and (unit == odd or @tap(odd) - @tap(unit) == ahead)
    }
  }
}

spec fn Situation.bus_with_all_moved(self, taps: Tap) -> Reading {
  grid.solve(@source, @load, @capacitors.mvar(), @group.bank_at_destination(plus: taps)).bus
}

spec fn Situation.bus_with_one_moved(self, taps: Tap) -> Reading {
  bank = Bank { ..@group.bank(), half_taps: @group.bank().half_taps + 2 * taps }
  grid.solve(@source, @load, @capacitors.mvar(), bank).bus
}

spec fn Situation.bus_with(self, more_mvar: i8) -> Reading {
  grid.solve(@source, @load, @capacitors.mvar() + more_mvar, @group.bank()).bus
}

spec fn Situation.incoming_with(self, more_mvar: i8) -> Reading {
  grid.solve(@source, @load, @capacitors.mvar() + more_mvar, @group.bank()).incoming
}
