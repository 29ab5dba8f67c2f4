// The simulated substation. It knows nothing of callers.
import ./capacitors { Capacitor, Capacitors }
import ./collapse { Watch }
import ./controller { Controller }
import ./demand { Demand }
import ./device { Command }
import ./grid { Load, SourceKilovolts, Voltages }
import ./group { Group, Unit }
import ./policy { Situation }
import ./refusal { Refusal }
import ./rules

// Something that happens to the station, as opposed to a command that it's given.
pub type Disturbance =
  | source(SourceKilovolts)
  | load(Demand)
  | stick(Unit)
  | free(Unit)
  | trip(Unit)

pub type Station {
  pub readonly seconds: Size = 0,  // Simulated time since the start.
  pub readonly source: SourceKilovolts = 139,
  pub readonly demand: Demand = :daily,
  pub readonly group: Group = Group(),
  pub readonly capacitors: Capacitors = Capacitors(),
  pub readonly watch: Watch = Watch(),
  pub readonly controller: Controller = Controller(),
}

pub fn Station.new() -> Station {
  // The watch knows the voltage that a caller first sees.
  claim result.seconds == 0 and result.watch.readings == [result.voltages().incoming]

  var station = Station {}
  station.watch.sample(station.voltages().incoming)
  station
}

pub fn Station.load(self) -> Load { @demand.load_at(@seconds) }

pub fn Station.voltages(self) -> Voltages {
  grid.solve(@source, @load(), @capacitors.mvar(), @group.bank())
}

pub fn Station.disturb(edit self, disturbance: Disturbance) {
  match disturbance {
    :source(kv) => @source = kv
    :load(demand) => @demand = demand
    :stick(unit) => @group.set_jammed(unit, true)
    :free(unit) => @group.set_jammed(unit, false)
    :trip(unit) => @group.trip(unit)
  }
}

// Obeys an operator.
pub fn Station.operate(edit self, command: Command) {
  claim succeeds == rules.is_allowed(command, old self)
  claim if succeeds { rules.was_obeyed(command, old self, self) }
  claim never (fails :not_selected)

  if @controller.mode is :automatic and @needs_manual_mode(command) { fail Refusal.automatic_mode }
  @carry_out(command)
}

// An operator can't share equipment with the controller.
fn Station.needs_manual_mode(self, command: Command) -> Bool {
  match command {
    :step(:one(unit), _) => @group.is_in_service(unit)
    :step(:together, _) | :switch_capacitor(_, _) => true
    :switch_transformer(_, _) | :set_mode(_) | :set_band(_) => false
  }
}

fn Station.carry_out(edit self, command: Command) {
  claim if succeeds { rules.was_obeyed(command, old self, self) }
  claim rules.has_moved_no_mechanism(old self, self)

  // A move changes the circuit just as the policy forecasts.
  claim if succeeds and command is :step(:together, direction) {
    @group.bank_at_destination(plus: 0)
      == (old @group).bank_at_destination(plus: if direction is :raise { 1 } else { -1 })
  }

  claim if succeeds and command is :switch_capacitor(_, to) {
    identical(@group, old @group)
      and @capacitors.mvar() == (old @capacitors).mvar() + if to is :closed { 5 } else { -5 }
  }

  match command {
    :step(movers, direction) => @group.start(movers, direction)
    :switch_transformer(unit, to) => @group.switch(unit, to)
    :switch_capacitor(capacitor, to) => @capacitors.switch(capacitor, to)
    :set_mode(mode) => @controller.set_mode(mode)
    :set_band(band) => @controller.set_band(band)
  }
}

// Lets one second pass.
pub fn Station.advance(edit self) {
  claim if @voltages().incoming < 118.80 { @watch.is_collapsing() }
  claim @watch.readings == old @watch.readings + [@voltages().incoming]
  claim identical(@controller, old @controller)

  @seconds += 1
  @group.advance()
  @watch.sample(@voltages().incoming)
}

fn Station.wanted_move(self) -> Command? {
  // Rule 12 is worded with this, so it mustn't hold back what the policy chose.
  claim last Situation.best_command returned chosen and result == chosen

  situation = Situation {
    bus: @voltages().bus,
    band: @controller.band,
    is_collapsing: @watch.is_collapsing(),
    source: @source,
    load: @load(),
    group: @group,
    capacitors: @capacitors,
  }

  situation.best_command()
}

// Gives the controller its turn, once a second.
pub fn Station.regulate(edit self) {
  // **Rule 12.** It makes the move that it wants just when its wait is over.
  claim rules.moved_just_when_due((old self).wanted_move(), old self, self)

  // **Rule 6.** It moves only toward the band, and never so far that it would have to come back.
  claim rules.is_toward_band(old self, self)
  claim not rules.crossed_band(old self, self)
  claim rules.has_no_overshoot(old self, self)

  // **Rules 4, 7 and 13,** in that order. It holds these moves back on a weak or overloaded line.
  claim rules.has_no_raise_in_collapse(old self, self)
  claim rules.has_no_harmful_raise(old self, self)
  claim rules.opens_only_spare_capacitors(old self, self)

  // **Rules 8 and 9.** It works no transformer's breaker, and steps none that's out of service.
  claim rules.has_same_service(old self, self)
  claim rules.spares_those_out_of_service(old self, self)

  // It only gives orders. Time moves the mechanisms, and callers set the jams, load and source.
  claim rules.has_moved_no_mechanism(old self, self) and rules.has_conditions(none, old self, self)

  // Starting a step changes no voltage yet, so rule 4 can be judged by this second's reading.
  claim @group.bank() == (old @group).bank() and every unit: Unit {
    if rules.tap_ordered(self, unit) != rules.tap_ordered(old self, unit) {
      @voltages() == (old self).voltages()
    }
  }

  // **Rule 6.** The policy uses any means that it sees, so a false collapse mustn't hide one.
  claim before Situation.best_command(seen) { rules.is_true_picture(seen, old self) }

  // A collapsing line isn't left without a capacitor that the band has room for.
  claim before Controller.consider(_, wanted) {
    every capacitor: Capacitor {
      if rules.should_support_line(old self, capacitor) {
        wanted == :switch_capacitor(capacitor, :closed)
      }
    }
  }

  // The panic below, which would end the server, can't happen.
  claim Station.carry_out never failed

  command = @controller.consider(@wanted_move()) else return
  @carry_out(command) catch _ {
    panic("the policy only chooses commands that can be carried out")
  }
}
