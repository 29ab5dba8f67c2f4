// The three transformers in parallel, and the interlock on the current that circulates among them.
import ./grid { Bank }
import ./mechanism { Direction, HalfTaps, Mechanism, Tap }
import ./refusal { Refusal }

const limit_amps = 100

// A tap is 238 V on each phase, and a transformer's reactance is 3.3 ohms.
const amps_per_tap = 72

pub table Unit {
  t1
  t2
  t3
}

// The transformers that take a step.
pub type Movers = one(Unit) | together

pub fn Movers.has(self, unit: Unit) -> Bool { self is :together or self == :one(unit) }

pub type Group { mechanisms: [Mechanism; 3] }
  claim is_safe(@mechanisms)

pub fn Group.new() -> Group { Group { mechanisms: [Mechanism(); 3] } }

pub fn Group.mechanism(self, unit: Unit) -> Mechanism { @mechanisms[Int(unit)] }

pub fn Group.bank(self) -> Bank { @bank_moved_by(0) }

// What `bank` would be with each of its transformers a tap higher.
pub fn Group.bank_if_raised(self) -> Bank {
  claim if every unit: Unit { @mechanism(unit).drive() is :idle } {
    result == @bank_at_destination(plus: 1)
  }

  @bank_moved_by(1)
}

// The bank once every step has finished, and each of its transformers has gone `plus` taps further.
pub spec fn Group.bank_at_destination(self, plus: Tap) -> Bank {
  [a, b, c] = @mechanisms
  Bank { size: 3, half_taps: 2 * (a.destination() + b.destination() + c.destination() + 3 * plus) }
}

fn Group.bank_moved_by(self, taps: Tap) -> Bank {
  Bank { size: 3, half_taps: @mechanisms.sum(each => each.position() + 2 * taps) }
}

// ## Circulating current

pub fn Group.circulating_amps(self, unit: Unit) -> Int {
  // **Rule 3.** This holds for every Group that can exist, whatever is moving or stuck.
  claim -100 <= result <= 100
  claim 6 * result
    == 72 * (
      3 * @mechanism(unit).position() - @mechanism(:t1).position() - @mechanism(:t2).position()
        - @mechanism(:t3).position()
    )

  [a, b, c] = @mechanisms
  amps_through(@mechanism(unit).position(), [a.position(), b.position(), c.position()])
}

// What the limit means on the windings, which doesn't rest on how the current is worked out.
pub proof fn never_three_taps_apart(group: Group, a: Unit, b: Unit) {
  claim group.mechanism(a).position() - group.mechanism(b).position() < 2 * 3
}

// A transformer drives current in proportion to how far it is above the group's mean.
fn amps_through(position: HalfTaps, positions: [HalfTaps; 3]) -> Int {
  sixths_of_a_tap = 3 * position - (positions[0] + positions[1] + positions[2])
  sixths_of_a_tap * (amps_per_tap / 6)
}

// Whether the current stays within its limit in whatever order the steps that have begun go on.
// Any of them may stick, so one step can't be counted on to make up for another.
fn is_safe(mechanisms: [Mechanism; 3]) -> Bool {
  [a, b, c] = mechanisms
  is_safe_beside(a, b, c) and is_safe_beside(b, a, c) and is_safe_beside(c, a, b)
}

// The worst cases have one transformer at one end of its travel, and the others at the opposite
// end.
fn is_safe_beside(one: Mechanism, second: Mechanism, third: Mechanism) -> Bool {
  most = amps_through(highest(one), [highest(one), lowest(second), lowest(third)])
  least = amps_through(lowest(one), [lowest(one), highest(second), highest(third)])
  -limit_amps <= least and most <= limit_amps
}

fn highest(mover: Mechanism) -> HalfTaps { max(mover.position(), 2 * mover.destination()) }
fn lowest(mover: Mechanism) -> HalfTaps { min(mover.position(), 2 * mover.destination()) }

// ## Moving

// How many taps a step asks of one transformer. It doesn't use `has` or `sign`, so that a slip in
// those can't change the claims too.
pub spec fn taps_asked(movers: Movers, direction: Direction, unit: Unit) -> Int {
  if movers is :one(mover) and mover != unit { return 0 }
  if direction is :raise { 1 } else { -1 }
}

// Whether 72 A for each tap from the mean comes to 100 A or less, at these places in half taps.
spec fn is_within_limit(a: Int, b: Int, c: Int) -> Bool {
  -600 <= 72 * (2 * a - b - c) <= 600
    and -600 <= 72 * (2 * b - a - c) <= 600
    and -600 <= 72 * (2 * c - a - b) <= 600
}

// Every mover is free to step, and every mix of where the mechanisms are and where they would be
// going is within the limit.
pub spec fn Group.allows(self, movers: Movers, direction: Direction) -> Bool {
  are_free = every unit: Unit {
    taps_asked(movers, direction, unit) == 0 or @mechanism(unit).can_step(direction)
  }

  are_free and every a: Bool, b: Bool, c: Bool {
    is_within_limit(
      @end_of_travel(movers, direction, :t1, a),
      @end_of_travel(movers, direction, :t2, b),
      @end_of_travel(movers, direction, :t3, c),
    )
  }
}

spec fn Group.end_of_travel(
  self,
  movers: Movers,
  direction: Direction,
  unit: Unit,
  has_arrived: Bool,
) -> Int {
  if not has_arrived { return @mechanism(unit).position() }
  2 * (@mechanism(unit).destination() + taps_asked(movers, direction, unit))
}

// Starts all of the movers, or none of them.
pub fn Group.start(edit self, movers: Movers, direction: Direction) {
  claim succeeds == (old self).allows(movers, direction)
  claim if fails { self == old self }
  claim every unit: Unit {
    @mechanism(unit).is_jammed == (old self).mechanism(unit).is_jammed
  }

  claim every unit: Unit {
    @mechanism(unit).position() == (old self).mechanism(unit).position()
  }

  claim if succeeds {
    every unit: Unit {
      @mechanism(unit).destination() - (old self).mechanism(unit).destination()
        == taps_asked(movers, direction, unit)
    }
  }

  var started = @mechanisms
  for unit in Unit.all {
    if movers.has(unit) { started[Int(unit)].start(direction) }
  }

  if not is_safe(started) { fail Refusal.circulating_limit }
  @mechanisms = started
}

pub fn Group.can_start(self, movers: Movers, direction: Direction) -> Bool {
  claim result == @allows(movers, direction)

  var trial = copy self
  trial.start(movers, direction) catch _ { return false }
  true
}

pub fn Group.set_jammed(edit self, unit: Unit, is_jammed: Bool) {
  @mechanisms[Int(unit)].set_jammed(is_jammed)
}

// Lets one second pass.
pub fn Group.advance(edit self) {
  claim every unit: Unit {
    mechanism.ran_a_second((old self).mechanism(unit), @mechanism(unit))
  }

  for edit each in @mechanisms { each.advance() }
}
