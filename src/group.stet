// The three transformers in parallel, and the interlock on the current that circulates among them.
import ./breaker { Breaker }
import ./grid { Bank }
import ./mechanism { Direction, HalfTaps, Mechanism, Tap }
import ./refusal { Refusal }

const limit_amps = 100

// A tap is 238 V on each phase, and a transformer's reactance is 3.3 ohms.
const amps_per_tap = 72

pub table Unit {
  t1
  t2
  t3
}

// One transformer, or the group. A step of `together` moves all that are in service.
pub type Movers = one(Unit) | together

data Transformer { mechanism: Mechanism = Mechanism(), breaker: Breaker = :closed }

pub type Group { transformers: [Transformer; 3] }
  claim is_safe(@transformers)

pub fn Group.new() -> Group { Group { transformers: [Transformer {}; 3] } }

pub fn Group.mechanism(self, unit: Unit) -> Mechanism { @transformers[Int(unit)].mechanism }

pub fn Group.breaker(self, unit: Unit) -> Breaker { @transformers[Int(unit)].breaker }

pub fn Group.is_in_service(self, unit: Unit) -> Bool { @breaker(unit) is :closed }

pub fn Group.in_service(self) -> List<Unit> { Unit.all.filter(unit => @is_in_service(unit)) }

pub fn Group.bank(self) -> Bank {
  // The circuit sees only those in service.
  claim result.size == @service().count() and result.half_taps == @total_position()

  Bank {
    size: @transformers.count(each => each.breaker is :closed),
    half_taps: @transformers.sum(each => each.position() else 0),
  }
}

spec fn Group.total_position(self) -> Int {
  [a, b, c] = @transformers
  @service().total(a.mechanism.position(), b.mechanism.position(), c.mechanism.position())
}

// What `bank` would be after a step by movers that are in service.
pub fn Group.bank_if_stepped(self, movers: Movers, direction: Direction) -> Bank {
  claim if @is_idle() and movers is :together {
    result == @bank_at_destination(plus: if direction is :raise { 1 } else { -1 })
  }

  bank = @bank()
  count = if movers is :together { bank.size } else { 1 }
  Bank { ..bank, half_taps: bank.half_taps + 2 * count * direction.sign }
}

pub spec fn Group.has_any_in_service(self) -> Bool { @service().count() > 0 }

// Two that are in service are bound for different taps.
pub spec fn Group.is_mismatched(self) -> Bool {
  any a: Unit, b: Unit {
    @is_in_service(a)
      and @is_in_service(b)
      and @mechanism(a).destination() != @mechanism(b).destination()
  }
}

// Every transformer that's in service is at rest on a tap.
pub spec fn Group.is_idle(self) -> Bool {
  every unit: Unit {
    if @is_in_service(unit) { @mechanism(unit).drive() is :idle }
  }
}

// The bank once every step has finished, and each of its transformers has gone `plus` taps further.
pub spec fn Group.bank_at_destination(self, plus: Tap) -> Bank {
  taps = @service().total(
    @mechanism(:t1).destination() + plus,
    @mechanism(:t2).destination() + plus,
    @mechanism(:t3).destination() + plus,
  )

  Bank { size: @service().count(), half_taps: 2 * taps }
}

// Which transformers are in service, or would be after a close.
spec data Service { t1: Bool, t2: Bool, t3: Bool }

spec fn Group.service(self) -> Service {
  Service { t1: @is_in_service(:t1), t2: @is_in_service(:t2), t3: @is_in_service(:t3) }
}

spec fn Service.including(self, unit: Unit) -> Service {
  Service { t1: @t1 or unit is :t1, t2: @t2 or unit is :t2, t3: @t3 or unit is :t3 }
}

spec fn Service.total(self, t1: Int, t2: Int, t3: Int) -> Int {
  (if @t1 { t1 } else { 0 }) + (if @t2 { t2 } else { 0 }) + (if @t3 { t3 } else { 0 })
}

spec fn Service.count(self) -> Int { @total(1, 1, 1) }

// Where it is on its winding, or none if it's out of the circuit.
fn Transformer.position(self) -> HalfTaps? {
  if @breaker is :closed { @mechanism.position() } else { none }
}

// ## Circulating current

pub fn Group.circulating_amps(self, unit: Unit) -> Int {
  spec count = @service().count()

  // **Rule 3.** This holds for every Group that can exist, whatever is open, moving or stuck.
  claim -100 <= result <= 100
  claim if @is_in_service(unit) {
    2 * count * result == 72 * (count * @mechanism(unit).position() - @total_position())
  } else {
    result == 0
  }

  [a, b, c] = @transformers
  match unit {
    :t1 => amps_beside(a.position(), b.position(), c.position())
    :t2 => amps_beside(b.position(), a.position(), c.position())
    :t3 => amps_beside(c.position(), a.position(), b.position())
  }
}

// What the limit means on the windings, which doesn't rest on how the current is worked out.
pub proof fn never_three_taps_apart(group: Group, a: Unit, b: Unit) {
  claim if group.is_in_service(a) and group.is_in_service(b) {
    group.mechanism(a).position() - group.mechanism(b).position() < 2 * 3
  }

  // Three taps apart, their currents would differ by 216 A.
  prove group.circulating_amps(a) - group.circulating_amps(b) <= 200
}

// A transformer drives current in proportion to how far it is above the mean of those in service.
fn amps_beside(one: HalfTaps?, second: HalfTaps?, third: HalfTaps?) -> Int {
  position = one else return 0
  match (second, third) {
    (some(b), some(c)) => (2 * position - b - c) * (amps_per_tap / 6)
    (some(other), none) | (none, some(other)) => (position - other) * (amps_per_tap / 4)
    (none, none) => 0
  }
}

// Whether the current stays within its limit in whatever order the steps that have begun go on.
// Any of them may stick, so one step can't be counted on to make up for another.
fn is_safe(transformers: [Transformer; 3]) -> Bool {
  [a, b, c] = transformers
  is_safe_beside(a, b, c) and is_safe_beside(b, a, c) and is_safe_beside(c, a, b)
}

// The worst cases have one transformer at one end of its travel, and the others at the opposite
// end.
fn is_safe_beside(one: Transformer, second: Transformer, third: Transformer) -> Bool {
  most = amps_beside(one.highest(), second.lowest(), third.lowest())
  least = amps_beside(one.lowest(), second.highest(), third.highest())
  -limit_amps <= least and most <= limit_amps
}

fn Transformer.highest(self) -> HalfTaps? { max(try @position(), 2 * @mechanism.destination()) }
fn Transformer.lowest(self) -> HalfTaps? { min(try @position(), 2 * @mechanism.destination()) }

// Whether 72 A for each tap from the mean of those in service comes to 100 A or less for each of
// them, at these places in half taps.
spec fn Service.is_within_limit(self, t1: Int, t2: Int, t3: Int) -> Bool {
  total = @total(t1, t2, t3)
  (not @t1 or is_near_mean(t1, @count(), total))
    and (not @t2 or is_near_mean(t2, @count(), total))
    and (not @t3 or is_near_mean(t3, @count(), total))
}

spec fn is_near_mean(place: Int, count: Int, total: Int) -> Bool {
  -200 * count <= 72 * (count * place - total) <= 200 * count
}

// ## Breakers

// This needs no interlock, since the transformers that are left are always within the limit.
pub fn Group.trip(edit self, unit: Unit) { @transformers[Int(unit)].breaker = :open }

// A breaker can open if another is closed. It can close on a transformer that's at rest on a tap,
// if every mix of where the mechanisms are and where they're going would be within the limit.
pub spec fn Group.allows_switch(self, unit: Unit, to: Breaker) -> Bool {
  drive = @mechanism(unit).drive()
  if @breaker(unit) == to { return false }
  if to is :open { return drive is :idle | :stuck and @service().count() > 1 }

  joined = @service().including(unit)
  drive is :idle and every a: Bool, b: Bool, c: Bool {
    joined.is_within_limit(
      @end_of_travel(:t1, a, plus: 0),
      @end_of_travel(:t2, b, plus: 0),
      @end_of_travel(:t3, c, plus: 0),
    )
  }
}

pub fn Group.switch(edit self, unit: Unit, to: Breaker) {
  claim succeeds == (old self).allows_switch(unit, to)
  claim if fails { self == old self }

  if @breaker(unit) == to { fail Refusal.already_so }

  drive = @mechanism(unit).drive()
  if drive is :raising | :lowering { fail Refusal.moving }
  if to is :closed and drive is :stuck { fail Refusal.stuck }
  if to is :open and @bank().size == 1 { fail Refusal.last_in_service }

  var switched = @transformers
  switched[Int(unit)].breaker = to
  if not is_safe(switched) { fail Refusal.circulating_limit }
  @transformers = switched
}

// ## Moving

// How many taps a step asks of one transformer. It doesn't use `is_mover` or `sign`, so that a slip
// in those can't change the claims too.
pub spec fn Group.taps_asked(self, movers: Movers, direction: Direction, unit: Unit) -> Int {
  if movers is :one(mover) and mover != unit { return 0 }
  if movers is :together and @breaker(unit) is :open { return 0 }
  if direction is :raise { 1 } else { -1 }
}

// There's a mover, every mover is free to step, and every mix of where the mechanisms are and where
// they would be going is within the limit.
pub spec fn Group.allows_step(self, movers: Movers, direction: Direction) -> Bool {
  has_mover = movers is :one(_) or @has_any_in_service()
  are_free = every unit: Unit {
    @taps_asked(movers, direction, unit) == 0 or @mechanism(unit).can_step(direction)
  }

  has_mover and are_free and every a: Bool, b: Bool, c: Bool {
    @service().is_within_limit(
      @end_of_travel(:t1, a, plus: @taps_asked(movers, direction, :t1)),
      @end_of_travel(:t2, b, plus: @taps_asked(movers, direction, :t2)),
      @end_of_travel(:t3, c, plus: @taps_asked(movers, direction, :t3)),
    )
  }
}

spec fn Group.end_of_travel(self, unit: Unit, has_arrived: Bool, plus: Int) -> Int {
  if has_arrived {
    2 * (@mechanism(unit).destination() + plus)
  } else {
    @mechanism(unit).position()
  }
}

fn Group.is_mover(self, movers: Movers, unit: Unit) -> Bool {
  if movers is :one(mover) { mover == unit } else { @is_in_service(unit) }
}

// Starts all of the movers, or none of them.
pub fn Group.start(edit self, movers: Movers, direction: Direction) {
  claim succeeds == (old self).allows_step(movers, direction)
  claim if fails { self == old self }
  claim every unit: Unit {
    @mechanism(unit).is_jammed == (old self).mechanism(unit).is_jammed
  }

  claim every unit: Unit {
    @mechanism(unit).position() == (old self).mechanism(unit).position()
  }

  claim if succeeds {
    every unit: Unit {
      @mechanism(unit).destination() - (old self).mechanism(unit).destination()
        == (old self).taps_asked(movers, direction, unit)
    }
  }

  if movers is :together and @bank().size == 0 { fail Refusal.none_in_service }

  var started = @transformers
  for unit in Unit.all {
    if @is_mover(movers, unit) { started[Int(unit)].mechanism.start(direction) }
  }

  if not is_safe(started) { fail Refusal.circulating_limit }
  @transformers = started
}

pub fn Group.can_start(self, movers: Movers, direction: Direction) -> Bool {
  claim result == @allows_step(movers, direction)

  var trial = copy self
  trial.start(movers, direction) catch _ { return false }
  true
}

pub fn Group.set_jammed(edit self, unit: Unit, is_jammed: Bool) {
  @transformers[Int(unit)].mechanism.set_jammed(is_jammed)
}

// Lets one second pass.
pub fn Group.advance(edit self) {
  claim every unit: Unit {
    mechanism.ran_a_second((old self).mechanism(unit), @mechanism(unit))
  }

  for edit each in @transformers { each.mechanism.advance() }
}
