fn Group.settle(edit self) {
  for _ in 0..4 { @advance() }
}

fn Group.step(edit self, movers: Movers, direction: Direction) {
  @start(movers, direction)
  @settle()
}

fn Group.currents(self) -> List<Int> { Unit.all.map(unit => @circulating_amps(unit)) }

// For other modules' tests. The three step side by side, to stay within the current limit.
pub fn at_taps(taps: [Int; 3]) -> Group {
  var group = Group()
  for _ in 0..8 {
    for unit in Unit.all {
      distance = taps[Int(unit)] - group.mechanism(unit).destination()
      if distance != 0 {
        group.start(:one(unit), if distance > 0 { :raise } else { :lower })
      }
    }

    group.settle()
  }

  group
}

test "a transformer can get two taps from the others, but not three" {
  direction = each(Direction.all)
  var group = Group()
  group.step(:one(:t1), direction)
  expect group.currents() == [48, -24, -24].map(amps => amps * direction.sign)
  group.step(:one(:t1), direction)
  expect group.currents() == [96, -48, -48].map(amps => amps * direction.sign)
  expect group.start(:one(:t1), direction) fails :circulating_limit

  // This would end no further apart, but only if nothing stuck on the way.
  expect group.start(:together, direction) fails :circulating_limit
}

test "two steps that are each safe can't both begin if they're unsafe together" {
  var group = Group()
  group.step(:one(:t1), :raise)
  group.start(:one(:t2), :lower)
  expect group.start(:one(:t1), :raise) fails :circulating_limit
}

test "a stuck mechanism holds the group, and the others can't run far from it" {
  var group = Group()
  group.set_jammed(:t2, true)
  group.step(:together, :raise)
  expect group.currents() == [12, -24, 12]
  expect group.start(:together, :raise) fails :stuck
  expect group.mechanism(:t1).drive() == :idle

  group.step(:one(:t1), :raise)
  expect group.start(:one(:t1), :raise) fails :circulating_limit
}

test "two in service can get two taps apart, wherever the third is" {
  var group = Group()
  group.trip(:t3)
  for _ in 0..8 { group.step(:one(:t3), :lower) }
  for _ in 0..2 { group.step(:one(:t1), :raise) }
  expect group.currents() == [72, -72, 0] and group.bank() == Bank { size: 2, half_taps: 4 }
  expect group.start(each(:one(:t1), :together), :raise) fails :circulating_limit
  expect group.start(:one(:t3), :lower) fails :end_of_range
}

test "a transformer that's out of service neither joins a group step nor refuses it" {
  var group = Group()
  group.trip(:t2)
  for _ in 0..7 { group.step(:one(:t2), :raise) }

  // This leaves it moving, stuck, or at the end of its range.
  group.set_jammed(:t2, each(true, false))
  group.start(:one(:t2), :raise)
  if each(true, false) { group.settle() }

  group.start(:together, :raise)
  expect Unit.all.map(unit => Int(group.mechanism(unit).destination())) == [1, 8, 1]
}

test "with none in service, only a single transformer can step" {
  var group = Group()
  for unit in Unit.all { group.trip(unit) }
  expect group.start(:together, each(Direction.all)) fails :none_in_service
  expect group.start(:one(:t1), :raise) succeeds
}

// Ohm's law for the sources that are connected, behind equal reactances.
fn model_amps(taps: [F64], connected: [Unit]) -> List<F64> {
  volts = taps.map(tap => 33_000.0 / 3.0.sqrt() * (1.0 + 0.0125 * tap))
  var bus = 0.0
  for unit in connected { bus += volts[Int(unit)] / F64(connected.size) }
  Unit.all.map(unit => if connected.has(unit) { (volts[Int(unit)] - bus) / 3.3 } else { 0.0 })
}

// Tries every mix of where the mechanisms are and where they're going.
fn model_allows(from: [F64], to: [F64], connected: [Unit]) -> Bool {
  for a in [from[0], to[0]] {
    for b in [from[1], to[1]] {
      for c in [from[2], to[2]] {
        if model_amps([a, b, c], connected).any(amps => amps.abs() > 100.0) { return false }
      }
    }
  }

  true
}

type Event = start(Movers, Direction) | jam(Unit, Bool) | trip(Unit) | second | settle

fn expect_ohms_law(events: [Event]) {
  var group = Group(), connected: List<Unit> = [:t1, :t2, :t3]
  for event in events {
    taps = Unit.all.map(unit => F64(group.mechanism(unit).position()) / 2.0)
    for at, amps in model_amps(taps, connected) {
      expect (amps - F64(group.currents()[at])).abs() < 0.5
    }

    match event {
      :jam(unit, is_jammed) => group.set_jammed(unit, is_jammed)
      :trip(unit) => {
        group.trip(unit)
        connected.retain(other => other != unit)
      }
      :second => group.advance()
      :settle => group.settle()
      :start(movers, direction) => {
        targets = Unit.all.map(unit => {
          moves = movers == :one(unit) or (movers is :together and connected.has(unit))
          F64(group.mechanism(unit).destination() + if moves { direction.sign } else { 0 })
        })

        group.start(movers, direction) catch refusal {
          if refusal is :circulating_limit { expect not model_allows(taps, targets, connected) }
          continue
        }

        expect model_allows(taps, targets, connected)
      }
    }
  }
}

test "the currents and the interlock agree with Ohm's law" (events: List<Event>) {
  expect_ohms_law(events)
  expect_ohms_law(events.filter(event => event is not :trip(_)))
}
