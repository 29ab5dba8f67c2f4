fn Group.settle(edit self) {
  for _ in 0..4 { @advance() }
}

fn Group.step(edit self, movers: Movers, direction: Direction) {
  @start(movers, direction)
  @settle()
}

fn Group.currents(self) -> List<Int> { Unit.all.map(unit => @circulating_amps(unit)) }

test "a transformer can get two taps from the others, but not three" {
  direction = each(Direction.all)
  var group = Group()
  group.step(:one(:t1), direction)
  expect group.currents() == [48, -24, -24].map(amps => amps * direction.sign)
  group.step(:one(:t1), direction)
  expect group.currents() == [96, -48, -48].map(amps => amps * direction.sign)
  expect group.start(:one(:t1), direction) fails :circulating_limit

  // This would end no further apart, but only if nothing stuck on the way.
  expect group.start(:together, direction) fails :circulating_limit
}

test "two steps that are each safe can't both begin if they're unsafe together" {
  var group = Group()
  group.step(:one(:t1), :raise)
  group.start(:one(:t2), :lower)
  expect group.start(:one(:t1), :raise) fails :circulating_limit
}

test "a stuck mechanism holds the group, and the others can't run far from it" {
  var group = Group()
  group.set_jammed(:t2, true)
  group.step(:together, :raise)
  expect group.currents() == [12, -24, 12]
  expect group.start(:together, :raise) fails :stuck
  expect group.mechanism(:t1).drive() == :idle

  group.step(:one(:t1), :raise)
  expect group.start(:one(:t1), :raise) fails :circulating_limit
}

// Ohm's law for three sources behind equal reactances.
fn model_amps(taps: [F64]) -> List<F64> {
  volts = taps.map(tap => 33_000.0 / 3.0.sqrt() * (1.0 + 0.0125 * tap))
  bus = (volts[0] + volts[1] + volts[2]) / 3.0
  volts.map(source => (source - bus) / 3.3)
}

// Tries every mix of where the mechanisms are and where they're going.
fn model_allows(from: [F64], to: [F64]) -> Bool {
  for a in [from[0], to[0]] {
    for b in [from[1], to[1]] {
      for c in [from[2], to[2]] {
        if model_amps([a, b, c]).any(amps => amps.abs() > 100.0) { return false }
      }
    }
  }

  true
}

type Event = start(Movers, Direction) | jam(Unit, Bool) | second | settle

test "the currents and the interlock agree with Ohm's law" (events: List<Event>) {
  var group = Group()
  for event in events {
    taps = Unit.all.map(unit => F64(group.mechanism(unit).position()) / 2.0)
    for at, amps in model_amps(taps) { expect (amps - F64(group.currents()[at])).abs() < 0.5 }

    match event {
      :jam(unit, is_jammed) => group.set_jammed(unit, is_jammed)
      :second => group.advance()
      :settle => group.settle()
      :start(movers, direction) => {
        targets = Unit.all.map(unit => {
          F64(
            group.mechanism(unit).destination() + if movers.has(unit) { direction.sign } else { 0 }
          )
        })

        group.start(movers, direction) catch refusal {
          if refusal is :circulating_limit { expect not model_allows(taps, targets) }
          continue
        }

        expect model_allows(taps, targets)
      }
    }
  }
}
