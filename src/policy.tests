const no_load = Load { mw: 0, mvar: 0 }

// Brings `bus` up to date, which a test has to do after any change to the circuit.
fn Situation.solved(self) -> Situation {
  Situation { ..self, bus: grid.solve(@source, @load, @capacitors.mvar(), @group.bank()).bus }
}

fn Situation.with_source(self, source: SourceKilovolts) -> Situation {
  Situation { ..self, source }.solved()
}

fn circuit(
  source: SourceKilovolts,
  load: Load,
  closed: Size = 0,
  taps: [Int; 3] = [0; 3],
  out: [Unit] = [],
) -> Situation {
  var unsolved = Situation {
    bus: 0,
    band: band.standard,
    is_collapsing: false,
    source,
    load,
    group: group.at_taps(taps),
    capacitors: capacitors.with_first_closed(closed),
  }

  for unit in out { unsolved.group.trip(unit) }
  unsolved.solved()
}

// It has the lowest source that gives this bus voltage.
fn situation(
  bus: Reading,
  load_mvar: grid.Power = 0,
  closed: Size = 0,
  taps: [Int; 3] = [0; 3],
  out: [Unit] = [],
) -> Situation {
  var found = circuit(100, Load { mw: 0, mvar: load_mvar }, closed, taps, out)
  while found.bus < bus { found = found.with_source(found.source + 0.01) }
  expect found.bus == bus
  found
}

fn on_one(bus: Reading, load_mvar: grid.Power, closed: Size, tap: Int) -> Situation {
  situation(bus, load_mvar, closed, [tap; 3], out: [:t1, :t2])
}

fn overloaded(mw: grid.Power, closed: Size, taps: [Int; 3], out: [Unit] = []) -> Situation {
  circuit(200, Load { mw, mvar: 7 }, closed, taps, out)
}

fn Situation.advance(edit self, seconds: Size) {
  for _ in 0..seconds { @group.advance() }
  self = @solved()
}

fn Situation.collapsing(self) -> Situation { Situation { ..self, is_collapsing: true } }

fn Situation.between(self, low: band.Setpoint, high: band.Setpoint) -> Situation {
  Situation { ..self, band: Band { low, high } }
}

// ## With all three in service

test "nothing moves while the bus is in its band" {
  expect situation(each(32.50, 33.50), load_mvar: 30).best_command() is none
  expect situation(32.49).best_command() == :step(:together, :raise)
  expect situation(33.51).best_command() == :step(:together, :lower)
}

test "a capacitor is preferred just when it leaves the line less reactive power to carry" {
  expect situation(32, load_mvar: 8, closed: 1).best_command() == :switch_capacitor(:c2, :closed)
  expect situation(32, load_mvar: 7, closed: 1).best_command() == :step(:together, :raise)
  expect situation(34, load_mvar: 2, closed: 1).best_command() == :switch_capacitor(:c1, :open)
  expect situation(34, load_mvar: 3, closed: 1).best_command() == :step(:together, :lower)
}

test "when the preferred means has run out, the other is used" {
  expect situation(32, load_mvar: 30, closed: 3).best_command() == :step(:together, :raise)
  expect situation(32, taps: [8; 3]).best_command() == :switch_capacitor(:c1, :closed)
  expect situation(34, 30, closed: 1, taps: [-8; 3]).best_command() == :switch_capacitor(:c1, :open)
  expect situation(32, closed: 3, taps: [8; 3]).best_command() is none
}

test "mismatched taps are brought together, in the direction that the bus needs" {
  expect situation(33, taps: [0, 1, 0]).best_command() == :step(:one(:t2), :lower)
  expect situation(33, taps: [1, 1, 0]).best_command() == :step(:one(:t3), :raise)
  expect situation(32, taps: [0, 1, 0]).best_command() == :step(:one(:t1), :raise)
  expect situation(34, taps: [1, 1, 0]).best_command() == :step(:one(:t1), :lower)
}

test "in a collapse, taps only go down and capacitors only close" {
  expect situation(32).collapsing().best_command() == :switch_capacitor(:c1, :closed)
  expect situation(32, closed: 3).collapsing().best_command() is none
  expect situation(33, taps: [1, 1, 0]).collapsing().best_command() is none
  expect situation(34, closed: 3).collapsing().best_command() == :step(:together, :lower)
}

test "in a collapse, the first open capacitor closes if the band has room, up to its very edge" {
  (fits, too_high) = (circuit(131.32, no_load), situation(32.84))
  expect grid.solve(fits.source, fits.load, 5, fits.group.bank()).bus == 33.50
  expect grid.solve(too_high.source, too_high.load, 5, too_high.group.bank()).bus == 33.51
  expect fits.collapsing().best_command() == :switch_capacitor(:c1, :closed)
  expect too_high.collapsing().best_command() is none
  expect fits.best_command() is none

  var gapped = situation(32.50, closed: 1).collapsing()
  expect gapped.best_command() == :switch_capacitor(:c2, :closed)
  gapped.capacitors.switch(:c1, :open)
  gapped.capacitors.switch(:c2, :closed)
  expect gapped.best_command() == :switch_capacitor(:c1, :closed)
}

test "in a collapse, a capacitor that has room comes before matching the taps" {
  expect situation(32.60, taps: [0, 1, 0]).collapsing().best_command()
    == :switch_capacitor(:c1, :closed)
  expect situation(33, taps: [0, 1, 0]).collapsing().best_command() == :step(:one(:t2), :lower)
}

test "a capacitor may leave the line at 118.80, and otherwise gives way to a tap, or to nothing" {
  // With no load or capacitor, the line reads the same as its source.
  spare = circuit(118.80, no_load, closed: 1, taps: [8; 3]).between(31, 32)
  expect spare.best_command() == :switch_capacitor(:c1, :open)

  var needed = spare.with_source(118.79)
  expect needed.best_command() == :step(:together, :lower)

  needed.group.set_jammed(:t1, true)
  needed.group.start(:one(:t1), :lower)
  needed.advance(seconds: 2)
  expect needed.best_command() is none
}

test "a moving mechanism is waited for, and a stuck one leaves just the capacitors" {
  var low = each(situation(32), situation(32.60).collapsing())
  low.group.set_jammed(:t1, true)
  low.group.start(:one(:t1), :raise)
  expect low.best_command() is none
  low.advance(seconds: 2)
  expect low.best_command() == :switch_capacitor(:c1, :closed)
}

test "a raise that would lower the bus gives way to a capacitor, or to nothing" {
  expect overloaded(319, closed: 2, taps: [4; 3]).best_command() == :switch_capacitor(:c3, :closed)
  expect overloaded(319, closed: 3, taps: [each(4..=8); 3]).best_command() is none
}

test "a raise that leaves the same reading is allowed" {
  level = overloaded(319, closed: 3, taps: [3; 3])
  expect level.bus == overloaded(319, closed: 3, taps: [4; 3]).bus
  expect level.best_command() == :step(:together, :raise)
}

test "one transformer catches up, even if that lowers the bus" {
  behind = overloaded(319, closed: 3, taps: [8, 8, 7])
  expect behind.bus > overloaded(319, closed: 3, taps: [8; 3]).bus
  expect behind.best_command() == :step(:one(:t3), :raise)
}

// So no step is held back for crossing until an operator narrows the band. The bus is proportional
// to the source, so comparing ratios at one source covers them all.
test "no step can cross the standard band, and a capacitor can only on one transformer" {
  size: grid.BankSize = each(1, 2, 3)
  width = F64(band.standard.high.units) / F64(band.standard.low.units)
  powers: List<grid.Power> = [0, 1, 5, 15, 40, 100, 250, 500]
  load = Load { mw: each(powers), mvar: each(powers) }
  for tap in -8..=8 {
    bank = grid.Bank { size, half_taps: 2 * size * tap }
    raised = grid.Bank { size, half_taps: 2 * size * min(tap + 1, 8) }
    for mvar in 0..=15 by 5 {
      bus = F64(grid.solve(200, load, mvar, bank).bus.units)
      stepped = F64(grid.solve(200, load, mvar, raised).bus.units)
      switched = F64(grid.solve(200, load, min(mvar + 5, 15), bank).bus.units)
      expect 1.0 / width < stepped / bus < width and 1.0 <= switched / bus
      expect size == 1 or switched / bus < width
    }
  }
}

// ## With transformers out of service

test "one that's out of service isn't matched or waited for, even if it's stuck" {
  expect situation(33, taps: [2, 0, 0], out: [:t1]).best_command() is none

  var low = situation(32, taps: [-2, 0, 0], out: [:t1])
  low.group.set_jammed(:t1, true)
  low.group.start(:one(:t1), :lower)
  for _ in 0..4 {
    expect low.best_command() == :step(:together, :raise)
    low.advance(seconds: 1)
  }
}

test "a mismatched pair is matched by lowering the higher, unless the bus is too low" {
  taps = [each(0, 1), 0, 1]
  expect situation(each(33, 34), taps: taps, out: [:t1]).best_command() == :step(:one(:t3), :lower)
  expect situation(32, taps: taps, out: [:t1]).best_command() == :step(:one(:t2), :raise)
}

test "with none in service, nothing is done about the dead bus" {
  var dead = circuit(139, Load { mw: 0, mvar: 30 }, out: Unit.all)
  dead.is_collapsing = each(true, false)
  expect dead.best_command() is none
}

// On one transformer the fall is so slight that only some sources show it in the reading.
test "raising all that are in service, even just one, is held back if it would lower the bus" {
  out = Unit.all[..each(1, 2)]
  var held_back = 0
  for kv in 100..=200 {
    weak = overloaded(500, closed: 3, taps: [7; 3], out: out).with_source(grid.Kilovolts(kv))
    raised = overloaded(500, closed: 3, taps: [8; 3], out: out).with_source(weak.source)
    if raised.bus < weak.bus {
      expect weak.best_command() is none
      held_back += 1
    } else {
      expect weak.best_command() == :step(:together, :raise)
    }
  }

  expect held_back > 0
}

test "a capacitor that would carry the bus across its band gives way to a tap, or to nothing" {
  expect on_one(32.40, 10, closed: 1, tap: 7).best_command() == :switch_capacitor(:c2, :closed)
  expect on_one(32.49, 10, closed: 1, tap: 7).best_command() == :step(:together, :raise)
  expect on_one(32.49, 10, closed: 1, tap: 7).collapsing().best_command() is none
  expect on_one(32.49, 10, closed: 1, tap: 8).best_command() is none

  expect on_one(33.70, 0, closed: 1, tap: 7).best_command() == :switch_capacitor(:c1, :open)
  expect on_one(33.51, 0, closed: 1, tap: 7).best_command() == :step(:together, :lower)
}

test "a capacitor may carry the bus to the far edge of its band, and no further" {
  var low = on_one(32, 10, closed: 1, tap: 7), high = on_one(34, 0, closed: 1, tap: 7)
  var reached = Set<Reading>()
  for hundredths in 11_950..=12_330 {
    source = grid.Kilovolts.units(hundredths)
    (low, high) = (low.with_source(source), high.with_source(source))

    // Either switch leaves the bus with no net load.
    switched = grid.solve(source, high.load, 0, high.group.bank()).bus
    if switched >= 33 {
      expect (low.best_command() == :switch_capacitor(:c2, :closed)) == (switched <= 33.50)
    }

    if switched <= 33 {
      expect (high.best_command() == :switch_capacitor(:c1, :open)) == (switched >= 32.50)
    }

    reached.add(switched)
  }

  expect reached.has_all(Set.of([32.49, 32.50, 33.50, 33.51]))
}

// ## In other bands

test "any band includes both of its ends" {
  expect situation(each(31, 32)).between(31, 32).best_command() is none
  expect situation(30.99).between(31, 32).best_command() == :step(:together, :raise)
  expect situation(32.01).between(31, 32).best_command() == :step(:together, :lower)
}

test "in a collapse, it's the present band that has to have room for a capacitor" {
  weak = situation(32.84).collapsing()
  expect weak.between(32.50, 33.51).best_command() == :switch_capacitor(:c1, :closed)
  expect weak.between(30, 33.50).best_command() is none
}

test "the group may step to the far edge of a narrow band, and no further" {
  rated = circuit(132, no_load)  // A tap is 0.4125 kV.
  expect rated.between(33.10, 33.41).best_command() == :step(:together, :raise)
  expect rated.between(33.10, 33.40).best_command() is none
  expect rated.between(32.59, 32.90).best_command() == :step(:together, :lower)
  expect rated.between(32.60, 32.90).best_command() is none
}

test "one transformer may cross a narrow band if that evens out the taps" {
  expect situation(33, taps: each([1, 1, 0], [1, 2, 0])).between(33.01, 33.02).best_command()
    == :step(:one(:t3), :raise)
  expect situation(33, taps: [0, 2, 0]).between(33.01, 33.02).best_command()
    == :step(:one(:t1), :raise)
  expect situation(33, taps: [0, 1, 0], out: [:t1]).between(33.01, 33.02).best_command()
    == :step(:one(:t3), :raise)
  expect situation(33, taps: [0, 1, 0]).between(32.98, 32.99).best_command()
    == :step(:one(:t2), :lower)
}

test "it may not if that only changes which is the odd one" {
  (one_up, one_down) = (situation(33, taps: [0, 1, 0]), situation(33, taps: [1, 1, 0]))
  expect one_up.between(33.01, 33.02).best_command() is none
  expect one_up.between(33.01, 33.20).best_command() == :step(:one(:t1), :raise)
  expect one_down.between(32.98, 32.99).best_command() is none
  expect one_down.between(32.80, 32.99).best_command() == :step(:one(:t1), :lower)
}
