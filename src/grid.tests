const no_load = Load { mw: 0, mvar: 0 }
const evening = Load { mw: 70, mvar: 25 }

fn at_tap(tap: Int, size: BankSize = 3) -> Bank { Bank { size, half_taps: 2 * tap * size } }

test "with no load, a tap moves the bus by 1.25% and leaves the line alone" {
  expect solve(132, no_load, 0, at_tap(0)) == Voltages { incoming: 132, bus: 33 }
  expect solve(132, no_load, 0, at_tap(8)) == Voltages { incoming: 132, bus: 36.30 }
  expect solve(132, no_load, 0, at_tap(-8)) == Voltages { incoming: 132, bus: 29.70 }
}

test "a purely reactive load divides the voltage with the line and the transformers" {
  // The reactances are 0.3, 0.1 and 1, so the line keeps 1.1 / 1.4 and the bus 1 / 1.4.
  expect solve(140, Load { mw: 0, mvar: 100 }, 0, at_tap(0)) == Voltages { incoming: 110, bus: 25 }
}

test "raising the taps lifts the bus at the line's expense, and a capacitor lifts both" {
  before = solve(139, evening, 0, at_tap(0))
  raised = solve(139, evening, 0, at_tap(1))
  supported = solve(139, evening, 5, at_tap(0))
  expect raised.bus > before.bus and raised.incoming < before.incoming
  expect supported.bus > before.bus and supported.incoming > before.incoming
}

test "on an overloaded line, raising the taps lowers even the bus" {
  overload = Load { mw: 400, mvar: 200 }
  expect solve(139, overload, 0, at_tap(8)).bus < solve(139, overload, 0, at_tap(0)).bus
}

test "every extreme of the circuit can be measured" {
  load = Load { mw: each(0, 500), mvar: each(0, 500) }
  expect solve(0, load, 0, at_tap(0)) == Voltages { incoming: 0, bus: 0 }
  expect 0 < solve(200, load, each(0, 15), at_tap(each(-8, 8), each(1, 2, 3))).incoming < 220
}

test "fewer transformers have more reactance, and absorb more" {
  // With the line's 0.3 and the load's 1, the reactances come to 1.45 for two and 1.6 for one.
  reactive = Load { mw: 0, mvar: 100 }
  expect solve(145, reactive, 0, at_tap(0, size: 2)) == Voltages { incoming: 115, bus: 25 }
  expect solve(160, reactive, 0, at_tap(0, size: 1)) == Voltages { incoming: 130, bus: 25 }

  sizes: List<BankSize> = [3, 2, 1]
  absorbed = sizes.map(size => line_mvar(Load { mw: 100, mvar: 0 }, 0, at_tap(0, size)))
  expect absorbed == [10.0, 15.0, 30.0]
}

test "the mean tap sets the ratio, however many transformers there are" {
  expect solve(132, no_load, 0, at_tap(8, each(1, 2))) == Voltages { incoming: 132, bus: 36.30 }
}

test "with no transformer, the bus is dead and the line carries nothing" (
  source: SourceKilovolts,
  load: Load,
) {
  expect solve(source, load, 15, at_tap(0, size: 0)) == Voltages { incoming: source, bus: 0 }
  expect line_mvar(load, 15, at_tap(0, size: 0)) == 0.0
}
