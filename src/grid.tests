const no_load = Load { mw: 0, mvar: 0 }
const evening = Load { mw: 70, mvar: 25 }

test "with no load, a tap moves the bus by 1.25% and leaves the line alone" {
  expect solve(132, no_load, 0, 0.0) == Voltages { incoming: 132, bus: 33 }
  expect solve(132, no_load, 0, 8.0) == Voltages { incoming: 132, bus: 36.30 }
  expect solve(132, no_load, 0, -8.0) == Voltages { incoming: 132, bus: 29.70 }
}

test "a purely reactive load divides the voltage with the line and the transformers" {
  // The reactances are 0.3, 0.1 and 1, so the line keeps 1.1 / 1.4 and the bus 1 / 1.4.
  expect solve(140, Load { mw: 0, mvar: 100 }, 0, 0.0) == Voltages { incoming: 110, bus: 25 }
}

test "raising the taps lifts the bus at the line's expense, and a capacitor lifts both" {
  before = solve(139, evening, 0, 0.0)
  raised = solve(139, evening, 0, 1.0)
  supported = solve(139, evening, 5, 0.0)
  expect raised.bus > before.bus and raised.incoming < before.incoming
  expect supported.bus > before.bus and supported.incoming > before.incoming
}

test "on an overloaded line, raising the taps lowers even the bus" {
  overload = Load { mw: 400, mvar: 200 }
  expect solve(139, overload, 0, 8.0).bus < solve(139, overload, 0, 0.0).bus
}

test "every extreme of the circuit can be measured" {
  load = Load { mw: each(0, 500), mvar: each(0, 500) }
  expect solve(0, load, 0, 0.0) == Voltages { incoming: 0, bus: 0 }
  expect 0 < solve(200, load, each(0, 15), each(-8.0, 8.0)).incoming < 220
}
