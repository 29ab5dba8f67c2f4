// How the load changes over time.
import ./grid { Load, Power }

pub type Demand = daily | fixed(Load)

// The day is squeezed into 24 minutes, so that there's always something to watch.
const seconds_per_row = 120

// A row for every second hour, from midnight.
const day = [
  Load { mw: 40, mvar: 10 },
  Load { mw: 30, mvar: 4 },
  Load { mw: 26, mvar: 2 },
  Load { mw: 38, mvar: 9 },
  Load { mw: 60, mvar: 20 },
  Load { mw: 66, mvar: 24 },
  Load { mw: 62, mvar: 22 },
  Load { mw: 58, mvar: 19 },
  Load { mw: 66, mvar: 24 },
  Load { mw: 80, mvar: 30 },
  Load { mw: 72, mvar: 26 },
  Load { mw: 54, mvar: 17 },
]

pub fn Demand.load_at(self, seconds: Size) -> Load {
  if self is :fixed(load) { return load }

  row = seconds / seconds_per_row
  (from, to) = (day[row % day.size], day[(row + 1) % day.size])
  elapsed = seconds % seconds_per_row
  Load { mw: between(from.mw, to.mw, elapsed), mvar: between(from.mvar, to.mvar, elapsed) }
}

fn between(from: Power, to: Power, elapsed: Int) -> Power {
  require 0 <= elapsed < seconds_per_row

  from + (to - from) * elapsed / seconds_per_row
}
