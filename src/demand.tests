test "the daily load moves smoothly from row to row, and repeats after 24 minutes" {
  midnight = each(0, 1440, 1440 * 1_000_000)
  expect Demand.daily.load_at(midnight) == Load { mw: 40, mvar: 10 }
  expect Demand.daily.load_at(midnight + 60) == Load { mw: 35, mvar: 7 }
  expect Demand.daily.load_at(midnight + 18 * 60) == Load { mw: 80, mvar: 30 }
  expect Demand.daily.load_at(midnight + 1439) == Load { mw: 41, mvar: 11 }
}
