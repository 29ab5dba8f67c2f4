fn collapses(readings: [Reading]) -> Bool {
  var watch = Watch()
  for reading in readings { watch.sample(reading) }
  watch.is_collapsing()
}

fn steady(kv: Reading, seconds: Size) -> List<Reading> { List.filled(seconds, kv) }

test "a voltage under 90% is collapsing, however slowly it got there" {
  expect not collapses([118.80])
  expect collapses([118.80, 118.79])
}

test "a fall of over 5% within ten seconds is collapsing, however high it began" {
  expect not collapses([140, 133.40])
  expect collapses([140, 133.39])
  expect collapses(steady(140, 1) + steady(137, 9) + steady(133, 1))
  expect not collapses(steady(140, 1) + steady(137, 10) + steady(133, 1))
  expect not collapses([120, 140])
}

test "recovery takes thirty healthy seconds in a row" {
  dip = steady(100, 1) + steady(132, 29)
  expect collapses(dip) and collapses(dip + dip)
  expect not collapses(dip + steady(132, 1))
}
