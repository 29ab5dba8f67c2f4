fn Mechanism.positions_over(edit self, seconds: Size) -> List<Int> {
  var positions = List<Int>()
  for _ in 0..seconds {
    @advance()
    positions.push(@position())
  }

  positions
}

test "a step takes four seconds, and no other can start meanwhile" {
  var mechanism = Mechanism()
  mechanism.start(:lower)
  expect mechanism.drive() == :lowering and mechanism.destination() == -1
  expect mechanism.start(each(Direction.all)) fails :moving
  expect mechanism.positions_over(5) == [0, -1, -1, -2, -2]
  expect mechanism.drive() == :idle
}

test "a jammed mechanism stops halfway, and finishes its step once it's freed" {
  var mechanism = Mechanism()
  mechanism.set_jammed(true)
  mechanism.start(:raise)
  expect mechanism.positions_over(6) == [0, 1, 1, 1, 1, 1]
  expect mechanism.start(each(Direction.all)) fails :stuck

  mechanism.set_jammed(false)
  expect mechanism.drive() == :raising
  expect mechanism.positions_over(3) == [1, 2, 2]
}

test "a mechanism stops at each end of the winding" {
  var top = Mechanism { tap: 8 }, bottom = Mechanism { tap: -8 }
  expect top.start(:raise) fails :end_of_range
  expect bottom.start(:lower) fails :end_of_range
  top.start(:lower)
  bottom.start(:raise)
  expect (top.destination(), bottom.destination()) == (7, -7)
}
