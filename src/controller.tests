const raise: Command = :step(:together, :raise)
const lower: Command = :step(:together, :lower)

// How many seconds after its next turn it's given the command, if it keeps wanting it.
fn Controller.seconds_until(edit self, command: Command) -> Int {
  var seconds = 0
  while @consider(command) is none { seconds += 1 }
  seconds
}

test "a new band lasts through changes of mode, and doesn't start the wait again" {
  var controller = Controller()
  for _ in 0..6 { expect controller.consider(raise) is none }
  controller.set_band(Band { low: 34, high: 35 })
  expect controller.seconds_until(raise) == 4

  controller.set_mode(:manual)
  controller.set_mode(:automatic)
  expect controller.band == Band { low: 34, high: 35 }
}

test "the wait starts again after a move, a change of mind or a spell in manual mode" {
  var controller = Controller()
  expect controller.seconds_until(raise) == 10
  expect controller.seconds_until(raise) == 10

  for _ in 0..10 { expect controller.consider(raise) is none }
  expect controller.seconds_until(lower) == 10

  for _ in 0..10 { expect controller.consider(raise) is none }
  controller.set_mode(:manual)
  controller.set_mode(:automatic)
  expect controller.seconds_until(raise) == 10
}

test "the wait runs on through any moves the same way, and gives the one that's wanted last" {
  ups: List<Command> = [raise, :step(:one(:t2), :raise), :switch_capacitor(:c1, :closed)]
  downs: List<Command> = [lower, :step(:one(:t2), :lower), :switch_capacitor(:c1, :open)]
  moves = each(ups, downs)
  var controller = Controller()
  for second in 0..10 { expect controller.consider(moves[second % 3]) is none }
  last = each(moves)
  expect controller.consider(last) == last
}
