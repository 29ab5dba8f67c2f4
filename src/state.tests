type Seconds = Int where 0 <= it <= 30
type Event = operate(Command) | disturb(Disturbance) | wait(Seconds)

fn State.apply(edit self, event: Event) {
  match event {
    :operate(command) => {
      caller = @connect()
      @select(caller, command.device(), Clock.monotonic())
      _ = @operate(caller, command, Clock.monotonic())
    }
    :disturb(disturbance) => @disturb(Caller(0), disturbance)
    :wait(seconds) => for _ in 0..seconds { @tick() }
  }
}

fn State.picture(self) -> Map<Text, Text> {
  Map.of(points.scan(@station), point => (point.name, point.value))
}

test "a caller who follows the reports sees just what a poll does" (events: List<Event>) {
  var state = State {}, seen = 0
  var picture = state.picture()
  for event in events {
    state.apply(event)
    while seen < state.reports.latest {
      for report in state.reports.after(seen).reports {
        expect report.number == seen + 1
        expect picture.get(report.point.name) != report.point.value
        picture[report.point.name] = report.point.value
        seen = report.number
      }
    }

    expect picture == state.picture()
  }
}
