// Compares the replies to three callers with a plain model of README.md's protocol. It covers what
// the proofs stop short of: the words of each request, the code of each refusal and each point's
// value. The model uses none of the server's own code or types.
import sim
import tasks

with Shared = state.new()

// ## What can happen

type Person = ann | bob | cy
type Name = t1 | t2 | t3 | group | c1 | c2 | c3 | controller
type Transformer = t1 | t2 | t3
type Capacitor = c1 | c2 | c3
type Stepper = t1 | t2 | t3 | group
type Direction = raise | lower
type Switching = open | close
type Mode = automatic | manual
type Seconds = Int where 1 <= it <= 10

// The ends of a band that callers ask for, in rising order.
table End    | written: Str | shown: Str {
  too_low    | "29.99"      | ""
  lowest     | "30"         | "30.00"
  usual_low  | "32.5"       | "32.50"
  usual_high | "33.50"      | "33.50"
  higher     | "33.51"      | "33.51"
  highest    | "36.0"       | "36.00"
  too_high   | "36.01"      | ""
}

type After = zero | one | too_high
type Naming = no_run | this_run | another_run

// Who sends an operate, and whether a select of its device goes just before.
data Operator { person: Person, selects_first: Bool }

type Event =
  | select(Person, Name)
  | cancel(Person, Name)
  | step(Operator, Stepper, Direction)
  | switch_transformer(Operator, Transformer, Switching)
  | switch_capacitor(Operator, Capacitor, Switching)
  | set_mode(Operator, Mode)
  | set_band(Operator, low: End, high: End)
  | poll(Person)
  | reports(Person, After, Naming)
  | hang_up(Person)
  | jam(Transformer, Bool)
  | trip(Transformer)
  | sleep(Seconds)
  | tick(Seconds)

fn named(word: Str) -> Name { Name.from_name(word) else panic("that isn't a device") }

// The transformers that a device's selection holds.
fn Name.transformers(self) -> List<Int> {
  match self {
    :t1 => [0]
    :t2 => [1]
    :t3 => [2]
    :group => [0, 1, 2]
    else => []
  }
}

// ## The model

// Places are in quarter taps, since a mechanism covers one of those a second.
data Motor { at: Int = 0, target: Int = 0, is_jammed: Bool = false }

fn Motor.is_stuck(self) -> Bool { @is_jammed and 1 <= (@target - @at).abs() <= 2 }

// The last whole or half tap that it passed.
fn Motor.tap(self) -> F64 { F64(@at - (@target - @at).sign() * (@at % 2).abs()) / 4.0 }

fn Motor.drive(self) -> Str {
  if @is_stuck() { return "stuck" }
  if @target > @at { "raising" } else if @target < @at { "lowering" } else { "idle" }
}

fn amps(taps: [F64], in_service: [Int]) -> List<F64> {
  var currents = List.filled(3, 0.0)
  for at in in_service {
    for other in in_service {
      currents[at] += 72.0 * (taps[at] - taps[other]) / F64(in_service.size)
    }
  }

  currents
}

data Hold { person: Person, name: Name, until: Int }

data Model {
  now: Int = 0,
  holds: List<Hold> = [],
  motors: List<Motor> = List.filled(3, Motor {}),
  in_service: List<Int> = [0, 1, 2],
  closed_capacitors: Set<Name> = Set(),
  mode: Mode = :automatic,
  band: (End, End) = (:usual_low, :usual_high),
  told_run: Set<Person> = Set(),
}

fn Model.reports(edit self, person: Person, after: After, naming: Naming) -> Text {
  if naming is :another_run { return "other_run" }
  if naming is :no_run and after is not :zero and not @told_run.has(person) { return "run_needed" }
  if after is :too_high { return "no_such_report" }  // Taking control made report 1.
  @told_run.add(person)
  "ok"
}

fn Model.select(edit self, person: Person, name: Name) -> Text {
  for hold in @holds {
    shares_equipment =
      hold.name == name or name.transformers().any(at => hold.name.transformers().has(at))
    if hold.person != person and shares_equipment { return "selected_by_other" }
  }

  _ = @cancel(person, name)
  @holds.push(Hold { person, name, until: @now + 10 })
  "ok"
}

fn Model.cancel(edit self, person: Person, name: Name) -> Text {
  at = @holds.find_where(hold => hold.person == person and hold.name == name)
    else return "not_selected"
  @holds.remove(at)
  "ok"
}

fn Model.step(edit self, person: Person, name: Name, direction: Direction) -> Text {
  if @cancel(person, name) != "ok" { return "not_selected" }
  is_out = name.transformers() is [at] and not @in_service.has(at)
  if @mode is :automatic and not is_out { return "automatic_mode" }

  movers = if name is :group { @in_service.sorted() } else { name.transformers() }
  if movers.is_empty() { return "none_in_service" }

  var started = copy @motors
  for at in movers {
    edit motor = started[at]
    if motor.is_stuck() { return "stuck" }
    if motor.at != motor.target { return "moving" }
    motor.target += if direction is :raise { 4 } else { -4 }
    if motor.target.abs() > 8 * 4 { return "end_of_range" }
  }

  if could_pass_limit(started, @in_service) { return "circulating_limit" }
  @motors = started
  "ok"
}

fn Model.switch_transformer(edit self, person: Person, at: Int, switching: Switching) -> Text {
  if @cancel(person, Name.all[at]) != "ok" { return "not_selected" }
  if @in_service.has(at) == (switching is :close) { return "already_so" }
  if @motors[at].drive() is "raising" | "lowering" { return "moving" }
  if switching is :close {
    if @motors[at].is_stuck() { return "stuck" }
    if could_pass_limit(@motors, @in_service + [at]) { return "circulating_limit" }
    @in_service.push(at)
  } else {
    if @in_service == [at] { return "last_in_service" }
    @in_service.retain(other => other != at)
  }

  "ok"
}

fn Model.switch_capacitor(edit self, person: Person, name: Name, switching: Switching) -> Text {
  if @cancel(person, name) != "ok" { return "not_selected" }
  if @mode is :automatic { return "automatic_mode" }
  if @closed_capacitors.has(name) == (switching is :close) { return "already_so" }
  if switching is :close {
    @closed_capacitors.add(name)
  } else {
    @closed_capacitors.swap_remove(name)
  }

  "ok"
}

fn Model.set_mode(edit self, person: Person, mode: Mode) -> Text {
  if @cancel(person, :controller) != "ok" { return "not_selected" }
  if @mode == mode { return "already_so" }
  @mode = mode
  "ok"
}

fn Model.set_band(edit self, person: Person, low: End, high: End) -> Text {
  if low is :too_low or high is :too_high or Int(low) >= Int(high) { return "bad_number" }
  if @cancel(person, :controller) != "ok" { return "not_selected" }
  if @band == (low, high) { return "already_so" }
  @band = (low, high)
  "ok"
}

fn could_pass_limit(motors: [Motor], in_service: [Int]) -> Bool {
  ends = motors.map(motor => [motor.tap(), F64(motor.target) / 4.0])
  for mix in 0..8 {
    taps = [ends[0][mix % 2], ends[1][mix / 2 % 2], ends[2][mix / 4]]
    if amps(taps, in_service).any(each => each.abs() > 100.0) { return true }
  }

  false
}

fn Model.poll_lines(self) -> List<Text> {
  var lines: List<Text> = [
    "controller.mode {@mode.name}",
    "controller.low_kv {@band.0.shown}",
    "controller.high_kv {@band.1.shown}",
  ]
  currents = amps(@motors.map(motor => motor.tap()), @in_service)
  for at, motor in @motors {
    lines.push("t{at + 1}.tap {motor.tap()}")
    lines.push("t{at + 1}.drive {motor.drive()}")
    lines.push("t{at + 1}.circulating_amps {currents[at]}")
    lines.push("t{at + 1}.breaker {if @in_service.has(at) { "closed" } else { "open" }}")
  }

  for name in [Name.c1, :c2, :c3] {
    lines.push("{name.name}.breaker {if @closed_capacitors.has(name) { "closed" } else { "open" }}")
  }

  lines
}

// ## The server beside the model

fn connect() -> Session {
  Session { caller: shared_state.change(Shared, (state, _) => state.connect()) }
}

fn reports_line(after: After, naming: Naming, run: Run) -> Text {
  number = match after {
    :zero => 0
    :one => 1
    :too_high => 1_000_000
  }

  match naming {
    :no_run => "reports {number}"
    :this_run => "reports {number} {run.name}"
    :another_run => "reports {number} {Run().name}"
  }
}

// Returns "ok" or the code of the error.
fn Session.outcome(edit self, line: Str, run: Run) -> Text {
  _ = answer(edit self, protocol.parse(line), run) catch refusal { return refusal.name }
  "ok"
}

type Trial { run: Run, callers: List<Session>, model: Model = Model {} }

fn Trial.ask(edit self, person: Person, line: Str) -> Text {
  @callers[Int(person)].outcome(line, @run)
}

fn Trial.select(edit self, person: Person, name: Name) {
  expect @ask(person, "select {name.name}") == @model.select(person, name)
}

// Returns the server's answer to the operate, which the model hasn't been given yet.
fn Trial.operate(edit self, operator: Operator, name: Name, action: Str) -> Text {
  if operator.selects_first { @select(operator.person, name) }
  @ask(operator.person, "operate {name.name} {action}")
}

fn Trial.apply(edit self, event: Event) {
  match event {
    :select(person, name) => @select(person, name)
    :cancel(person, name) =>
      expect @ask(person, "cancel {name.name}") == @model.cancel(person, name)
    :step(operator, stepper, direction) => {
      reply = @operate(operator, named(stepper.name), direction.name)
      expect reply == @model.step(operator.person, named(stepper.name), direction)
    }
    :switch_transformer(operator, transformer, switching) => {
      reply = @operate(operator, named(transformer.name), switching.name)
      expect reply == @model.switch_transformer(operator.person, Int(transformer), switching)
    }
    :switch_capacitor(operator, capacitor, switching) => {
      reply = @operate(operator, named(capacitor.name), switching.name)
      expect reply == @model.switch_capacitor(operator.person, named(capacitor.name), switching)
    }
    :set_mode(operator, mode) => {
      reply = @operate(operator, :controller, mode.name)
      expect reply == @model.set_mode(operator.person, mode)
    }
    :set_band(operator, low, high) => {
      reply = @operate(operator, :controller, "band {low.written} {high.written}")
      expect reply == @model.set_band(operator.person, low, high)
    }
    :poll(person) => {
      expect @ask(person, "poll") == "ok"
      @model.told_run.add(person)
    }
    :reports(person, after, naming) => {
      reply = @ask(person, reports_line(after, naming, @run))
      expect reply == @model.reports(person, after, naming)
    }
    :hang_up(person) => {
      @callers[Int(person)] = connect()  // This ends the old session.
      @model.told_run.swap_remove(person)
      @model.holds.retain(hold => hold.person != person)
    }
    :jam(transformer, is_jammed) => {
      verb = if is_jammed { "stick" } else { "free" }
      expect @ask(:ann, "{verb} {transformer.name}") == "ok"
      @model.motors[Int(transformer)].is_jammed = is_jammed
    }
    :trip(transformer) => {
      expect @ask(:ann, "trip {transformer.name}") == "ok"
      @model.in_service.retain(at => at != Int(transformer))
    }
    :sleep(seconds) => @sleep(seconds)
    :tick(seconds) => for _ in 0..seconds { @tick() }
  }
}

// Real time passes, which ends selections.
fn Trial.sleep(edit self, seconds: Seconds) {
  _ = tasks.sleep(1s * seconds)
  @model.now += seconds
  now = @model.now
  @model.holds.retain(hold => hold.until > now)
}

// A simulated second passes. The model has no controller, so that only happens in manual mode.
fn Trial.tick(edit self) {
  if @model.mode is :automatic { return }

  shared_state.change(Shared, (state, _) => state.tick())
  for edit motor in @model.motors {
    if not motor.is_stuck() { motor.at += (motor.target - motor.at).sign() }
  }
}

// The model has no circuit, so it leaves out a poll's header and its points up to `bus.kv`.
const unmodeled_poll_lines = 8

fn expect_agreement(events: [Event]) {
  var trial = Trial { run: Run(), callers: [connect(), connect(), connect()] }, onlooker = connect()
  for event in events {
    trial.apply(event)
    poll = answer(edit onlooker, :poll, trial.run)
    expect poll.lines()[unmodeled_poll_lines..].join("\n") == trial.model.poll_lines().join("\n")
  }
}

// ## The tests

fn sent_by(person: Person, selects_first: Bool = true) -> Operator {
  Operator { person, selects_first }
}

const take_control: List<Event> = [:set_mode(sent_by(:ann), :manual)]

// Nothing moves in automatic mode, so each random run is also tried without its changes of mode.
fn expect_agreement_on_drawn(events: [Event]) {
  expect_agreement(
    take_control + each(copy events, events.filter(event => event is not :set_mode(_, _)))
  )
}

test "three callers get the replies that a plain model gives" (events: List<Event>) {
  expect_agreement_on_drawn(events)
}

// Most random runs soon lose a transformer.
test "they also get them with all three kept in service" (events: List<Event>) {
  kept = events.filter(event => event is not :trip(_) | :switch_transformer(_, _, _))
  expect_agreement_on_drawn(kept)
}

// Few random runs get this far.
test "each device agrees with the model all the way to its limit" {
  (bob, cy) = (sent_by(:bob), sent_by(:cy))
  var pairs = List<(Event, Event)>()
  for stepper in Stepper.all {
    for to in Direction.all {
      pairs.push((:step(bob, stepper, to), :step(cy, stepper, to)))
    }
  }

  for one in Capacitor.all {
    for to in Switching.all {
      pairs.push((:switch_capacitor(bob, one, to), :switch_capacitor(cy, one, to)))
    }
  }

  for mode in Mode.all { pairs.push((:set_mode(bob, mode), :set_mode(cy, mode))) }

  (from_bob, from_cy) = each(pairs)
  var events = take_control
  for _ in 0..9 { events.extend([from_bob, :tick(3), from_cy, :tick(1)]) }
  expect_agreement(events)
}

// Few random runs get this far either.
test "a close agrees with the model at each distance, whatever is moving or stuck" {
  close: Event = :switch_transformer(sent_by(:cy), :t2, :close)
  var events = take_control + [:switch_transformer(sent_by(:cy), :t2, :open)]
  if each(true, false) { events.push(:trip(:t3)) }
  for _ in 0..each(0..=3) { events.extend([:step(sent_by(:bob), :t2, :raise), :tick(4)]) }

  events.push(:jam(each(:t1, :t2), true))
  events.push(:step(sent_by(:bob), each(:t1, :t2, :group), each(Direction.all)))
  expect_agreement(events + [close, :tick(2), close, :tick(2), close])
}

test "each band agrees with the model in either mode, whoever asks and however late" {
  (low, high) = (each(End.all), each(End.all))
  expect_agreement(
    take_control + [
      :set_mode(sent_by(:ann), each(Mode.all)),
      :select(:bob, :controller),
      :set_band(sent_by(:cy), low, high),
      :sleep(each(9, 10)),
      :set_band(sent_by(:bob, selects_first: false), low, high),
      :set_band(sent_by(:bob, selects_first: false), :lowest, :highest),
    ]
  )
}

test "a session that's stopped by a panic or a limit releases its selections" {
  why: tasks.StopReason = each(:panic, :memory)
  run = Run()
  sim.allow_panics(1)
  tasks.isolated(limits: options.limits, () => {
    var session = connect()
    expect session.outcome("select t1", run) == "ok"
    if why is :panic { panic("a bug") }
    _ = session.outcome("x".repeat(2 << 20), run)
    panic("the limit wasn't reached")
  }) catch report {
    expect report.reason == why
  }

  var other = connect()
  expect other.outcome("select t1", run) == "ok"
}
