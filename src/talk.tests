// Compares the replies to three callers with a plain model of README.md's protocol. It covers what
// the proofs stop short of: the words of each request, the code of each refusal and each point's
// value. The model uses none of the server's own code or types.
import sim
import tasks

with Shared = state.new()

type Person = ann | bob | cy
type Name = t1 | t2 | t3 | group | c1 | c2 | c3 | controller
type Transformer = t1 | t2 | t3
type Seconds = Int where 1 <= it <= 10

// The ends of a band that callers ask for, in rising order.
table End    | written: Str | shown: Str {
  too_low    | "29.99"      | ""
  lowest     | "30"         | "30.00"
  usual_low  | "32.5"       | "32.50"
  usual_high | "33.50"      | "33.50"
  higher     | "33.51"      | "33.51"
  highest    | "36.0"       | "36.00"
  too_high   | "36.01"      | ""
}

type After = zero | one | too_high
type Naming = no_run | this_run | another_run

type Event =
  | select(Person, Name)
  | cancel(Person, Name)
  | operate(Person, Name, is_up: Bool)
  | select_and_operate(Person, Name, is_up: Bool)
  | switch(Person, Transformer, is_close: Bool, selects_first: Bool)
  | set_band(Person, low: End, high: End, selects_first: Bool)
  | poll(Person)
  | reports(Person, After, Naming)
  | hang_up(Person)
  | jam(Transformer, Bool)
  | trip(Transformer)
  | sleep(Seconds)
  | tick(Seconds)

// The transformers that a device's selection holds.
fn Name.transformers(self) -> List<Int> {
  match self {
    :t1 => [0]
    :t2 => [1]
    :t3 => [2]
    :group => [0, 1, 2]
    else => []
  }
}

table action(name: Name, is_up: Bool) -> Str {
  :controller       | true  => "manual"
  :controller       | false => "automatic"
  :c1 or :c2 or :c3 | true  => "close"
  :c1 or :c2 or :c3 | false => "open"
  _                 | true  => "raise"
  _                 | false => "lower"
}

// Places are in quarter taps, since a mechanism covers one of those a second.
data Motor { at: Int = 0, target: Int = 0, is_jammed: Bool = false }

fn Motor.is_stuck(self) -> Bool { @is_jammed and 1 <= (@target - @at).abs() <= 2 }

// The last whole or half tap that it passed.
fn Motor.tap(self) -> F64 { F64(@at - (@target - @at).sign() * (@at % 2).abs()) / 4.0 }

fn Motor.drive(self) -> Str {
  if @is_stuck() { return "stuck" }
  if @target > @at { "raising" } else if @target < @at { "lowering" } else { "idle" }
}

fn amps(taps: [F64], in_service: [Int]) -> List<F64> {
  var currents = List.filled(3, 0.0)
  for at in in_service {
    for other in in_service {
      currents[at] += 72.0 * (taps[at] - taps[other]) / F64(in_service.size)
    }
  }

  currents
}

data Hold { person: Person, name: Name, until: Int }

data Model {
  now: Int = 0,
  holds: List<Hold> = [],
  motors: List<Motor> = List.filled(3, Motor {}),
  in_service: List<Int> = [0, 1, 2],
  switched_on: Set<Name> = Set(),  // The closed capacitors, and the controller if it's in manual.
  band: (End, End) = (:usual_low, :usual_high),
  told_run: Set<Person> = Set(),
}

fn Model.reports(edit self, person: Person, after: After, naming: Naming) -> Text {
  if naming is :another_run { return "other_run" }
  if naming is :no_run and after is not :zero and not @told_run.has(person) { return "run_needed" }
  if after is :too_high { return "no_such_report" }  // Taking control made report 1.
  @told_run.add(person)
  "ok"
}

fn Model.select(edit self, person: Person, name: Name) -> Text {
  for hold in @holds {
    shares_equipment =
      hold.name == name or name.transformers().any(at => hold.name.transformers().has(at))
    if hold.person != person and shares_equipment { return "selected_by_other" }
  }

  _ = @cancel(person, name)
  @holds.push(Hold { person, name, until: @now + 10 })
  "ok"
}

fn Model.cancel(edit self, person: Person, name: Name) -> Text {
  at = @holds.find_where(hold => hold.person == person and hold.name == name)
    else return "not_selected"
  @holds.remove(at)
  "ok"
}

fn Model.operate(edit self, person: Person, name: Name, is_up: Bool) -> Text {
  if @cancel(person, name) != "ok" { return "not_selected" }
  is_out = name.transformers() is [at] and not @in_service.has(at)
  needs_manual = name is not :controller and not is_out
  if needs_manual and not @switched_on.has(:controller) { return "automatic_mode" }
  if name is :group and @in_service.is_empty() { return "none_in_service" }
  if name is :group { return @step(@in_service.sorted(), is_up) }
  if not name.transformers().is_empty() { return @step(name.transformers(), is_up) }
  if @switched_on.has(name) == is_up { return "already_so" }
  if is_up { @switched_on.add(name) } else { @switched_on.swap_remove(name) }
  "ok"
}

fn Model.step(edit self, transformers: [Int], is_up: Bool) -> Text {
  var started = copy @motors
  for at in transformers {
    edit motor = started[at]
    if motor.is_stuck() { return "stuck" }
    if motor.at != motor.target { return "moving" }
    motor.target += if is_up { 4 } else { -4 }
    if motor.target.abs() > 8 * 4 { return "end_of_range" }
  }

  if could_pass_limit(started, @in_service) { return "circulating_limit" }
  @motors = started
  "ok"
}

fn Model.switch(edit self, person: Person, at: Int, is_close: Bool) -> Text {
  if @cancel(person, Name.all[at]) != "ok" { return "not_selected" }
  if @in_service.has(at) == is_close { return "already_so" }
  if @motors[at].drive() is "raising" | "lowering" { return "moving" }
  if is_close {
    if @motors[at].is_stuck() { return "stuck" }
    if could_pass_limit(@motors, @in_service + [at]) { return "circulating_limit" }
    @in_service.push(at)
  } else {
    if @in_service == [at] { return "last_in_service" }
    @in_service.retain(other => other != at)
  }

  "ok"
}

fn Model.set_band(edit self, person: Person, low: End, high: End) -> Text {
  if low is :too_low or high is :too_high or Int(low) >= Int(high) { return "bad_number" }
  if @cancel(person, :controller) != "ok" { return "not_selected" }
  if @band == (low, high) { return "already_so" }
  @band = (low, high)
  "ok"
}

fn could_pass_limit(motors: [Motor], in_service: [Int]) -> Bool {
  ends = motors.map(motor => [motor.tap(), F64(motor.target) / 4.0])
  for mix in 0..8 {
    taps = [ends[0][mix % 2], ends[1][mix / 2 % 2], ends[2][mix / 4]]
    if amps(taps, in_service).any(each => each.abs() > 100.0) { return true }
  }

  false
}

fn Model.poll_lines(self) -> List<Text> {
  mode = if @switched_on.has(:controller) { "manual" } else { "automatic" }
  var lines: List<Text> = [
    "controller.mode {mode}",
    "controller.low_kv {@band.0.shown}",
    "controller.high_kv {@band.1.shown}",
  ]
  currents = amps(@motors.map(motor => motor.tap()), @in_service)
  for at, motor in @motors {
    lines.push("t{at + 1}.tap {motor.tap()}")
    lines.push("t{at + 1}.drive {motor.drive()}")
    lines.push("t{at + 1}.circulating_amps {currents[at]}")
    lines.push("t{at + 1}.breaker {if @in_service.has(at) { "closed" } else { "open" }}")
  }

  for name in [Name.c1, :c2, :c3] {
    lines.push("{name.name}.breaker {if @switched_on.has(name) { "closed" } else { "open" }}")
  }

  lines
}

fn connect() -> Session {
  Session { caller: shared_state.change(Shared, (state, _) => state.connect()) }
}

fn reports_line(after: After, naming: Naming, run: Run) -> Text {
  number = match after {
    :zero => 0
    :one => 1
    :too_high => 1_000_000
  }

  match naming {
    :no_run => "reports {number}"
    :this_run => "reports {number} {run.name}"
    :another_run => "reports {number} {Run().name}"
  }
}

// Returns "ok" or the code of the error.
fn Session.outcome(edit self, line: Str, run: Run) -> Text {
  _ = answer(edit self, protocol.parse(line), run) catch refusal { return refusal.name }
  "ok"
}

fn expect_agreement(events: [Event]) {
  run = Run()
  var model = Model {}, callers = [connect(), connect(), connect()], onlooker = connect()
  for event in events {
    if event is :select(person, name) | :select_and_operate(person, name, _) {
      expect callers[Int(person)].outcome("select {name.name}", run) == model.select(person, name)
    }

    match event {
      :select(_, _) => {}
      :cancel(person, name) =>
        expect callers[Int(person)].outcome("cancel {name.name}", run) == model.cancel(person, name)
      :operate(person, name, is_up) | :select_and_operate(person, name, is_up) => {
        line = "operate {name.name} {action(name, is_up)}"
        expect callers[Int(person)].outcome(line, run) == model.operate(person, name, is_up)
      }
      :switch(person, transformer, is_close, selects_first) => {
        edit caller = callers[Int(person)]
        name = Name.all[Int(transformer)]
        if selects_first {
          expect caller.outcome("select {name.name}", run) == model.select(person, name)
        }

        line = "operate {name.name} {if is_close { "close" } else { "open" }}"
        expect caller.outcome(line, run) == model.switch(person, Int(transformer), is_close)
      }
      :set_band(person, low, high, selects_first) => {
        edit caller = callers[Int(person)]
        if selects_first {
          expect caller.outcome("select controller", run) == model.select(person, :controller)
        }

        line = "operate controller band {low.written} {high.written}"
        expect caller.outcome(line, run) == model.set_band(person, low, high)
      }
      :poll(person) => {
        expect callers[Int(person)].outcome("poll", run) == "ok"
        model.told_run.add(person)
      }
      :reports(person, after, naming) => {
        line = reports_line(after, naming, run)
        expect callers[Int(person)].outcome(line, run) == model.reports(person, after, naming)
      }
      :hang_up(person) => {
        callers[Int(person)] = connect()  // This ends the old session.
        model.told_run.swap_remove(person)
        model.holds.retain(hold => hold.person != person)
      }
      :jam(transformer, is_jammed) => {
        verb = if is_jammed { "stick" } else { "free" }
        expect callers[0].outcome("{verb} {transformer.name}", run) == "ok"
        model.motors[Int(transformer)].is_jammed = is_jammed
      }
      :trip(transformer) => {
        expect callers[0].outcome("trip {transformer.name}", run) == "ok"
        model.in_service.retain(at => at != Int(transformer))
      }
      :sleep(seconds) => {
        _ = tasks.sleep(1s * seconds)
        model.now += seconds
        now = model.now
        model.holds.retain(hold => hold.until > now)
      }
      // The model has no controller, so its station only runs in manual mode.
      :tick(seconds) => if model.switched_on.has(:controller) {
        for _ in 0..seconds {
          shared_state.change(Shared, (state, _) => state.tick())
          for edit motor in model.motors {
            if not motor.is_stuck() { motor.at += (motor.target - motor.at).sign() }
          }
        }
      }
    }

    expect answer(edit onlooker, :poll, run).lines()[8..].join("\n")
      == model.poll_lines().join("\n")
  }
}

const take_control: List<Event> = [:select_and_operate(:ann, :controller, true)]

test "three callers get the replies that a plain model gives" (events: List<Event>) {
  expect_agreement(take_control + events)
}

// Most random runs soon lose a transformer.
test "they also get them with all three kept in service" (events: List<Event>) {
  kept = events.filter(event => event is not :trip(_) | :switch(_, _, _, _))
  expect_agreement(take_control + kept)
}

// Few random runs get this far.
test "each device agrees with the model all the way to its limit" {
  name = each(Name.all)
  is_up = each(true, false)
  var events = take_control
  for _ in 0..9 {
    events.extend([
      :select_and_operate(:bob, name, is_up),
      :tick(3),
      :select_and_operate(:cy, name, is_up),
      :tick(1),
    ])
  }

  expect_agreement(events)
}

// Few random runs get this far either.
test "a close agrees with the model at each distance, whatever is moving or stuck" {
  close: Event = :switch(:cy, :t2, true, true)
  var events = take_control + [:switch(:cy, :t2, false, true)]
  if each(true, false) { events.push(:trip(:t3)) }
  for _ in 0..each(0..=3) {
    events.extend([:select_and_operate(:bob, :t2, true), :tick(4)])
  }

  events.push(:jam(each(:t1, :t2), true))
  events.push(:select_and_operate(:bob, each(:t1, :t2, :group), each(true, false)))
  expect_agreement(events + [close, :tick(2), close, :tick(2), close])
}

test "each band agrees with the model in either mode, whoever asks and however late" {
  (low, high) = (each(End.all), each(End.all))
  expect_agreement(
    take_control + [
      :select_and_operate(:ann, :controller, each(true, false)),
      :select(:bob, :controller),
      :set_band(:cy, low, high, true),
      :sleep(each(9, 10)),
      :set_band(:bob, low, high, false),
      :set_band(:bob, :lowest, :highest, false),
    ]
  )
}

test "a session that's stopped by a panic or a limit releases its selections" {
  why: tasks.StopReason = each(:panic, :memory)
  run = Run()
  sim.allow_panics(1)
  tasks.isolated(limits: options.limits, () => {
    var session = connect()
    expect session.outcome("select t1", run) == "ok"
    if why is :panic { panic("a bug") }
    _ = session.outcome("x".repeat(2 << 20), run)
    panic("the limit wasn't reached")
  }) catch report {
    expect report.reason == why
  }

  var other = connect()
  expect other.outcome("select t1", run) == "ok"
}
