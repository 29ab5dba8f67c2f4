// The motor drive that moves one transformer from tap to tap.
import ./refusal { Refusal }

const highest_tap = 8
const step_seconds = 4
const halfway_seconds = 2

pub type Tap = Int where -highest_tap <= it <= highest_tap

// A place along the winding. An odd one is halfway between two taps.
pub type HalfTaps = Int where -2 * highest_tap <= it <= 2 * highest_tap

pub table Direction | sign: Int {
  raise             | 1
  lower             | -1
}

pub type Drive = idle | raising | lowering | stuck

type Progress = Int where 0 <= it < step_seconds
data Step { direction: Direction, seconds: Progress = 0 }

pub type Mechanism {
  tap: Tap = 0,  // The last tap that it reached.
  step: Step? = none,
  pub readonly is_jammed: Bool = false,  // If so, it can't get past the middle of a step.
} where if step is some(current) { Tap.of(tap + current.direction.sign) is not none }

pub fn Mechanism.new() -> Mechanism { Mechanism {} }

pub fn Mechanism.position(self) -> HalfTaps {
  step = @step else return 2 * @tap
  if step.seconds >= halfway_seconds { 2 * @tap + step.direction.sign } else { 2 * @tap }
}

// The tap that it will rest on if it's given no more commands, and isn't jammed.
pub fn Mechanism.destination(self) -> Tap {
  if @step is some(step) { @tap + step.direction.sign } else { @tap }
}

pub fn Mechanism.drive(self) -> Drive {
  step = @step else return :idle
  if @is_jammed and step.seconds >= halfway_seconds { return :stuck }
  match step.direction {
    :raise => :raising
    :lower => :lowering
  }
}

pub spec fn Mechanism.can_step(self, direction: Direction) -> Bool {
  @drive() is :idle and @destination() != if direction is :raise { 8 } else { -8 }
}

pub fn Mechanism.start(edit self, direction: Direction) {
  claim succeeds == (old self).can_step(direction)
  claim @position() == (old self).position()

  match @drive() {
    :stuck => fail Refusal.stuck
    :raising | :lowering => fail Refusal.moving
    :idle => if Tap.of(@tap + direction.sign) is none { fail Refusal.end_of_range }
  }

  @step = Step { direction }
}

pub fn Mechanism.set_jammed(edit self, is_jammed: Bool) { @is_jammed = is_jammed }

// ## The passing of time

// How long it has to run to reach its destination.
pub spec fn Mechanism.seconds_left(self) -> Int {
  if @step is some(step) { 4 - step.seconds } else { 0 }
}

// What a second does to a mechanism. If it's stuck or idle, it stays put. Otherwise it's a second
// nearer to arriving, and has moved half a tap toward its destination or not at all.
pub spec fn ran_a_second(before: Mechanism, after: Mechanism) -> Bool {
  if before.drive() is :stuck | :idle { return after == before }

  moved = after.position() - before.position()
  half_a_tap = if 2 * before.destination() > before.position() { 1 } else { -1 }
  (moved == 0 or moved == half_a_tap)
    and after.destination() == before.destination()
    and after.is_jammed == before.is_jammed
    and after.seconds_left() == before.seconds_left() - 1
}

// What `drive` says can be trusted, since other claims are worded with it.
pub proof fn drive_is_truthful(mechanism: Mechanism) {
  spec to_go = 2 * mechanism.destination() - mechanism.position()

  claim (mechanism.drive() is :idle) == (to_go == 0)
  claim (mechanism.drive() is :idle) == (mechanism.seconds_left() == 0)
  claim (mechanism.drive() is :stuck) == (mechanism.is_jammed and (to_go == 1 or to_go == -1))
  claim if mechanism.drive() is :raising { 1 <= to_go <= 2 }
  claim if mechanism.drive() is :lowering { -2 <= to_go <= -1 }
}

// Lets one second pass.
pub fn Mechanism.advance(edit self) {
  claim ran_a_second(old self, self)

  step = @step else return
  if @drive() is :stuck { return }
  if Progress.of(step.seconds + 1) is some(seconds) {
    @step = Step { ..step, seconds }
  } else {
    self = Mechanism { ..self, tap: @destination(), step: none }
  }
}
