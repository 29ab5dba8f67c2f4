// The automatic controller's mode, band and delay. policy.stet decides what it should do.
import ./band { Band }
import ./device { Command, Mode }
import ./refusal { Refusal }

// A brief swing in voltage isn't worth the wear on a mechanism.
const delay_seconds = 10

pub type Controller {
  pub readonly mode: Mode = :automatic,
  pub readonly band: Band = band.standard,
  pending: Command? = none,
  seconds_pending: Int = 0,
}

pub fn Controller.new() -> Controller { Controller {} }

pub fn Controller.set_mode(edit self, mode: Mode) {
  if mode == @mode { fail Refusal.already_so }
  self = Controller { mode, band: @band }
}

// The delay runs on, since the same command may still be wanted.
pub fn Controller.set_band(edit self, to: Band) {
  if to == @band { fail Refusal.already_so }
  @band = to
}

// Takes the command that's wanted this second, and returns it once it's been wanted for long
// enough.
pub fn Controller.consider(edit self, wanted: Command?) -> Command? {
  claim result is none or (result == wanted and @mode is :automatic)

  if @mode is :manual { return none }
  if wanted is none or wanted != @pending { @seconds_pending = 0 }
  @pending = wanted
  @seconds_pending += 1
  if @seconds_pending < delay_seconds { none } else { @pending.take() }
}
