// The automatic controller's mode, band and wait. policy.stet decides what it should do.
import ./band { Band }
import ./device { Command, Mode }
import ./refusal { Refusal }
import ./way { Way, way_of }

// A brief swing in voltage isn't worth the wear on a mechanism.
const wait_seconds = 10

pub type Controller {
  pub readonly mode: Mode = :automatic,
  pub readonly band: Band = band.standard,
  waiting_to_go: Way? = none,  // Not the move itself, which a wavering load can keep changing.
  seconds_waited: Size = 0,    // Since the turn at which the wait began.

  // What it wanted at each of its turns since it last moved or was in manual mode.
  pub readonly wants: ProofOnly<List<Command?>> = proof_only([]),
}
  claim if @mode is :manual { @wants.is_empty() }

  // The wait began at the first of the latest turns that all wanted a move the same way.
  claim if @waiting_to_go is none {
    @wants.is_empty() or way_of(@wants[@wants.size - 1]) is none
  } else {
    first = @wants.size - 1 - @seconds_waited
    first >= 0
      and (first == 0 or way_of(@wants[first - 1]) != @waiting_to_go)
      and every at in first..@wants.size { way_of(@wants[at]) == @waiting_to_go }
  }

spec fn is_up(want: Command?) -> Bool {
  want is some(:step(_, :raise) | :switch_capacitor(_, :closed))
}

spec fn is_down(want: Command?) -> Bool {
  want is some(:step(_, :lower) | :switch_capacitor(_, :open))
}

spec fn are_same_way(a: Command?, b: Command?) -> Bool {
  (is_up(a) and is_up(b)) or (is_down(a) and is_down(b))
}

// It wanted a move the same way as this one at its turn ten seconds ago, and at each turn since.
pub spec fn Controller.has_waited_for(self, wanted: Command?) -> Bool {
  @wants.size >= 10
    and every at in @wants.size - 10..@wants.size { are_same_way(@wants[at], wanted) }
}

pub fn Controller.new() -> Controller { Controller {} }

pub fn Controller.set_mode(edit self, mode: Mode) {
  if mode == @mode { fail Refusal.already_so }
  self = Controller { mode, band: @band }
}

// The wait runs on, since a move the same way may still be wanted.
pub fn Controller.set_band(edit self, to: Band) {
  if to == @band { fail Refusal.already_so }
  @band = to
}

// Takes the move that's wanted this second, and returns it once moves that way have been wanted for
// long enough.
pub fn Controller.consider(edit self, wanted: Command?) -> Command? {
  // **Rule 12.** The move comes just when the wait is over, and only in automatic mode.
  claim result is none or (result == wanted and @mode is :automatic)
  claim result == if (old self).has_waited_for(wanted) { wanted } else { none }
  claim if @mode is :automatic {
    @wants == if result is none { old @wants + [wanted] } else { [] }
  }

  if @mode is :manual { return none }

  way = way_of(wanted)
  if way is not none and way == @waiting_to_go { @seconds_waited += 1 } else { @seconds_waited = 0 }
  @waiting_to_go = way
  @wants = proof_only(@wants + [wanted])
  if @seconds_waited < wait_seconds { return none }

  @waiting_to_go = none
  @wants = proof_only([])
  wanted
}
