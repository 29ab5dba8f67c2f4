// Which way the controller means to push the bus.
import ./breaker { Breaker }
import ./device { Command }
import ./mechanism { Direction }

// A move either steps the taps in `direction`, or switches a capacitor to `breaker`.
pub table Way | direction: Direction | breaker: Breaker {
  up          | :raise               | :closed
  down        | :lower               | :open
}

pub fn way_of(command: Command?) -> Way? {
  match try command {
    :step(_, :raise) | :switch_capacitor(_, :closed) => :up
    :step(_, :lower) | :switch_capacitor(_, :open) => :down
    :switch_transformer(_, _) | :set_mode(_) | :set_band(_) => none
  }
}
