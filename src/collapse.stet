// Watches the incoming voltage for signs that the line is collapsing.
import ./grid { Reading }

const lowest_healthy: Reading = 118.80      // 90% of the line's rating
const largest_healthy_fall: Reading = 6.60  // 5% of it
const fall_seconds = 10
const recovery_seconds = 30

pub type Watch {
  recent: List<Reading> = [],  // A reading for each of the last `fall_seconds`, oldest first.
  seconds_to_recover: Size = 0,
}

pub fn Watch.new() -> Watch { Watch {} }

pub fn Watch.is_collapsing(self) -> Bool { @seconds_to_recover > 0 }

// Takes one second's reading.
pub fn Watch.sample(edit self, incoming: Reading) {
  spec is_alarming = incoming < 118.80 or any earlier in old @recent { earlier - incoming > 6.60 }

  claim @seconds_to_recover == if is_alarming { 30 } else { max(old @seconds_to_recover - 1, 0) }
  claim @recent == (old @recent).last_items(9) + [incoming]

  is_falling = @recent.any(earlier => earlier - incoming > largest_healthy_fall)
  if incoming < lowest_healthy or is_falling {
    @seconds_to_recover = recovery_seconds
  } else if @is_collapsing() {
    @seconds_to_recover -= 1
  }

  @recent = @recent.last_items(fall_seconds - 1) + [incoming]
}
