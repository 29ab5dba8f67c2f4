// Watches the incoming voltage for signs that the line is collapsing.
import ./grid { Reading }

pub const lowest_healthy: Reading = 118.80  // 90% of the line's rating
const largest_healthy_fall: Reading = 6.60  // 5% of it
const fall_seconds = 10
const recovery_seconds = 30

pub type Watch {
  recent: List<Reading> = [],  // A reading for each of the last `fall_seconds`, oldest first.
  seconds_to_recover: Size = 0,
  pub readonly readings: ProofOnly<List<Reading>> = proof_only([]),  // One for every second so far.
}
  claim @recent == @readings.last_items(10)

  // The countdown began at the latest alarming reading.
  claim @seconds_to_recover <= 30
  claim every at in 0..@readings.size {
    if is_alarming(@readings, at) { @readings.size - at > 30 - @seconds_to_recover }
  }

  claim if @seconds_to_recover > 0 {
    at = @readings.size - 31 + @seconds_to_recover
    at >= 0 and is_alarming(@readings, at)
  }

// This reading is under 90% of 132 kV, or over 5% below one of the ten before it.
spec fn is_alarming(readings: [Reading], at: Int) -> Bool {
  0 <= at < readings.size
    and (readings[at] < 118.80
      or any earlier in max(at - 10, 0)..at { readings[earlier] - readings[at] > 6.60 })
}

// One of the last 30 readings was alarming.
pub spec fn show_a_collapse(readings: [Reading]) -> Bool {
  any at in max(readings.size - 30, 0)..readings.size { is_alarming(readings, at) }
}

pub fn Watch.new() -> Watch { Watch {} }

pub fn Watch.is_collapsing(self) -> Bool {
  claim result == show_a_collapse(@readings)

  @seconds_to_recover > 0
}

// Takes one second's reading.
pub fn Watch.sample(edit self, incoming: Reading) {
  spec is_alarm = incoming < 118.80 or any earlier in old @recent { earlier - incoming > 6.60 }

  claim @seconds_to_recover == if is_alarm { 30 } else { max(old @seconds_to_recover - 1, 0) }
  claim @recent == (old @recent).last_items(9) + [incoming]
  claim @readings == old @readings + [incoming]

  is_falling = @recent.any(earlier => earlier - incoming > largest_healthy_fall)
  if incoming < lowest_healthy or is_falling {
    @seconds_to_recover = recovery_seconds
  } else if @is_collapsing() {
    @seconds_to_recover -= 1
  }

  @recent = @recent.last_items(fall_seconds - 1) + [incoming]
  @readings = proof_only(@readings + [incoming])
}
