// The switch that connects a capacitor or a transformer.

pub type Breaker = open | closed

pub fn Breaker.from_action(action: Str) -> Breaker? {
  match action {
    "open" => :open
    "close" => :closed
    else => none
  }
}
