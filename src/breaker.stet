// The switch that connects a capacitor or a transformer.

pub type Breaker = open | closed
