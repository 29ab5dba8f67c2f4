// The voltages between which the controller holds the bus.
import ./grid { Kilovolts, Reading }

pub type Setpoint = Kilovolts where 30 <= it <= 36

// **Rule 11** is in this type. Both ends are in the band.
pub data Band { low: Setpoint, high: Setpoint } where low < high

pub const standard = Band { low: 32.50, high: 33.50 }

// Whether the bus would go from under the band to over it, or the reverse.
pub fn Band.is_crossed(self, from: Reading, to: Reading) -> Bool {
  (from < @low and to > @high) or (from > @high and to < @low)
}
