// What a caller can select, and the commands that each device takes.
import ./group { Movers }

pub type Device = taps(Movers)

pub fn Device.from_name(name: Str) -> Device? {
  if name == "group" { return :taps(:together) }
  :taps(:one(try group.Unit.from_name(name)))
}

// Whether commands to the two devices could move the same equipment.
pub fn Device.overlaps(self, other: Device) -> Bool {
  match (self, other) {
    (:taps(:together), :taps(_)) | (:taps(_), :taps(:together)) => true
    else => self == other
  }
}
