// What a caller can select, and the commands that each device takes.
import ./breaker { Breaker }
import ./capacitors { Capacitor }
import ./group { Movers }
import ./mechanism { Direction }

pub type Mode = automatic | manual
pub type Device = taps(Movers) | capacitor(Capacitor) | controller
pub type Command = step(Movers, Direction) | switch(Capacitor, Breaker) | set_mode(Mode)

pub fn Device.from_name(name: Str) -> Device? {
  if name == "controller" { return :controller }
  if name == "group" { return :taps(:together) }
  if Capacitor.from_name(name) is some(capacitor) { return :capacitor(capacitor) }
  :taps(:one(try group.Unit.from_name(name)))
}

// Whether commands to the two devices could move the same equipment.
pub fn Device.overlaps(self, other: Device) -> Bool {
  match (self, other) {
    (:taps(:together), :taps(_)) | (:taps(_), :taps(:together)) => true
    else => self == other
  }
}

pub fn Device.command(self, action: Str) -> Command? {
  claim if result is some(command) { command.device() == self }

  match self {
    :taps(movers) => :step(movers, try Direction.from_name(action))
    :capacitor(capacitor) => match action {
      "open" => :switch(capacitor, :open)
      "close" => :switch(capacitor, :closed)
      else => none
    }
    :controller => :set_mode(try Mode.from_name(action))
  }
}

pub fn Command.device(self) -> Device {
  match self {
    :step(movers, _) => :taps(movers)
    :switch(capacitor, _) => :capacitor(capacitor)
    :set_mode(_) => :controller
  }
}
