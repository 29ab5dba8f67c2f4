// What a caller can select, and the commands that each device takes.
import ./band { Band }
import ./breaker { Breaker }
import ./capacitors { Capacitor }
import ./group { Movers, Unit }
import ./mechanism { Direction }

pub type Mode = automatic | manual
pub type Device = transformers(Movers) | capacitor(Capacitor) | controller

pub type Command =
  | step(Movers, Direction)
  | switch_transformer(Unit, Breaker)
  | switch_capacitor(Capacitor, Breaker)
  | set_mode(Mode)
  | set_band(Band)

pub fn Device.from_name(name: Str) -> Device? {
  if name == "controller" { return :controller }
  if name == "group" { return :transformers(:together) }
  if Capacitor.from_name(name) is some(capacitor) { return :capacitor(capacitor) }
  :transformers(:one(try Unit.from_name(name)))
}

// Whether commands to the two devices could move the same equipment.
pub fn Device.overlaps(self, other: Device) -> Bool {
  match (self, other) {
    (:transformers(:together), :transformers(_)) | (:transformers(_), :transformers(:together)) =>
      true
    else => self == other
  }
}

pub fn Device.command(self, action: Str) -> Command? {
  claim if result is some(command) { command.device() == self }

  match self {
    :transformers(:one(unit)) if Breaker.from_action(action) is some(to) =>
      :switch_transformer(unit, to)
    :transformers(movers) => :step(movers, try Direction.from_name(action))
    :capacitor(capacitor) => :switch_capacitor(capacitor, try Breaker.from_action(action))
    :controller => :set_mode(try Mode.from_name(action))
  }
}

pub fn Command.device(self) -> Device {
  match self {
    :step(movers, _) => :transformers(movers)
    :switch_transformer(unit, _) => :transformers(:one(unit))
    :switch_capacitor(capacitor, _) => :capacitor(capacitor)
    :set_mode(_) | :set_band(_) => :controller
  }
}
