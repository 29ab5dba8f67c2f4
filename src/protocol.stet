// Turns a line into a request, and an answer into its lines. README.md describes the protocol.
import ./device { Command, Device }
import ./grid { Kilovolts, Load, Power, SourceKilovolts }
import ./group { Unit }
import ./points
import ./refusal { Refusal }
import ./station { Disturbance, Station }

pub type Request = poll | select(Device) | cancel(Device) | operate(Command) | disturb(Disturbance)

const verbs = ["poll", "select", "cancel", "operate", "stick", "free", "source", "load"]

pub fn parse(line: [u8]) -> Request {
  text = (line.utf8() else fail Refusal.unknown_command).lower_ascii()
  match text.words().list() {
    ["poll"] => :poll
    ["select", name] => :select(parse_device(name))
    ["cancel", name] => :cancel(parse_device(name))
    ["operate", name, action] => :operate(parse_command(name, action))
    ["stick", name] => :disturb(:stick(parse_unit(name)))
    ["free", name] => :disturb(:free(parse_unit(name)))
    ["source", kv] => :disturb(:source(parse_source(kv) else fail Refusal.bad_number))
    ["load", mw, mvar] => :disturb(:load(parse_load(mw, mvar) else fail Refusal.bad_number))
    [verb, ..] if verbs.has(verb) => fail Refusal.bad_arguments
    else => fail Refusal.unknown_command
  }
}

fn parse_device(name: Str) -> Device { Device.from_name(name) else fail Refusal.unknown_device }

fn parse_unit(name: Str) -> Unit { Unit.from_name(name) else fail Refusal.unknown_device }

fn parse_command(name: Str, action: Str) -> Command {
  parse_device(name).command(action) else fail Refusal.unknown_action
}

fn parse_source(kv: Str) -> SourceKilovolts? { SourceKilovolts.of(try Kilovolts.read(kv)) }

fn parse_load(mw: Str, mvar: Str) -> Load? {
  Load { mw: try Power.of(try mw.to_int()), mvar: try Power.of(try mvar.to_int()) }
}

pub fn refusal_reply(refusal: Refusal) -> Text { "error {refusal.name} {refusal.explanation}\n" }

pub fn poll_reply(station: Station) -> Text {
  lines = points.scan(station).map(point => "{point.name} {point.value}\n")
  "ok lines={lines.size} time={station.seconds}\n" + lines.join("")
}
