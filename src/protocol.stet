// Turns a line into a request, and an answer into its lines. README.md describes the protocol.
import ./band { Band, Setpoint }
import ./device { Command, Device }
import ./grid { Kilovolts, Load, Power, SourceKilovolts }
import ./group { Unit }
import ./points
import ./refusal { Refusal }
import ./reports { Page, Report }
import ./run { Run }
import ./selections { Caller }
import ./station { Disturbance, Station }

// ## Requests

pub type Request =
  | poll
  | reports(after: Size, run_name: Text?)
  | select(Device)
  | cancel(Device)
  | operate(Command)
  | disturb(Disturbance)

const verbs = [
  "poll", "reports", "select", "cancel", "operate", "stick", "free", "trip", "source", "load",
]

pub fn parse(line: [u8]) -> Request {
  text = line.utf8_lossy().lower_ascii()
  match text.words().list() {
    ["poll"] => :poll
    ["reports", after] => :reports(parse_report_number(after), none)
    ["reports", after, run_name] => :reports(parse_report_number(after), run_name)
    ["select", name] => :select(parse_device(name))
    ["cancel", name] => :cancel(parse_device(name))
    ["operate", "controller", "band", low, high] =>
      :operate(:set_band(parse_band(low, high) else fail Refusal.bad_number))
    ["operate", "controller", "band", ..] => fail Refusal.bad_arguments
    ["operate", name, action] => :operate(parse_command(name, action))
    ["stick", name] => :disturb(:stick(parse_unit(name)))
    ["free", name] => :disturb(:free(parse_unit(name)))
    ["trip", name] => :disturb(:trip(parse_unit(name)))
    ["source", kv] => :disturb(:source(parse_source(kv) else fail Refusal.bad_number))
    ["load", "daily"] => :disturb(:load(:daily))
    ["load", mw, mvar] => :disturb(:load(:fixed(parse_load(mw, mvar) else fail Refusal.bad_number)))
    [verb, ..] if verbs.has(verb) => fail Refusal.bad_arguments
    else => fail Refusal.unknown_command
  }
}

fn parse_device(name: Str) -> Device { Device.from_name(name) else fail Refusal.unknown_device }

fn parse_unit(name: Str) -> Unit { Unit.from_name(name) else fail Refusal.unknown_device }

fn parse_command(name: Str, action: Str) -> Command {
  parse_device(name).command(action) else fail Refusal.unknown_action
}

fn parse_report_number(number: Str) -> Size {
  Size.of(number.to_int() else fail Refusal.bad_number) else fail Refusal.bad_number
}

fn parse_source(kv: Str) -> SourceKilovolts? { SourceKilovolts.of(try Kilovolts.read(kv)) }

fn parse_setpoint(kv: Str) -> Setpoint? { Setpoint.of(try Kilovolts.read(kv)) }

fn parse_band(low_kv: Str, high_kv: Str) -> Band? {
  (low, high) = (try parse_setpoint(low_kv), try parse_setpoint(high_kv))
  if low < high { Band { low, high } } else { none }
}

fn parse_load(mw: Str, mvar: Str) -> Load? {
  Load { mw: try Power.of(try mw.to_int()), mvar: try Power.of(try mvar.to_int()) }
}

// ## Replies

pub fn refusal_reply(refusal: Refusal) -> Text { "error {refusal.name} {refusal.explanation}\n" }

pub fn select_reply(caller: Caller) -> Text {
  "ok expires_ms={selections.lifetime.ms()} caller={Int(caller)}\n"
}

pub fn poll_reply(station: Station, latest_report: Int, run: Run) -> Text {
  lines = points.scan(station).map(point => "{point.name} {point.value}\n")
  "ok lines={lines.size} time={station.seconds} latest={latest_report} run={run.name}\n"
    + lines.join("")
}

pub fn reports_reply(page: Page, run: Run) -> Text {
  lines = page.reports.map(report_line)
  "ok lines={lines.size} lost={page.lost} latest={page.latest} run={run.name}\n" + lines.join("")
}

fn report_line(report: Report) -> Text {
  cause: Text = match report.cause {
    :plant => "plant"
    :controller => "controller"
    :caller(caller) => "caller-{Int(caller)}"
  }

  "{report.number} {report.seconds} {cause} {report.point.name} {report.point.value}\n"
}
