// What a control room sees of the station: a fixed list of named values, called points.
import ./capacitors { Capacitor }
import ./group { Unit }
import ./station { Station }

pub data Point { name: Text, value: Text }

fn point(name: Str, value: Str) -> Point { Point { name, value } }

// The names that README.md gives, in the order of a poll. Only claims use this.
const names: List<Text> = [
  "source.kv", "load.mode", "load.mw", "load.mvar", "incoming.kv", "incoming.state", "bus.kv",
  "controller.mode", "controller.low_kv", "controller.high_kv", "t1.tap", "t1.drive",
  "t1.circulating_amps", "t1.breaker", "t2.tap", "t2.drive", "t2.circulating_amps", "t2.breaker",
  "t3.tap", "t3.drive", "t3.circulating_amps", "t3.breaker", "c1.breaker", "c2.breaker",
  "c3.breaker",
]

pub fn scan(station: Station) -> List<Point> {
  claim result.size == 25
  claim every at, each in result { each.name == names[at] }

  voltages = station.voltages()
  var points: List<Point> = [
    point("source.kv", "{station.source}"),
    point("load.mode", if station.demand is :daily { "daily" } else { "fixed" }),
    point("load.mw", "{station.load().mw}"),
    point("load.mvar", "{station.load().mvar}"),
    point("incoming.kv", "{voltages.incoming}"),
    point("incoming.state", if station.watch.is_collapsing() { "collapsing" } else { "healthy" }),
    point("bus.kv", "{voltages.bus}"),
    point("controller.mode", station.controller.mode.name),
    point("controller.low_kv", "{station.controller.band.low}"),
    point("controller.high_kv", "{station.controller.band.high}"),
  ]
  for unit in Unit.all {
    mechanism = station.group.mechanism(unit)
    points.extend([
      point("{unit.name}.tap", "{F64(mechanism.position()) / 2.0}"),
      point("{unit.name}.drive", mechanism.drive().name),
      point("{unit.name}.circulating_amps", "{station.group.circulating_amps(unit)}"),
      point("{unit.name}.breaker", station.group.breaker(unit).name),
    ])
  }

  for capacitor in Capacitor.all {
    points.push(point("{capacitor.name}.breaker", station.capacitors.breaker(capacitor).name))
  }

  points
}

// What a caller believes of a point, after hearing of these changes in order.
pub spec fn followed(start: Point, heard: [Point]) -> Point {
  heard.last_where(each => each.name == start.name) else start
}

pub spec fn lead_from(before: [Point], heard: [Point], after: [Point]) -> Bool {
  after.size == before.size and every at, each in before { followed(each, heard) == after[at] }
}

// So what's proved of each change holds for any run of them.
pub proof fn leads_on(a: [Point], early: [Point], b: [Point], late: [Point], c: [Point]) {
  claim if lead_from(a, early, b) and lead_from(b, late, c) { lead_from(a, early + late, c) }
}

// The points that differ, with their new values.
pub fn changes(before: Station, after: Station) -> List<Point> {
  claim lead_from(scan(before), result, scan(after))

  previous = scan(before)
  scan(after).filter(point => not previous.has(point))
}
