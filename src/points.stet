// What a control room sees of the station: a fixed list of named values, called points.
import ./capacitors { Capacitor }
import ./group { Unit }
import ./station { Station }

pub data Point { name: Text, value: Text }

fn point(name: Str, value: Str) -> Point { Point { name, value } }

// Always gives the same names in the same order.
pub fn scan(station: Station) -> List<Point> {
  voltages = station.voltages()
  var points: List<Point> = [
    point("source.kv", "{station.source}"),
    point("load.mode", if station.demand is :daily { "daily" } else { "fixed" }),
    point("load.mw", "{station.load().mw}"),
    point("load.mvar", "{station.load().mvar}"),
    point("incoming.kv", "{voltages.incoming}"),
    point("incoming.state", if station.watch.is_collapsing() { "collapsing" } else { "healthy" }),
    point("bus.kv", "{voltages.bus}"),
    point("controller.mode", station.controller.mode.name),
  ]
  for unit in Unit.all {
    mechanism = station.group.mechanism(unit)
    points.extend([
      point("{unit.name}.tap", "{F64(mechanism.position()) / 2.0}"),
      point("{unit.name}.drive", mechanism.drive().name),
      point("{unit.name}.circulating_amps", "{station.group.circulating_amps(unit)}"),
    ])
  }

  for capacitor in Capacitor.all {
    points.push(point("{capacitor.name}.breaker", station.capacitors.breaker(capacitor).name))
  }

  points
}

// The points that differ, with their new values.
pub fn changes(before: Station, after: Station) -> List<Point> {
  previous = scan(before)
  scan(after).filter(point => not previous.has(point))
}
