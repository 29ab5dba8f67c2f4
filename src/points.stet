// What a control room sees of the station: a fixed list of named values, called points.
import ./station { Station }

pub data Point { name: Text, value: Text }

fn point(name: Str, value: Str) -> Point { Point { name, value } }

// Always gives the same names in the same order.
pub fn scan(station: Station) -> List<Point> {
  voltages = station.voltages()
  [
    point("source.kv", "{station.source}"),
    point("load.mw", "{station.load.mw}"),
    point("load.mvar", "{station.load.mvar}"),
    point("incoming.kv", "{voltages.incoming}"),
    point("bus.kv", "{voltages.bus}"),
  ]
}
