// The simulated substation. It knows nothing of callers.
import ./grid { Load, SourceKilovolts, Voltages }

// Something that happens to the station, as opposed to a command that it's given.
pub type Disturbance = source(SourceKilovolts) | load(Load)

pub type Station {
  pub readonly source: SourceKilovolts = 139,
  pub readonly load: Load = Load { mw: 40, mvar: 10 },
}

pub fn Station.new() -> Station { Station {} }

pub fn Station.voltages(self) -> Voltages { grid.solve(@source, @load, 0, 0.0) }

pub fn Station.disturb(edit self, disturbance: Disturbance) {
  match disturbance {
    :source(kv) => @source = kv
    :load(load) => @load = load
  }
}
