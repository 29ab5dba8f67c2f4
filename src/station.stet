// The simulated substation. It knows nothing of callers.
import ./capacitors { Capacitors }
import ./collapse { Watch }
import ./device { Command }
import ./grid { Load, SourceKilovolts, Voltages }
import ./group { Group, Unit }

// Something that happens to the station, as opposed to a command that it's given.
pub type Disturbance = source(SourceKilovolts) | load(Load) | stick(Unit) | free(Unit)

pub type Station {
  pub readonly seconds: Int = 0,  // Simulated time since the start.
  pub readonly source: SourceKilovolts = 139,
  pub readonly load: Load = Load { mw: 40, mvar: 10 },
  pub readonly group: Group = Group(),
  pub readonly capacitors: Capacitors = Capacitors(),
  pub readonly watch: Watch = Watch(),
}

pub fn Station.new() -> Station { Station {} }

pub fn Station.voltages(self) -> Voltages {
  grid.solve(@source, @load, @capacitors.mvar(), @group.mean_tap())
}

pub fn Station.disturb(edit self, disturbance: Disturbance) {
  match disturbance {
    :source(kv) => @source = kv
    :load(load) => @load = load
    :stick(unit) => @group.set_jammed(unit, true)
    :free(unit) => @group.set_jammed(unit, false)
  }
}

pub fn Station.operate(edit self, command: Command) {
  match command {
    :step(movers, direction) => @group.start(movers, direction)
    :switch(capacitor, to) => @capacitors.switch(capacitor, to)
  }
}

// Lets one second pass.
pub fn Station.advance(edit self) {
  @seconds += 1
  @group.advance()
  @watch.sample(@voltages().incoming)
}
