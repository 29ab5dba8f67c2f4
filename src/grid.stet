// The circuit: a source, a long 132 kV line, the transformers, and a 33 kV bus with its load.
//
// The load is a fixed impedance, so raising the taps draws more current through the line and pulls
// the incoming voltage down. That's how tap changers feed a voltage collapse.

pub type Kilovolts = Decimal(2)

// These go far enough past the plant's ratings to black it out or to collapse the line.
pub type SourceKilovolts = Kilovolts where 0 <= it <= 200
pub type Power = Int where 0 <= it <= 500

// What the customers draw when the bus is at its rated voltage.
pub data Load { mw: Power, mvar: Power }

// The capacitors can lift a voltage only a little above the source's.
pub type Reading = Kilovolts where 0 <= it <= 250

pub data Voltages { incoming: Reading, bus: Reading }

pub type BankSize = Int where 0 <= it <= 3

// The transformers that feed the bus: how many there are, and the total of their positions.
pub data Bank { size: BankSize, half_taps: Int }

const rated_incoming_kv = 132.0
const rated_bus_kv = 33.0
const ratio_per_tap = 0.0125

// Reactances are per unit, on a base of `base_mva`.
const base_mva = 100.0
const line_reactance = 0.3

table parallel_reactance(transformers: BankSize) -> F64? {
  0 => none
  1 => 0.3
  2 => 0.15
  3 => 0.1
}

pub fn solve(source: SourceKilovolts, load: Load, capacitor_mvar: Int, bank: Bank) -> Voltages {
  claim if bank.size == 0 { result.incoming == source and result.bus == 0 }

  transformers_reactance = parallel_reactance(bank.size)
    else return Voltages { incoming: source, bus: 0 }

  mean_tap = F64(bank.half_taps) / 2.0 / F64(bank.size)
  ratio = 1.0 + ratio_per_tap * mean_tap
  active = F64(load.mw) / base_mva
  reactive = (F64(load.mvar) - F64(capacitor_mvar)) / base_mva

  // Seen from the bus, the source is multiplied by the ratio, and the line by its square.
  source_per_unit = F64(source.units) / 100.0 / rated_incoming_kv
  total_reactance = transformers_reactance + line_reactance * ratio * ratio
  bus = source_per_unit * ratio / drop_across(total_reactance, active, reactive)
  incoming = bus * drop_across(transformers_reactance, active, reactive) / ratio

  Voltages { incoming: measure(incoming * rated_incoming_kv), bus: measure(bus * rated_bus_kv) }
}

// The reactive power that the line delivers when the bus is at its rated voltage. The transformers
// absorb some of it, more as their current grows.
pub fn line_mvar(load: Load, capacitor_mvar: Int, bank: Bank) -> F64 {
  transformers_reactance = parallel_reactance(bank.size) else return 0.0
  mw = F64(load.mw)
  mvar = F64(load.mvar) - F64(capacitor_mvar)
  mvar + transformers_reactance * (mw * mw + mvar * mvar) / base_mva
}

// The voltage before a reactance, as a multiple of the voltage at the load behind it.
fn drop_across(reactance: F64, active: F64, reactive: F64) -> F64 {
  (1.0 + reactance * reactive).hypot(reactance * active)
}

fn measure(kv: F64) -> Reading {
  hundredths = (kv * 100.0).round().to_int(0, 25_000)
    else panic("the capacitors are too small to resonate with the line")
  Kilovolts.units(hundredths)
}
