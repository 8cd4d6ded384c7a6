// The circuit laws for one phase, in volts, amperes and ohms, straight from the farm as it's
// listed. This uses none of the solver's per-unit model, so it can judge the solver's answers.
import math
import ./complex { Complex }
import ./farm { Cable, Farm, Transformer }
import ./flow { Flow }
import ./network { Network }

// An answer to be judged, by name. Powers are in MW and Mvar.
pub data Answer {
  voltages_pu: Map<Text, Complex>,
  positions: Map<Text, Int>,
  outputs: Map<Text, Complex>,
  export: Complex,
}

// Only the names are taken from the network.
pub fn Answer.new(circuit: Network, solved: Flow) -> Answer {
  var answer = Answer {
    voltages_pu: Map(),
    positions: Map(),
    outputs: Map(),
    export: solved.export,
  }

  for i, bus in circuit.buses { answer.voltages_pu[bus.name] = solved.voltages[i] }
  for i, changer in circuit.changers { answer.positions[changer.name] = solved.positions[i] }
  for i, output in solved.outputs {
    answer.outputs[circuit.inverters[i].name] = Complex(output.mw, output.mvar)
  }

  answer
}

pub fn nominal_kv(site: Farm, bus: Str) -> F64 {
  (site.buses.first_where(each => each.name == bus) else panic("no such bus")).kv
}

pub fn phase_volts(kv: F64) -> F64 { 1000.0 * kv / 3.0.sqrt() }

// A bus that the answer leaves out is dead. If it isn't really, its branches' currents won't
// balance.
fn Answer.volts(self, site: Farm, bus: Str) -> Complex {
  (@voltages_pu.get(bus) else complex.zero) * phase_volts(nominal_kv(site, bus))
}

fn Answer.amps_for(self, site: Farm, bus: Str, power: Complex) -> Complex {
  (power * (1e6 / 3.0) / @volts(site, bus)).conjugate()
}

pub fn Answer.cable_amps(self, site: Farm, cable: Cable) -> (Complex, Complex) {
  if not cable.connected { return (complex.zero, complex.zero) }
  (from, to) = (@volts(site, cable.from), @volts(site, cable.to))
  ohms = Complex(cable.r_ohm_per_km * cable.km, cable.x_ohm_per_km * cable.km)
  charging = Complex(0.0, math.pi * site.frequency_hz * cable.km * cable.c_nf_per_km / 1e9)
  ((from - to) / ohms + from * charging, (to - from) / ohms + to * charging)
}

pub fn Answer.winding_amps(self, site: Farm, unit: Transformer) -> (Complex, Complex) {
  if not unit.connected { return (complex.zero, complex.zero) }
  low_kv = unit.low_kv else nominal_kv(site, unit.low)
  var turns = (unit.high_kv else nominal_kv(site, unit.high)) / low_kv
  if unit.tap is some(tap) and @positions.get(unit.name) is some(position) {
    turns += turns * F64(position) * tap.step_percent / 100.0
  }

  rated_amps = unit.mva * 1e6 / 3.0 / phase_volts(low_kv)
  resistance = unit.load_loss_kw * 1000.0 / 3.0 / rated_amps.powi(2)
  impedance = unit.impedance_percent / 100.0 * phase_volts(low_kv) / rated_amps
  ohms = Complex(resistance, (impedance.powi(2) - resistance.powi(2)).sqrt())
  half_core = Complex(unit.no_load_loss_kw, -unit.magnetizing_kvar) * (500.0 / 3.0)
    / phase_volts(low_kv).powi(2)

  (induced, low) = (@volts(site, unit.high) / turns, @volts(site, unit.low))
  (((induced - low) / ohms + induced * half_core) / turns, (low - induced) / ohms + low * half_core)
}

// The current that leaves each bus through its cables and transformers.
pub fn Answer.amps_leaving(self, site: Farm) -> Map<Text, Complex> {
  var leaving = Map<Text, Complex>()
  for cable in site.cables {
    (at_from, at_to) = @cable_amps(site, cable)
    leaving.get_or_insert(cable.from, complex.zero) += at_from
    leaving.get_or_insert(cable.to, complex.zero) += at_to
  }

  for unit in site.transformers {
    (at_high, at_low) = @winding_amps(site, unit)
    leaving.get_or_insert(unit.high, complex.zero) += at_high
    leaving.get_or_insert(unit.low, complex.zero) += at_low
  }

  leaving
}

// Kirchhoff's current law at every bus, to a milliampere, and Ohm's law in the grid, to 10 mV.
pub fn Answer.is_lawful(self, site: Farm) -> Bool {
  to_grid = @amps_for(site, site.grid.bus, @export)
  var leaving = @amps_leaving(site)
  leaving.get_or_insert(site.grid.bus, complex.zero) += to_grid

  for inverter in site.inverters {
    if not inverter.connected or not @voltages_pu.has(inverter.bus) { continue }
    power = @outputs.get(inverter.name) else return false
    leaving.get_or_insert(inverter.bus, complex.zero) -= @amps_for(site, inverter.bus, power)
  }

  source_volts = @volts(site, site.grid.bus) - to_grid * grid_ohms(site)
  listed_volts = complex.one * site.grid.voltage_pu * phase_volts(nominal_kv(site, site.grid.bus))
  leaving.all((_, amps) => amps.magnitude() < 1e-3)
    and (source_volts - listed_volts).magnitude() < 0.01
}

pub fn grid_ohms(site: Farm) -> Complex {
  mva = site.grid.short_circuit_mva else return complex.zero
  direction = Complex(1.0, site.grid.x_over_r)
  direction / direction.magnitude() * nominal_kv(site, site.grid.bus).powi(2) / mva
}

// The bounds that the answer breaks, in the words of a report, sorted.
pub fn Answer.broken_bounds(self, site: Farm) -> List<Text> {
  var broken = List<Text>()
  for bus in site.buses {
    voltage = @voltages_pu.get(bus.name) else continue
    if voltage.magnitude() > bus.max_pu { broken.push("high voltage at {bus.name}") }
    if voltage.magnitude() < bus.min_pu { broken.push("low voltage at {bus.name}") }
  }

  for cable in site.cables {
    (at_from, at_to) = @cable_amps(site, cable)
    if max(at_from.magnitude(), at_to.magnitude()) > cable.max_amps {
      broken.push("current in {cable.name}")
    }
  }

  for unit in site.transformers {
    (at_high, at_low) = @winding_amps(site, unit)
    high_va = 3.0 * at_high.magnitude() * phase_volts(unit.high_kv else nominal_kv(site, unit.high))
    low_va = 3.0 * at_low.magnitude() * phase_volts(unit.low_kv else nominal_kv(site, unit.low))
    if max(high_va, low_va) > unit.mva * 1e6 { broken.push("current in {unit.name}") }
  }

  for inverter in site.inverters {
    power = @outputs.get(inverter.name) else continue
    most = inverter.max_amps else continue
    if @amps_for(site, inverter.bus, power).magnitude() > most {
      broken.push("current in {inverter.name}")
    }
  }

  broken.sorted()
}
