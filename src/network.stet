// A farm's live part as a circuit. Voltages are per unit of each bus's nominal voltage, and the
// base power is 1 MVA, so a power per unit is also a power in MW and Mvar.
import graph
import math
import ./complex { Complex }
import ./farm { Bus, Cable, Farm, Grid, Invalid, Inverter, Name, Tap, Transformer }
import ./live
import ./sparse

// Below this, rounding a voltage would move several volt-amperes through the branch.
const least_impedance = 1e-10

// An ideal transformer at the `from` end, followed by a pi section. A cable's ratio is 1.
pub data Branch {
  name: Name,
  from: Int,
  to: Int,
  series: Complex,  // An admittance.
  shunt: Complex,   // The admittance to ground at each end of the section.
  ratio: F64,       // With any tap at position 0.
  changer: Int?,    // An index into the network's `changers`.
  max_from_amps: F64,
  max_to_amps: F64,
}

// A transformer's tap, and the bus whose voltage it watches.
pub data Changer { name: Name, bus: Int, tap: Tap }

// The grid. With no admittance, it holds its bus at `voltage`.
pub data Source { bus: Int, voltage: Complex, admittance: Complex? }

pub type Network {
  pub readonly source: Source,
  pub readonly max_export_mw: F64?,
  pub readonly has_reactive_priority: Bool,
  pub readonly buses: List<Bus>,
  pub readonly branches: List<Branch>,
  pub readonly outward: List<Int>,  // The indexes of the branches, nearest to the grid first.
  pub readonly changers: List<Changer>,
  pub readonly inverters: List<Inverter>,
  pub readonly inverter_buses: List<Int>,
  pub readonly pattern: sparse.Pattern,
  pub readonly disconnected: List<Text>,  // The names of the equipment that's left out.
}
  // Every result is worked out from a Network, so a disconnected inverter can't contribute.
  claim every inverter in @inverters { inverter.connected }

spec fn is_named(buses: [Bus], index: Int, name: Name) -> Bool {
  0 <= index < buses.size and buses[index].name == name
}

spec fn Branch.is_transformer(self, unit: Transformer, buses: [Bus]) -> Bool {
  @name == unit.name and is_named(buses, @from, unit.high) and is_named(buses, @to, unit.low)
}

spec fn Branch.is_cable(self, cable: Cable, buses: [Bus]) -> Bool {
  @name == cable.name
    and is_named(buses, @from, cable.from)
    and is_named(buses, @to, cable.to)
    and @max_from_amps == cable.max_amps
    and @max_to_amps == cable.max_amps
}

spec fn Network.has_branches_of(self, site: Farm) -> Bool {
  @branches.size == site.transformers.size + site.cables.size
    and (every i, unit in site.transformers { @branches[i].is_transformer(unit, @buses) })
    and every i, cable in site.cables {
      @branches[site.transformers.size + i].is_cable(cable, @buses)
    }
}

spec fn Network.has_inverters_of(self, site: Farm) -> Bool {
  identical(@inverters, site.inverters)
    and @inverter_buses.size == @inverters.size
    and every i, inverter in @inverters { is_named(@buses, @inverter_buses[i], inverter.bus) }
}

pub fn Network.new(listed: Farm, has_reactive_priority: Bool = false) -> Network {
  // The circuit is the live equipment and nothing else, wired and bounded as it's listed.
  spec site = live.live_part(listed)
  claim if succeeds {
    identical(result.buses, site.buses)
      and is_named(result.buses, result.source.bus, listed.grid.bus)
  }

  claim if succeeds { result.has_branches_of(site) }
  claim if succeeds { result.has_inverters_of(site) }
  claim if succeeds {
    result.max_export_mw == listed.grid.max_export_mw
      and result.has_reactive_priority == has_reactive_priority
  }

  Farm { frequency_hz, grid, buses, cables, transformers, inverters } = live.live_part(listed)
  var indexes = Map<Name, Int>()
  for index, bus in buses {
    invariant every name, at in indexes { is_named(buses, at, name) }

    indexes[bus.name] = index
  }

  var branches = List<Branch>(), changers = List<Changer>()
  for done, transformer in transformers {
    invariant branches.size == done
    invariant every i in 0..done { branches[i].is_transformer(transformers[i], buses) }

    (high, low) = (index_of(indexes, transformer.high), index_of(indexes, transformer.low))
    var branch = transformer_branch(transformer, buses, high, low)
    if transformer.tap is some(tap) {
      branch.changer = changers.size
      changers.push(Changer { name: transformer.name, bus: low, tap })
    }

    branches.push(branch)
  }

  for done, cable in cables {
    invariant branches.size == transformers.size + done
    invariant every i, unit in transformers { branches[i].is_transformer(unit, buses) }
    invariant every i in 0..done { branches[transformers.size + i].is_cable(cables[i], buses) }

    (from, to) = (index_of(indexes, cable.from), index_of(indexes, cable.to))
    branches.push(cable_branch(cable, buses, from, to, frequency_hz))
  }

  Network {
    source: grid_source(grid, index_of(indexes, grid.bus)),
    max_export_mw: grid.max_export_mw,
    outward: outward_order(buses.size, branches, index_of(indexes, grid.bus)),
    inverter_buses: inverters.map(inverter => index_of(indexes, inverter.bus)),
    pattern: sparse.Pattern(buses.size, branches.map(branch => (branch.from, branch.to))),
    disconnected: live.disconnected_names(listed),
    buses,
    branches,
    changers,
    inverters,
    has_reactive_priority,
  }
}

pub fn Network.may_give_up_mw(self) -> Bool { @max_export_mw is not none or @has_reactive_priority }

fn index_of(indexes: Map<Name, Int>, bus: Name) -> Int {
  indexes.get(bus) else panic("live equipment is on a live bus")
}

fn outward_order(bus_count: Size, branches: [Branch], grid_bus: Int) -> List<Int> {
  var neighbors = List.filled(bus_count, List<Int>()), ranks = List.filled(bus_count, 0)
  for branch in branches {
    neighbors[branch.from].push(branch.to)
    neighbors[branch.to].push(branch.from)
  }

  for rank, bus in graph.reachable([grid_bus], bus => neighbors[bus]).keys() { ranks[bus] = rank }
  List
    .filled_by(branches.size, i => Int(i))
    .sorted_by(i => min(ranks[branches[i].from], ranks[branches[i].to]))
}

fn grid_source(grid: Grid, bus: Int) -> Source {
  Source {
    bus,
    voltage: Complex(grid.voltage_pu, 0.0),
    admittance: grid.short_circuit_mva.map(mva => Complex.polar(mva, -grid.x_over_r.atan())),
  }
}

fn cable_branch(cable: Cable, buses: [Bus], from: Int, to: Int, frequency_hz: F64) -> Branch {
  base_ohms = buses[from].kv.powi(2)
  ohms = Complex(cable.r_ohm_per_km, cable.x_ohm_per_km) * cable.km
  siemens = math.tau * frequency_hz * cable.c_nf_per_km * 1e-9 * cable.km

  Branch {
    name: cable.name,
    from,
    to,
    series: admittance(cable.name, ohms / base_ohms),
    shunt: Complex(0.0, siemens * base_ohms / 2.0),
    ratio: 1.0,
    changer: none,
    max_from_amps: cable.max_amps,
    max_to_amps: cable.max_amps,
  }
}

fn transformer_branch(transformer: Transformer, buses: [Bus], high: Int, low: Int) -> Branch {
  high_kv = transformer.high_kv else buses[high].kv
  low_kv = transformer.low_kv else buses[low].kv

  // The nameplate's figures hold at the low winding's rated voltage, which may not be its bus's.
  low_pu = low_kv / buses[low].kv
  short_circuit_kva = 10.0 * transformer.impedance_percent * transformer.mva
  leakage_kvar = (short_circuit_kva.powi(2) - transformer.load_loss_kw.powi(2)).sqrt()
  full_load_loss = Complex(transformer.load_loss_kw, leakage_kvar) / 1000.0
  no_load_loss = Complex(transformer.no_load_loss_kw, transformer.magnetizing_kvar) / 1000.0

  Branch {
    name: transformer.name,
    from: high,
    to: low,
    series: admittance(transformer.name, full_load_loss * (low_pu / transformer.mva).powi(2)),
    shunt: no_load_loss.conjugate() / (2.0 * low_pu.powi(2)),
    ratio: high_kv / buses[high].kv / low_pu,
    changer: none,
    max_from_amps: amps(transformer.mva, high_kv),
    max_to_amps: amps(transformer.mva, low_kv),
  }
}

fn admittance(name: Name, impedance: Complex) -> Complex {
  if impedance.magnitude() < least_impedance {
    fail Invalid { message: "{name} has almost no impedance, so list its two ends as one bus" }
  }

  complex.one / impedance
}

// The current in each of three phases, given the voltage between them.
pub fn amps(mva: F64, kv: F64) -> F64 { 1000.0 * mva / (3.0.sqrt() * kv) }

pub fn Branch.ratio_at(self, changers: [Changer], positions: [Int]) -> F64 {
  changer = @changer else return @ratio
  @ratio * (1.0 + F64(positions[changer]) * changers[changer].tap.step_percent / 100.0)
}

// The currents that flow into the branch at its `from` and `to` ends.
pub fn Branch.currents(self, ratio: F64, voltages: [Complex]) -> (Complex, Complex) {
  inner = voltages[@from] / ratio
  through = @series * (inner - voltages[@to])
  ((@shunt * inner + through) / ratio, @shunt * voltages[@to] - through)
}

// The current that flows into the grid, if that follows from the voltages.
pub fn Source.current(self, voltages: [Complex]) -> Complex? {
  (try @admittance) * (voltages[@bus] - @voltage)
}
