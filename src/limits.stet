// The reasons that an operating point can't be offered.
import ./dispatch { Direction, Hold, Sunshine }
import ./farm { Name }
import ./flow { Flow }
import ./network { Network }

pub type Limit =
  | high_voltage(bus: Name)
  | low_voltage(bus: Name)
  | current(equipment: Name)
  | inverters_held(Direction, Hold)
  | no_inverters(Direction)
  | hunting(transformer: Name)
  | no_convergence

pub fn Limit.describe(self) -> Text {
  match self {
    :high_voltage(bus) => "high voltage at {bus}"
    :low_voltage(bus) => "low voltage at {bus}"
    :current(equipment) => "current in {equipment}"
    :inverters_held(_, :rating) => "inverter ratings"
    :inverters_held(_, :reactive_limit) => "inverter Mvar limits"
    :inverters_held(_, :asleep) => "inverters asleep"
    :no_inverters(_) => "no inverter connected"
    :hunting(transformer) => "tap hunting at {transformer}"
    :no_convergence => "no convergence"
  }
}

// Whether it's a voltage or a current that's out of bounds.
pub fn Limit.is_breach(self) -> Bool { self is :high_voltage(_) | :low_voltage(_) | :current(_) }

pub spec fn is_in_bounds(circuit: Network, solved: Flow) -> Bool {
  (every i in 0..circuit.buses.size { is_bus_in_bounds(circuit, solved, i) })
    and (every i in 0..circuit.branches.size { is_branch_in_bounds(circuit, solved, i) })
    and (every i in 0..circuit.inverters.size { is_inverter_in_bounds(circuit, solved, i) })
}

spec fn is_bus_in_bounds(circuit: Network, solved: Flow, i: Int) -> Bool {
  circuit.buses[i].min_pu <= solved.voltage_pu(i) <= circuit.buses[i].max_pu
}

spec fn is_branch_in_bounds(circuit: Network, solved: Flow, i: Int) -> Bool {
  solved.branch_amps(circuit, i).0 <= circuit.branches[i].max_from_amps
    and solved.branch_amps(circuit, i).1 <= circuit.branches[i].max_to_amps
}

spec fn is_inverter_in_bounds(circuit: Network, solved: Flow, i: Int) -> Bool {
  most = circuit.inverters[i].max_amps else return true
  solved.inverter_amps(circuit, i) <= most
}

// The limit names a voltage or a current that's really out of bounds, and on that side.
pub spec fn is_broken(limit: Limit, circuit: Network, solved: Flow) -> Bool {
  blames_bus(limit, circuit, solved, circuit.buses.size)
    or blames_branch(limit, circuit, solved, circuit.branches.size)
    or blames_inverter(limit, circuit, solved, circuit.inverters.size)
}

// Each of these looks at the first `count` of its kind.
spec fn blames_bus(limit: Limit, circuit: Network, solved: Flow, count: Int) -> Bool {
  any i, bus in circuit.buses {
    i < count
      and ((limit == :high_voltage(bus.name) and not (solved.voltage_pu(i) <= bus.max_pu))
        or (limit == :low_voltage(bus.name) and not (solved.voltage_pu(i) >= bus.min_pu)))
  }
}

spec fn blames_branch(limit: Limit, circuit: Network, solved: Flow, count: Int) -> Bool {
  any i, branch in circuit.branches {
    i < count and limit == :current(branch.name) and not is_branch_in_bounds(circuit, solved, i)
  }
}

spec fn blames_inverter(limit: Limit, circuit: Network, solved: Flow, count: Int) -> Bool {
  any i, inverter in circuit.inverters {
    i < count and limit == :current(inverter.name) and not is_inverter_in_bounds(circuit, solved, i)
  }
}

// Every voltage and current that's out of bounds. Each test is written so that a NaN fails it.
pub fn breaches(circuit: Network, solved: Flow) -> List<Limit> {
  claim result.is_empty() == is_in_bounds(circuit, solved)
  claim every limit: Limit { result.has(limit) == is_broken(limit, circuit, solved) }

  var found = List<Limit>()
  for i, bus in circuit.buses {
    invariant every limit: Limit { found.has(limit) == blames_bus(limit, circuit, solved, i) }

    if not (solved.voltage_pu(i) <= bus.max_pu) { found.push(:high_voltage(bus.name)) }
    if not (solved.voltage_pu(i) >= bus.min_pu) { found.push(:low_voltage(bus.name)) }
  }

  spec by_buses = found
  for i, branch in circuit.branches {
    invariant every limit: Limit {
      found.has(limit) == (by_buses.has(limit) or blames_branch(limit, circuit, solved, i))
    }

    (from_amps, to_amps) = solved.branch_amps(circuit, i)
    if not (from_amps <= branch.max_from_amps and to_amps <= branch.max_to_amps) {
      found.push(:current(branch.name))
    }
  }

  spec by_network = found
  for i, inverter in circuit.inverters {
    invariant every limit: Limit {
      found.has(limit) == (by_network.has(limit) or blames_inverter(limit, circuit, solved, i))
    }

    if inverter.max_amps is some(most) and not (solved.inverter_amps(circuit, i) <= most) {
      found.push(:current(inverter.name))
    }
  }

  found
}

// What holds the inverters once they have all run out in this direction.
pub fn exhaustion(
  circuit: Network,
  sun: Sunshine,
  solved: Flow,
  direction: Direction,
) -> List<Limit> {
  claim not result.is_empty() and every limit in result { not limit.is_breach() }

  if circuit.inverters.is_empty() { return [:no_inverters(direction)] }

  var found = List<Limit>()
  for i, inverter in circuit.inverters {
    room = if circuit.has_reactive_priority {
      dispatch.utmost(inverter, sun, direction)
    } else {
      dispatch.headroom(inverter, sun, solved.outputs[i].mw, direction)
    }

    found.push_unique(:inverters_held(direction, room.hold))
  }

  found
}
