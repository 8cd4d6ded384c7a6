// The part of a farm that has a path to the grid. Nothing else takes part in the power flow.
import graph
import ./farm { Farm, Name }

// A cable or a transformer that's switched on runs from one bus to the other.
spec fn runs(farm: Farm, from: Name, to: Name) -> Bool {
  (any cable in farm.cables { cable.connected and cable.from == from and cable.to == to })
    or any unit in farm.transformers { unit.connected and unit.high == from and unit.low == to }
}

spec fn are_joined(farm: Farm, a: Name, b: Name) -> Bool { runs(farm, a, b) or runs(farm, b, a) }

fn closed_links(farm: Farm) -> List<(Name, Name)> {
  claim every from: Name, to: Name { result.has((from, to)) == runs(farm, from, to) }

  farm.cables.filter(cable => cable.connected).map(cable => (cable.from, cable.to))
    + farm.transformers.filter(each => each.connected).map(each => (each.high, each.low))
}

spec fn lists(neighbors: Map<Name, List<Name>>, bus: Name, other: Name) -> Bool {
  neighbors.get(bus) is some(others) and others.has(other)
}

fn neighbors_by_bus(links: [(Name, Name)]) -> Map<Name, List<Name>> {
  claim every a: Name, b: Name {
    lists(result, a, b) == (links.has((a, b)) or links.has((b, a)))
  }

  var neighbors = Map<Name, List<Name>>()
  for i, (from, to) in links {
    invariant every a: Name, b: Name {
      lists(neighbors, a, b) == (links[..i].has((a, b)) or links[..i].has((b, a)))
    }

    neighbors.get_or_insert(from, []).push(to)
    neighbors.get_or_insert(to, []).push(from)
  }

  neighbors
}

fn live_buses(farm: Farm) -> Set<Name> {
  // Every bus that has a path to the grid is found.
  claim result.has(farm.grid.bus)
  claim every bus: Name, other: Name {
    if result.has(bus) and are_joined(farm, bus, other) { result.has(other) }
  }

  // Every bus that's found has a path to the grid, through those that were found before it.
  claim every i, bus in result.keys() {
    bus == farm.grid.bus or any earlier in 0..i { are_joined(farm, result.keys()[earlier], bus) }
  }

  neighbors = neighbors_by_bus(closed_links(farm))
  graph.reachable([farm.grid.bus], bus => neighbors.get(bus) else [])
}

pub fn live_part(farm: Farm) -> Farm {
  spec reached = live_buses(farm)
  claim every inverter in result.inverters { inverter.connected }
  claim identical(
    result.inverters,
    farm.inverters.filter(each => each.connected and reached.has(each.bus)),
  )

  claim identical(result.buses, farm.buses.filter(bus => reached.has(bus.name)))
  claim identical(
    result.cables,
    farm.cables.filter(each => each.connected and reached.has(each.from)),
  )
  claim identical(
    result.transformers,
    farm.transformers.filter(each => each.connected and reached.has(each.high)),
  )

  // No power can pass through an open switch, even between live buses, or reach a dead bus.
  claim every cable in result.cables { cable.connected and reached.has(cable.to) }
  claim every unit in result.transformers { unit.connected and reached.has(unit.low) }

  live = live_buses(farm)
  Farm {
    ..farm,
    buses: farm.buses.filter(bus => live.has(bus.name)),
    cables: farm.cables.filter(each => each.connected and live.has(each.from)),
    transformers: farm.transformers.filter(each => each.connected and live.has(each.high)),
    inverters: farm.inverters.filter(each => each.connected and live.has(each.bus)),
  }
}

// The equipment that's switched off, or cut off from the grid.
pub fn disconnected_names(farm: Farm) -> List<Text> {
  live = Set.of(live_part(farm).equipment_names())
  farm.equipment_names().filter(name => not live.has(name))
}
