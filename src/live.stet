// The part of a farm that has a path to the grid. Nothing else takes part in the power flow.
import graph
import ./farm { Farm, Name }

fn live_buses(farm: Farm) -> Set<Name> {
  links = farm.cables.filter(cable => cable.connected).map(cable => (cable.from, cable.to))
    + farm.transformers.filter(each => each.connected).map(each => (each.high, each.low))

  var neighbors = Map<Name, List<Name>>()
  for (from, to) in links {
    neighbors.get_or_insert(from, []).push(to)
    neighbors.get_or_insert(to, []).push(from)
  }

  graph.reachable([farm.grid.bus], bus => neighbors.get(bus) else [])
}

pub fn live_part(farm: Farm) -> Farm {
  claim every inverter in result.inverters { inverter.connected }
  claim identical(
    result.inverters,
    farm.inverters.filter(each => each.connected and live_buses(farm).has(each.bus)),
  )

  live = live_buses(farm)
  Farm {
    ..farm,
    buses: farm.buses.filter(bus => live.has(bus.name)),
    cables: farm.cables.filter(each => each.connected and live.has(each.from)),
    transformers: farm.transformers.filter(each => each.connected and live.has(each.high)),
    inverters: farm.inverters.filter(each => each.connected and live.has(each.bus)),
  }
}

// The equipment that's switched off, or cut off from the grid.
pub fn disconnected_names(farm: Farm) -> List<Text> {
  live = Set.of(live_part(farm).equipment_names())
  farm.equipment_names().filter(name => not live.has(name))
}
