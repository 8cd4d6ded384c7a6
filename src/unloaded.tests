import random
import ./samples
import ./solver_helpers { listed_positions }

test "the two ways to find the unloaded voltages agree, wherever the grid is" (seed: u64) {
  var rng = random.new(seed), site = samples.weak_farm(edit rng)
  site.grid.bus = site.buses[rng.below(site.buses.size)].name
  circuit = Network(site)
  positions = listed_positions(circuit)
  general = with_circulating_current(circuit, positions) else panic("every bus has a path")

  if multiplied_outward(circuit, positions) is some(quick) {
    for bus, voltage in quick { expect (voltage - general[bus]).magnitude() < 1e-9 }
  } else {
    expect site.transformers.any(unit => unit.name == "main1")
  }
}
