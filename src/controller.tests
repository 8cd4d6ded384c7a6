import random
import ./circuit_laws { Answer }
import ./complex { Complex }
import ./farm { Farm }
import ./samples

fn limited(take site: Farm, limit_mw: F64) -> Farm {
  site.grid.max_export_mw = limit_mw
  site
}

// The taps stay where they're listed.
fn settled(circuit: Network, sun: Sunshine, request_mvar: F64) -> Flow? {
  positions: List<Int> = circuit.changers.map(changer => Int(changer.tap.position))
  settle(circuit, positions, sun, request_mvar)
}

fn solved(circuit: Network, sun: Sunshine, request_mvar: F64) -> Flow {
  settled(circuit, sun, request_mvar) else panic("it didn't converge")
}

test "the limit is metered after losses" {
  // The grid takes S through R = 0.01 at 1 per unit, so 0.01 |S|^2 is lost.
  limit_mw = each(0.0, 5.0, 7.0)
  result = solved(Network(limited(samples.one_cable(1.0, 0.0), limit_mw)), 100.0, 3.0)
  expect (result.export - Complex(limit_mw, 3.0)).magnitude() < 1e-7
  expect result.outputs[0].mw.is_near(limit_mw + 0.01 * (limit_mw * limit_mw + 9.0), 1e-7)
}

test "a limit that the losses already keep changes nothing" {
  site = samples.one_cable(1.0, 0.0)
  expect solved(Network(limited(site, 7.5)), 100.0, 3.0) == solved(Network(site), 100.0, 3.0)
}

test "a limit of 0 on a lossless farm frees all of the rating" {
  var site = limited(samples.one_cable(1.0, 1.0), 0.0)
  site.inverters[0].bus = "grid"
  expect solved(Network(site), 100.0, 50.0).outputs
    == [dispatch.Output { mw: 0.0, mvar: 10.0, hold: :rating, given_up_mw: 8.0 }]
}

test "a line that would collapse under all the sun still carries the limit" {
  site = samples.one_cable(0.0, 40.0)
  expect settled(Network(site), 100.0, 0.0) is none
  expect solved(Network(limited(site, 1.0)), 100.0, 0.0).export.re.is_near(1.0, 1e-7)

  // MW aren't given up to hold off a collapse.
  expect settled(Network(limited(site, each(7.0, 9.0))), 100.0, 0.0) is none
}

fn sunshine_mw(inverter: farm.Inverter, sun: Sunshine) -> F64 {
  min(inverter.peak_mw * sun / 100.0, inverter.mva)
}

test "on any farm, one ceiling holds the export at its limit, or nothing is given up" (seed: u64) {
  var rng = random.new(seed)
  site = samples.oversized_farm(edit rng)
  circuit = Network(site)
  sun = F64(25 * rng.below(5))
  request = samples.between(edit rng, -15.0, 15.0)
  result = solved(circuit, sun, request)
  expect Answer(circuit, result).is_lawful(site)
  expect result.export.im.is_near(request, 1e-6)
    or result.outputs.all(each => each.hold is not none)

  limit_mw = site.grid.max_export_mw else panic("it has a limit")
  var ceiling = 0.0
  for i, inverter in circuit.inverters {
    ceiling = max(ceiling, result.outputs[i].mw / inverter.mva)
  }

  for i, inverter in circuit.inverters {
    output = result.outputs[i]
    expect output.mw.is_near(min(sunshine_mw(inverter, sun), ceiling * inverter.mva), 1e-9)
    expect output.given_up_mw == sunshine_mw(inverter, sun) - output.mw
  }

  expect result.export.re <= limit_mw + 1e-7
  expect result.given_up_mw() == 0.0 or result.export.re >= limit_mw - 1e-7
}

fn with_priority(site: Farm) -> Network { Network(site, has_reactive_priority: true) }

test "priority gives up just enough MW to meet the request at the grid" {
  // The inverter makes S + 0.02j |S|^2 for the grid's S, and that has to be 10 MVA.
  result = solved(with_priority(samples.one_cable(0.0, 2.0)), 100.0, 6.0)
  mw = result.export.re
  expect result.export.im.is_near(6.0, 1e-7) and result.given_up_mw().is_near(8.0 - mw, 1e-7)
  expect Complex(mw, 6.0 + 0.02 * (mw * mw + 36.0)).magnitude().is_near(10.0, 1e-7)
}

test "priority supplies the Mvar that keep a weak line from collapsing" {
  // With X = 0.08, 10 MW collapse unless the inverter supplies Mvar. The grid takes P alone, so
  // P^2 + (X P^2)^2 = 100.
  var site = samples.one_cable(0.0, 8.0)
  site.inverters[0].peak_mw = 12.0
  expect settled(Network(site), 100.0, 0.0) is none

  export = solved(with_priority(site), 100.0, 0.0).export
  expect (export - Complex(((3.56.sqrt() - 1.0) / 0.0128).sqrt(), 0.0)).magnitude() < 1e-6
}

test "a request that's met on the way to the utmost is met there, and one beyond that isn't" {
  // The line absorbs less as its MW fall, and the neighbor's MW keep that up to the very end.
  var site = samples.one_cable(0.0, 0.5)
  site.inverters.push(farm.Inverter {
    name: "neighbor",
    bus: "field",
    mva: 10.0,
    peak_mw: 10.0,
    max_absorb_mvar: 0.0,
  })

  circuit = with_priority(site)
  utmost = solved(circuit, 100.0, -20.0)
  expect utmost.outputs[0]
    == dispatch.Output { mw: 0.0, mvar: -10.0, hold: :rating, given_up_mw: 8.0 }

  request = utmost.export.im - 0.05
  result = solved(circuit, 100.0, request)
  expect result.export.im.is_near(request, 1e-7)
  expect result.outputs[0].mw > solved(circuit, 100.0, request - 0.001).outputs[0].mw > 1.0
  expect solved(circuit, 100.0, request - 0.1) == utmost
}

test "on any farm, priority changes nothing until the spare room has run out" (seed: u64) {
  var rng = random.new(seed), site = samples.oversized_farm(edit rng)
  if rng.below(2) == 0 { site.grid.max_export_mw = none }
  (sun, request) = (F64(25 * rng.below(5)), samples.between(edit rng, -8.0, 8.0))
  without = solved(Network(site), sun, request)
  if without.outputs.any(each => each.hold is none) {
    expect solved(with_priority(site), sun, request) == without
  }
}
