import random
import ./circuit_laws { Answer }
import ./farm { Farm }
import ./farm_files
import ./samples
import ./solver_helpers { converged, expect_same_voltages, listed_positions, plain_answer }

fn solved(site: Farm, sun: Sunshine, request_mvar: F64) -> Flow {
  circuit = Network(site)
  converged(solve(circuit, listed_positions(circuit), sun, request_mvar))
}

test "a lossless line matches the textbook" {
  // The far end is at V + jX conj(S / V), where V = 1, X = 0.02 and S = 8 + 3j.
  result = solved(samples.one_cable(0.0, 2.0), 100.0, 3.0)
  expect (result.voltages[1] - Complex(1.06, 0.16)).magnitude() < 1e-9
  expect (result.export - Complex(8.0, 3.0)).magnitude() < 1e-8
  expect result.outputs[0].mvar.is_near(3.0 + 0.02 * 73.0, 1e-8)
}

test "an inverter that runs out is held, and the voltage matches the closed form" {
  // With S = 8 + 6j and Z = 0.01 + 0.02j, |V|^4 - (1 + 2 (RP + XQ)) |V|^2 + |Z|^2 |S|^2 = 0.
  result = solved(samples.one_cable(1.0, 2.0), 100.0, 50.0)
  expect result.outputs == [dispatch.Output { mw: 8.0, mvar: 6.0, hold: :rating }]
  expect result.voltage_pu(1).powi(2).is_near(0.7 + (0.49 - 0.05).sqrt(), 1e-9)
}

test "more power than a line can carry doesn't converge" {
  expect solve(Network(samples.one_cable(0.0, 40.0)), [], 100.0, 0.0) is none
}

test "a grid that's barely stronger than the farm converges on its upper solution" {
  var site = samples.one_cable(0.0, 0.01)
  site.grid = farm.Grid { bus: "grid", short_circuit_mva: 10.0, x_over_r: 1e6 }

  // As above, with S = 8 + 5j and Z = 0.1j.
  expect solved(site, 100.0, 5.0).voltage_pu(0).powi(2).is_near(1.0 + 0.11.sqrt(), 1e-5)
}

test "a meter of cable at 400 kV converges" {
  var site = samples.one_cable(1e-5, 1e-4)
  for edit bus in site.buses { bus.kv = 400.0 }
  expect (solved(site, 100.0, 3.0).export - Complex(8.0, 3.0)).magnitude() < 1e-5
}

test "a farm of one bus delivers what its inverters make" {
  var site = samples.one_cable(1.0, 1.0)
  site.cables.clear()
  site.inverters[0].bus = "grid"
  expect (solved(site, 50.0, -2.0).export - Complex(4.0, -2.0)).magnitude() < 1e-12
}

test "a cable with no inverters supplies its charging power" {
  var site = samples.one_cable(0.01, 0.01)
  site.inverters.clear()
  site.cables[0].c_nf_per_km = 1000.0
  expect solved(site, 50.0, 0.0).export.im.is_near(0.0314159, 1e-6)
}

// On the way, the field is held and only the roof is free.
test "Newton's method alone doesn't push a field's Mvar through a small roof's bus" {
  (listed, sun, request_mvar) =
    each((farm_files.absorber, 50.0, -4.0), (farm_files.tiny_roof, 100.0, -33.04))
  result = solved(farm.parse(listed), sun, request_mvar)
  expect result.export.im.is_near(request_mvar, 1e-6)
  expect result.voltages.all(voltage => voltage.magnitude() > 0.97)
}

test "any farm's solution obeys the circuit laws, and meets the request if it can" (seed: u64) {
  var rng = random.new(seed)
  site = samples.random_farm(edit rng)
  request = samples.between(edit rng, -15.0, 15.0)
  result = solved(site, samples.random_sun(edit rng), request)

  expect Answer(Network(site), result).is_lawful(site)
  expect result.export.im.is_near(request, 1e-6)
    or result.outputs.all(each => each.hold is not none)
}

test "any farm's losses are what it makes and doesn't deliver" (seed: u64) {
  var rng = random.new(seed)
  site = samples.random_farm(edit rng)
  result = solved(site, 70.0, 2.0)
  made = Complex(result.outputs.sum(each => each.mw), result.outputs.sum(each => each.mvar))

  expect (made - result.export - result.total_loss(Network(site))).magnitude() < 1e-6
}

test "any farm's currents are those of the circuit laws" (seed: u64) {
  var rng = random.new(seed)
  site = samples.random_farm(edit rng)
  circuit = Network(site)
  result = solved(site, 70.0, 2.0)
  answer = Answer(circuit, result)
  expected = Map.of_pairs(
    site.cables.map(each => (each.name, answer.cable_amps(site, each)))
      + site.transformers.map(each => (each.name, answer.winding_amps(site, each)))
  )

  for i, branch in circuit.branches {
    (at_from, at_to) = expected.get(branch.name) else panic("the branch is listed")
    (from_amps, to_amps) = result.branch_amps(circuit, i)
    expect from_amps.is_near(at_from.magnitude(), 1e-6) and to_amps.is_near(at_to.magnitude(), 1e-6)
  }
}

// The plain solver's answer when the inverters make `total_mvar` between them.
fn plain_answer_for_total(site: Farm, sun: Sunshine, total_mvar: F64) -> Answer? {
  circuit = Network(site)
  var outputs = Map<Text, Complex>()
  for i, output in dispatch.share(circuit.inverters, sun, total_mvar) {
    outputs[circuit.inverters[i].name] = Complex(output.mw, output.mvar)
  }

  plain_answer(site, outputs)
}

// The plant controller can hold a point only if the grid's Mvar follow the inverters'. At the edge
// of collapse they hardly do, and beyond it they go the other way.
fn is_controllable(site: Farm, sun: Sunshine, answer: Answer) -> Bool {
  made_mvar = answer.outputs.values().sum(power => power.im)
  eased = plain_answer_for_total(site, sun, 0.999 * made_mvar) else return false
  made_mvar == 0.0 or (answer.export.im - eased.export.im) / (0.001 * made_mvar) >= 0.1
}

test "on a weak grid with taps far from 0, a stable solution is always found" (seed: u64) {
  set_time_limit(120s)
  var rng = random.new(seed)
  for _ in 0..10 { expect_stable_solution_found(edit rng) }
}

fn expect_stable_solution_found(edit rng: random.Rng) {
  site = samples.weak_farm(edit rng)
  sun = samples.random_sun(edit rng)
  total_mvar = samples.total_mva(site) * samples.between(edit rng, -0.5, 0.7)
  expected = plain_answer_for_total(site, sun, total_mvar) else return
  expect expected.is_lawful(site)
  if not is_controllable(site, sun, expected) { return }

  found = Answer(Network(site), solved(site, sun, expected.export.im))
  expect_same_voltages(found, expected, within_pu: 1e-6)
}

test "a tap at any position leaves a weak grid's own voltage as it was" {
  // The grid takes S = 4 + 0j through Z = 0.05j, so |V|^4 - |V|^2 + 0.04 = 0.
  var site = samples.one_transformer(12.0)
  site.grid = farm.Grid { bus: "grid", short_circuit_mva: 20.0, x_over_r: 1e6 }
  site.transformers[0].tap = farm.Tap {
    lowest: -16,
    highest: 16,
    step_percent: 1.25,
    position: each(-16..17),
  }

  expect solved(site, 50.0, 0.0).voltage_pu(0).powi(2).is_near(0.5 + 0.21.sqrt(), 1e-5)
}
