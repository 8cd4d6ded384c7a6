import json { Json }
import random
import ./circuit_laws { Answer }
import ./complex { Complex }
import ./farm { Farm }
import ./samples
import ./solver_helpers { converged, expect_same_voltages, listed_positions, plain_answer }

fn limited(take site: Farm, limit_mw: F64) -> Farm {
  site.grid.max_export_mw = limit_mw
  site
}

// The taps stay where they're listed.
fn try_settle(circuit: Network, sun: Sunshine, request_mvar: F64) -> Flow? {
  settle(circuit, listed_positions(circuit), sun, request_mvar)
}

fn settled(circuit: Network, sun: Sunshine, request_mvar: F64) -> Flow {
  converged(try_settle(circuit, sun, request_mvar))
}

test "the limit is metered after losses" {
  // The grid takes S through R = 0.01 at 1 per unit, so 0.01 |S|^2 is lost.
  limit_mw = each(0.0, 5.0, 7.0)
  result = settled(Network(limited(samples.one_cable(1.0, 0.0), limit_mw)), 100.0, 3.0)
  expect (result.export - Complex(limit_mw, 3.0)).magnitude() < 1e-7
  expect result.outputs[0].mw.is_near(limit_mw + 0.01 * (limit_mw * limit_mw + 9.0), 1e-7)
}

test "a limit that the losses already keep changes nothing" {
  site = samples.one_cable(1.0, 0.0)
  expect settled(Network(limited(site, 7.5)), 100.0, 3.0) == settled(Network(site), 100.0, 3.0)
}

test "a limit of 0 on a lossless farm frees all of the rating" {
  var site = limited(samples.one_cable(1.0, 1.0), 0.0)
  site.inverters[0].bus = "grid"
  expect settled(Network(site), 100.0, 50.0).outputs
    == [dispatch.Output { mw: 0.0, mvar: 10.0, hold: :rating, given_up_mw: 8.0 }]
}

test "a line that would collapse under all the sun still carries the limit" {
  site = samples.one_cable(0.0, 40.0)
  expect try_settle(Network(site), 100.0, 0.0) is none
  expect settled(Network(limited(site, 1.0)), 100.0, 0.0).export.re.is_near(1.0, 1e-7)

  // MW aren't given up to hold off a collapse.
  expect try_settle(Network(limited(site, each(7.0, 9.0))), 100.0, 0.0) is none
}

fn sunshine_mw(inverter: farm.Inverter, sun: Sunshine) -> F64 {
  min(inverter.peak_mw * sun / 100.0, inverter.mva)
}

test "on any farm, one ceiling holds the export at its limit, or nothing is given up" (seed: u64) {
  var rng = random.new(seed)
  site = samples.oversized_farm(edit rng)
  circuit = Network(site)
  sun = samples.random_sun(edit rng)
  request = samples.between(edit rng, -15.0, 15.0)
  result = settled(circuit, sun, request)
  expect Answer(circuit, result).is_lawful(site)
  expect result.export.im.is_near(request, 1e-6)
    or result.outputs.all(each => each.hold is not none)

  limit_mw = site.grid.max_export_mw else panic("it has a limit")
  var ceiling = 0.0
  for i, inverter in circuit.inverters {
    ceiling = max(ceiling, result.outputs[i].mw / inverter.mva)
  }

  for i, inverter in circuit.inverters {
    output = result.outputs[i]
    expect output.mw.is_near(min(sunshine_mw(inverter, sun), ceiling * inverter.mva), 1e-9)
    expect output.given_up_mw == sunshine_mw(inverter, sun) - output.mw
  }

  expect result.export.re <= limit_mw + 1e-7
  expect result.given_up_mw() == 0.0 or result.export.re >= limit_mw - 1e-7
}

fn with_priority(site: Farm) -> Network { Network(site, has_reactive_priority: true) }

test "priority gives up just enough MW to meet the request at the grid" {
  // The inverter makes S + 0.02j |S|^2 for the grid's S, and that has to be 10 MVA.
  result = settled(with_priority(samples.one_cable(0.0, 2.0)), 100.0, 6.0)
  mw = result.export.re
  expect result.export.im.is_near(6.0, 1e-7) and result.given_up_mw().is_near(8.0 - mw, 1e-7)
  expect Complex(mw, 6.0 + 0.02 * (mw * mw + 36.0)).magnitude().is_near(10.0, 1e-7)
}

test "priority supplies the Mvar that keep a weak line from collapsing" {
  // With X = 0.08, 10 MW collapse unless the inverter supplies Mvar. The grid takes P alone, so
  // P^2 + (X P^2)^2 = 100.
  var site = samples.one_cable(0.0, 8.0)
  site.inverters[0].peak_mw = 12.0
  expect try_settle(Network(site), 100.0, 0.0) is none

  export = settled(with_priority(site), 100.0, 0.0).export
  expect (export - Complex(((3.56.sqrt() - 1.0) / 0.0128).sqrt(), 0.0)).magnitude() < 1e-6
}

test "a request that's met on the way to the utmost is met there, and one beyond that isn't" {
  // The line absorbs less as its MW fall, and the neighbor's MW keep that up to the very end.
  var site = samples.one_cable(0.0, 0.5)
  site.inverters.push(farm.Inverter {
    name: "neighbor",
    bus: "field",
    mva: 10.0,
    peak_mw: 10.0,
    max_absorb_mvar: 0.0,
  })

  circuit = with_priority(site)
  utmost = settled(circuit, 100.0, -20.0)
  expect utmost.outputs[0]
    == dispatch.Output { mw: 0.0, mvar: -10.0, hold: :rating, given_up_mw: 8.0 }

  request = utmost.export.im - 0.05
  result = settled(circuit, 100.0, request)
  expect result.export.im.is_near(request, 1e-7)
  expect result.outputs[0].mw > settled(circuit, 100.0, request - 0.001).outputs[0].mw > 1.0
  expect settled(circuit, 100.0, request - 0.1) == utmost
}

test "on any farm, priority changes nothing until the spare room has run out" (seed: u64) {
  var rng = random.new(seed), site = samples.oversized_farm(edit rng)
  if rng.below(2) == 0 { site.grid.max_export_mw = none }
  (sun, request) = (samples.random_sun(edit rng), samples.between(edit rng, -8.0, 8.0))
  without = settled(Network(site), sun, request)
  if without.outputs.any(each => each.hold is none) {
    expect settled(with_priority(site), sun, request) == without
  }
}

// What the controller tells every inverter, as fractions of its rating.
data Orders { ceiling: F64, sign: F64, shared: F64, raised: F64 }

// A plain model of an inverter's MW and Mvar, which shares no code with the dispatch.
fn Orders.power(self, inverter: farm.Inverter, sun: Sunshine) -> Complex {
  if sun == 0.0 and not inverter.reactive_at_night { return complex.zero }
  mva = inverter.mva
  mw = min(sunshine_mw(inverter, sun), @ceiling * mva)
  listed = (if @sign > 0.0 { inverter.max_supply_mvar } else { inverter.max_absorb_mvar }) else mva
  from_spare_room = min(@shared * mva, (mva * mva - mw * mw).sqrt())
  mvar = min(max(from_spare_room, @raised * mva), listed)
  Complex(min(mw, (mva * mva - mvar * mvar).sqrt()), @sign * mvar)
}

fn Orders.answer(self, site: Farm, sun: Sunshine) -> Answer? {
  plain_answer(site, Map.of(Network(site).inverters, each => ("{each.name}", @power(each, sun))))
}

// The plain solver's answer to a request, if the inverters' spare room meets it.
fn plain_answer_to(site: Farm, sun: Sunshine, request_mvar: F64) -> Answer? {
  var orders = Orders { ceiling: 1.0, sign: 1.0, shared: 0.0, raised: 0.0 }
  if (try orders.answer(site, sun)).export.im > request_mvar { orders.sign = -1.0 }

  var low = 0.0, high = 1.0
  for _ in 0..40 {
    orders.shared = (low + high) / 2.0
    answer = orders.answer(site, sun)
    if answer is some(short) and orders.sign * (request_mvar - short.export.im) > 0.0 {
      low = orders.shared
    } else {
      high = orders.shared
    }

    if answer is some(met) and met.export.im.is_near(request_mvar, 1e-7) { return met }
  }

  none
}

fn random_orders(edit rng: random.Rng, has_priority: Bool) -> Orders {
  is_raised = has_priority and rng.below(4) > 0
  Orders {
    ceiling: if rng.below(3) == 0 { 1.0 } else { 1.0 - rng.float().powi(3) },
    sign: if rng.below(2) == 0 { 1.0 } else { -1.0 },
    shared: if is_raised { 1.0 } else { rng.float() },
    raised: if is_raised { 1.0 - rng.float().powi(2) } else { 0.0 },
  }
}

// The orders that would explain a flow. There's a ceiling only if the export is at its limit.
fn orders_behind(circuit: Network, sun: Sunshine, result: Flow) -> Orders {
  sign = if result.outputs.any(each => each.mvar < 0.0) { -1.0 } else { 1.0 }
  var orders = Orders { ceiling: 0.0, sign, shared: 0.0, raised: 0.0 }
  for i, inverter in circuit.inverters {
    orders.ceiling = max(orders.ceiling, result.outputs[i].mw / inverter.mva)
    orders.shared = max(orders.shared, result.outputs[i].mvar.abs() / inverter.mva)
  }

  if not (circuit.max_export_mw is some(limit_mw) and result.export.re.is_near(limit_mw, 1e-6)) {
    orders.ceiling = 1.0
  }

  if not circuit.has_reactive_priority or result.outputs.any(each => each.hold is none) {
    return orders
  }

  for i, inverter in circuit.inverters {
    if result.outputs[i].mw < orders.power(inverter, sun).re - 1e-12 {
      orders.raised = max(orders.raised, result.outputs[i].mvar.abs() / inverter.mva)
    }
  }

  orders
}

// Gives a farm some orders, and asks the controller for the export that the plain solver finds.
fn expect_orders_recovered(edit rng: random.Rng) {
  var site = samples.weak_farm(edit rng)
  if rng.below(2) == 0 {
    site.grid.short_circuit_mva = samples.between(edit rng, 150.0, 900.0)
  }

  samples.oversize(edit site, edit rng)
  (sun, has_priority) = (samples.random_sun(edit rng), rng.below(3) > 0)
  orders = random_orders(edit rng, has_priority)
  expected = orders.answer(site, sun) else return

  // A collapse can be near once a voltage is far from nominal.
  if expected.voltages_pu.any((_, voltage) => not (0.8 < voltage.magnitude() < 1.2)) { return }
  if expected.export.re < 0.0 { return }

  site.grid.max_export_mw = if orders.ceiling < 1.0 { expected.export.re } else { none }
  circuit = Network(site, has_priority)
  result = settled(circuit, sun, expected.export.im)

  // Near a corner or a peak, other orders give the same export. So these are read from the result.
  found = orders_behind(circuit, sun, result)
  for i, inverter in circuit.inverters {
    output = result.outputs[i]
    expect (Complex(output.mw, output.mvar) - found.power(inverter, sun)).magnitude() < 1e-5
  }

  // With no limit, more Mvar than these orders give would lose MW for nothing.
  match site.grid.max_export_mw {
    some(limit_mw) => expect result.export.re <= limit_mw + 1e-6
    none => expect result.outputs.sum(each => each.mvar.abs())
      <= expected.outputs.values().sum(each => each.im.abs()) + 1e-3
  }

  // A higher ceiling that keeps the limit wins, even if it has too little room. Under priority that
  // can only be so right beside the utmost.
  expect result.export.im.is_near(expected.export.im, 0.0005)
    or (found.ceiling > orders.ceiling and (not has_priority or orders.raised > 0.9999))
}

test "on any farm, the controller finds orders that give an export, if any do" (seed: u64) {
  set_time_limit(120s)
  var rng = random.new(seed)
  for _ in 0..10 { expect_orders_recovered(edit rng) }
}

fn expect_met_if_in_bounds(site: Farm, sun: Sunshine, has_priority: Bool, expected: Answer) {
  if not expected.broken_bounds(site).is_empty() { return }

  circuit = Network(site, has_priority)
  found = Answer(circuit, settled(circuit, sun, expected.export.im))
  expect found.export.im.is_near(expected.export.im, 1e-6)
  expect_same_voltages(found, expected, within_pu: 1e-4)
}

test "however inverters differ in size or limits, what they can meet in bounds is met" (seed: u64) {
  set_time_limit(120s)
  var rng = random.new(seed)
  for _ in 0..200 {
    (site, sun) = (samples.uneven_farm(edit rng), samples.random_sun(edit rng))
    orders = Orders { ..random_orders(edit rng, has_priority: false), ceiling: 1.0 }
    expected = orders.answer(site, sun) else continue
    expect_met_if_in_bounds(site, sun, has_priority: rng.below(2) == 0, expected)
  }
}

// Losses put the answer elsewhere, so the solver has to pass the point where a large inverter is
// held and only small ones are free.
test "a request for just what uneven inverters make is met, if it's in bounds" (seed: u64) {
  set_time_limit(120s)
  var rng = random.new(seed)
  for _ in 0..10 {
    (site, sun) = (samples.uneven_farm(edit rng), samples.random_sun(edit rng))
    orders = random_orders(edit rng, has_priority: false)
    request = site.inverters.sum(each => orders.power(each, sun).im)
    expected = plain_answer_to(site, sun, request) else continue
    expect_met_if_in_bounds(site, sun, has_priority: rng.below(2) == 0, expected)
  }
}

// A ceiling just under a full inverter's rating frees Mvar, which can save more in losses than the
// MW that it costs. Then two ceilings give the same export.
test "under priority, what a slight ceiling meets in bounds is met" (seed: u64) {
  set_time_limit(120s)
  var rng = random.new(seed)
  for _ in 0..30 {
    var site =
      samples.one_cable(samples.between(edit rng, 0.2, 1.2), samples.between(edit rng, 0.5, 3.0))
    site.grid.short_circuit_mva = samples.between(edit rng, 100.0, 5000.0)
    site.inverters[0].peak_mw = 12.0
    mva = samples.between(edit rng, 0.1, 10.0)
    site.inverters.push(farm.Inverter {
      name: "yard",
      bus: "grid",
      mva,
      peak_mw: mva * rng.float(),
    })

    orders = Orders {
      ..random_orders(edit rng, has_priority: false),
      ceiling: 1.0 - 0.02 * rng.float(),
    }

    expected = orders.answer(site, 100.0) else continue
    if not expected.broken_bounds(site).is_empty() { continue }

    site.grid.max_export_mw = expected.export.re
    expect settled(with_priority(site), 100.0, expected.export.im).export.im
      .is_near(expected.export.im, 0.0005)
  }
}

data Query is Json { site: Farm, has_priority: Bool, sun: Sunshine, request_mvar: F64 }

fn frail_query(edit rng: random.Rng) -> Query {
  site = samples.frail_farm(edit rng)
  has_priority = rng.below(2) == 0
  sun = samples.random_sun(edit rng)
  request_mvar = samples.total_mva(site) * samples.between(edit rng, -0.7, 0.9)
  Query { site, has_priority, sun, request_mvar }
}

// The plain solver starts from the unloaded voltages, and only comes to rest on the highest flow.
fn expect_highest_flow(query: Query) {
  Query { site, has_priority, sun, request_mvar } = query
  circuit = Network(site, has_priority)
  found = Answer(circuit, try_settle(circuit, sun, request_mvar) else return)
  highest = plain_answer(site, found.outputs) else return
  expect_same_voltages(found, highest, within_pu: 1e-5)
}

test "however weak the grid, the same outputs give no higher flow than the one found" (seed: u64) {
  set_time_limit(120s)
  var rng = random.new(seed)
  for _ in 0..30 { expect_highest_flow(frail_query(edit rng)) }
}

test "the flow that's found is the highest, where one could collapse in two ways at once" {
  var rng = random.new(226_355)
  query = frail_query(edit rng)
  expect samples.fingerprint(query) == "f3ea09d4"
  expect_highest_flow(query)
}
