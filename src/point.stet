// Where the farm ends up when the grid asks it for reactive power, and whether that can be offered.
import ./controller
import ./dispatch { Sunshine }
import ./flow { Flow }
import ./limits { Limit }
import ./network { Network }
import ./taps
import ./tolerance

pub type Outcome =
  | offered(Flow)
  | refused(Flow, List<Limit>)
  | hunting(cycle: List<List<Int>>)
  | diverged

// The route has the taps' positions in each round. If they hunt, it ends with the first that
// repeat. `seen` has the voltage at each tap, in each round that converged.
pub data Journey { route: List<List<Int>>, seen: List<List<F64>>, outcome: Outcome }

// Requests are in whole kvar, so that one that's printed can be asked for again exactly.
pub fn to_mvar(kvar: Int) -> F64 { F64(kvar) / 1000.0 }

spec fn is_fair_refusal(found: [Limit], circuit: Network, request_mvar: F64, solved: Flow) -> Bool {
  is_met = (request_mvar - solved.export.im).abs() <= 0.0005
  not found.is_empty()
    and (every limit in found { limit.is_breach() or not is_met })
    and every limit: Limit {
      if limit.is_breach() { found.has(limit) == limits.is_broken(limit, circuit, solved) }
    }
}

// The flow with the taps at `from` moves them to `to`.
spec fn leads(circuit: Network, sun: Sunshine, mvar: F64, from: List<Int>, to: List<Int>) -> Bool {
  controller.settle(circuit, from, sun, mvar) is some(solved)
    and to == stepped(circuit, from, solved)
}

spec fn stepped(circuit: Network, from: List<Int>, solved: Flow) -> [Int] {
  taps.next_positions(
    circuit.changers.map(changer => changer.tap),
    from,
    circuit.changers.map(changer => solved.voltage_pu(changer.bus)),
  )
}

spec fn is_path(circuit: Network, sun: Sunshine, mvar: F64, rounds: [List<Int>]) -> Bool {
  every i in 1..rounds.size { leads(circuit, sun, mvar, rounds[i - 1], rounds[i]) }
}

pub fn operate(circuit: Network, sun: Sunshine, request_kvar: Int) -> Outcome {
  follow(circuit, sun, request_kvar).outcome
}

pub fn follow(circuit: Network, sun: Sunshine, request_kvar: Int) -> Journey {
  claim if result.outcome is :offered(solved) {
    solved.is_balanced(circuit)
      and limits.is_in_bounds(circuit, solved)
      and (to_mvar(request_kvar) - solved.export.im).abs() <= 0.0005
  }

  // A point is refused only for a reason, and it names exactly the bounds that are broken.
  claim if result.outcome is :refused(solved, found) {
    solved.is_balanced(circuit) and is_fair_refusal(found, circuit, to_mvar(request_kvar), solved)
  }

  // No tap is about to move, so a point in a hunting cycle is never offered.
  claim if result.outcome is :offered(solved) {
    every i, changer in circuit.changers {
      taps.is_at_rest(changer.tap, solved.positions[i], solved.voltage_pu(changer.bus))
    }
  }

  claim if result.outcome is :offered(solved) | :refused(solved, _) {
    taps.are_in_range(circuit.changers.map(changer => changer.tap), solved.positions)
      and dispatch.all_respect_limits(solved.outputs, circuit.inverters, sun)
  }

  claim if result.outcome is :offered(solved) | :refused(solved, _) {
    controller.keeps_limit(circuit, solved) and controller.wastes_nothing(circuit, sun, solved)
  }

  // The sequence that's reported would really go round forever.
  claim if result.outcome is :hunting(cycle) {
    cycle.size >= 2
      and is_path(circuit, sun, to_mvar(request_kvar), cycle)
      and leads(circuit, sun, to_mvar(request_kvar), cycle[cycle.size - 1], cycle[0])
  }

  // The plant controller is much faster than a tap, so it settles between one step and the next.
  request_mvar = to_mvar(request_kvar)
  var walk = taps.Walk(circuit.changers.map(changer => changer.tap)), seen = List<List<F64>>()
  loop {
    invariant is_path(circuit, sun, request_mvar, walk.earlier)
    invariant if walk.earlier.last() is some(last) {
      leads(circuit, sun, request_mvar, last, walk.positions)
    }

    decreases walk.untried()

    solved = controller.settle(circuit, walk.positions, sun, request_mvar)
      else return Journey { route: walk.route(), seen, outcome: :diverged }
    voltages_pu = circuit.changers.map(changer => solved.voltage_pu(changer.bus))
    seen.push(voltages_pu)
    match walk.advance(voltages_pu) {
      :moved => {}
      :hunting(cycle) => return Journey {
        route: walk.route() + [cycle[0]],
        seen,
        outcome: :hunting(cycle),
      }
      :settled => return Journey {
        route: walk.route(),
        seen,
        outcome: judge(circuit, sun, request_mvar, solved),
      }
    }
  }
}

fn judge(circuit: Network, sun: Sunshine, request_mvar: F64, take solved: Flow) -> Outcome {
  claim if result is :refused(_, reasons) {
    is_fair_refusal(reasons, circuit, request_mvar, old solved)
  }

  var found = limits.breaches(circuit, solved)
  shortfall = request_mvar - solved.export.im
  is_met = shortfall.abs() <= tolerance.request_mvar
  if is_met and found.is_empty() { return :offered(solved) }

  if not is_met {
    found += limits.exhaustion(circuit, sun, solved, dispatch.direction_of(shortfall))
  }

  :refused(solved, found)
}

// Why the point isn't offered.
pub fn Outcome.limits(self, circuit: Network) -> List<Limit> {
  match self {
    :offered(_) => []
    :refused(_, found) => found
    :hunting(cycle) => taps.moving_in(cycle).map(i => Limit.hunting(circuit.changers[i].name))
    :diverged => [:no_convergence]
  }
}
