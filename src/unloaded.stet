// Where Newton's method starts. Starting every bus at one voltage would drive a large current
// through a tap that's far from 0, and on a weak grid the method doesn't recover from that.
import ./complex { Complex }
import ./network { Network }
import ./sparse { Block }

// The voltages that the turns ratios alone would give, with the grid's bus at its source's voltage.
pub fn voltages(circuit: Network, positions: [Int]) -> List<Complex>? {
  multiplied_outward(circuit, positions) else with_circulating_current(circuit, positions)
}

// This is much the quicker way. It returns none if the ratios around a loop disagree.
fn multiplied_outward(circuit: Network, positions: [Int]) -> List<Complex>? {
  var multiples = List.filled(circuit.buses.size, 0.0)
  multiples[circuit.source.bus] = 1.0
  for i in circuit.outward {
    branch = circuit.branches[i]
    ratio = branch.ratio_at(circuit.changers, positions)
    if multiples[branch.to] == 0.0 {
      multiples[branch.to] = multiples[branch.from] / ratio
    } else if multiples[branch.from] == 0.0 {
      multiples[branch.from] = multiples[branch.to] * ratio
    } else if not multiples[branch.from].is_near(multiples[branch.to] * ratio, 1e-14) {
      return none
    }
  }

  multiples.map(multiple => circuit.source.voltage * multiple)
}

fn with_circulating_current(circuit: Network, positions: [Int]) -> List<Complex>? {
  source = circuit.source
  var admittances = sparse.Matrix(circuit.pattern)
  var currents = List.filled(circuit.buses.size, complex.zero)  // With every bus at 1 per unit.
  for branch in circuit.branches {
    ratio = branch.ratio_at(circuit.changers, positions)
    mutual = -branch.series / ratio
    for (row, column, admittance) in [
      (branch.from, branch.from, -mutual / ratio),
      (branch.from, branch.to, mutual),
      (branch.to, branch.from, mutual),
      (branch.to, branch.to, branch.series),
    ] {
      admittances.add(row, column, Block { direct: admittance, mirrored: complex.zero })
      currents[row] += admittance
    }
  }

  drops = (try admittances.factor(pinned: source.bus)).solve(currents)
  drops.map(drop => source.voltage * (complex.one - drop))
}
