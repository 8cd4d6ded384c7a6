// The circuit's equations, linearized at a guess, and the one test for voltage collapse.
import ./complex { Complex }
import ./flow { Flow }
import ./network { Network }
import ./sparse { Block }

// How the power that leaves each bus changes with the voltages.
pub type Jacobian {
  factors: sparse.Factors,
  grid_row: List<(Int, Block)>,  // The derivatives for the grid's bus, of its branches alone.
}

// Returns none if the guess is at or past a collapse, so no step can be taken from one.
pub fn Jacobian.at(circuit: Network, guess: Flow) -> Jacobian? {
  source = circuit.source
  var matrix = sparse.Matrix(circuit.pattern), grid_row = List<(Int, Block)>()
  for_each_derivative(circuit, guess, (row, column, block) => {
    matrix.add(row, column, block)
    if row == source.bus { grid_row.push((column, block)) }
  })

  if source.admittance is some(admittance) and source.current(guess.voltages) is some(current) {
    matrix.add(source.bus, source.bus, by_own(guess.voltages[source.bus], current, admittance))
  }

  factors = try matrix.factor(pinned: if source.admittance is none { source.bus } else { none })
  if is_past_collapse(factors) { none } else { Jacobian { factors, grid_row } }
}

// With no load, every pivot is purely mirrored, and one changes sign at each collapse. The whole
// determinant would miss two buses that have both collapsed. Two collapses can also cancel in one
// pivot, so every guess is tested, and not only the last.
fn is_past_collapse(factors: sparse.Factors) -> Bool { not factors.are_all_mirrored() }

// The voltage changes that carry this much more power away from each bus.
pub fn Jacobian.changes_for(self, take powers: List<Complex>) -> List<Complex> {
  @factors.solve(powers)
}

// How much more reactive power the branches draw from the grid's bus, after these voltage changes.
pub fn Jacobian.mvar_drawn(self, changes: [Complex]) -> F64 {
  @grid_row.sum(((column, block)) => block.apply(changes[column]).im)
}

// Visits the derivatives of the power that flows from a bus (the row) into each of its branches,
// with respect to the voltage at either end (the column).
fn for_each_derivative(circuit: Network, guess: Flow, visit: fn(Int, Int, Block)) {
  for i, branch in circuit.branches {
    ratio = branch.ratio_at(circuit.changers, guess.positions)
    own = branch.series + branch.shunt
    mutual = -branch.series / ratio
    (from, to) = (branch.from, branch.to)
    (at_from, at_to) = guess.currents[i]

    visit(from, from, by_own(guess.voltages[from], at_from, own / (ratio * ratio)))
    visit(to, to, by_own(guess.voltages[to], at_to, own))
    visit(from, to, by_other(guess.voltages[from], mutual))
    visit(to, from, by_other(guess.voltages[to], mutual))
  }
}

// S = V conj(I), so dS = conj(I) dV + V conj(Y) conj(dV).
fn by_own(voltage: Complex, current: Complex, admittance: Complex) -> Block {
  Block { direct: current.conjugate(), mirrored: voltage * admittance.conjugate() }
}

// The far end's voltage acts only through the current.
fn by_other(voltage: Complex, admittance: Complex) -> Block {
  Block { direct: complex.zero, mirrored: voltage * admittance.conjugate() }
}
