import random

const node_count = 8

type Node = Int where 0 <= it < node_count

fn random_complex(edit rng: random.Rng) -> Complex { Complex(rng.float(), rng.float()) - 0.5 }

fn random_block(edit rng: random.Rng) -> Block {
  Block { direct: random_complex(edit rng), mirrored: random_complex(edit rng) }
}

test "solving undoes multiplying" (pairs: List<(Node, Node)>, pinned: Node?, seed: u64) {
  var rng = random.new(seed), edges = List<(Int, Int)>(), entries = List<(Int, Int, Block)>()
  for (from, to) in pairs {
    if from == to { continue }
    edges.push((from, to))
    entries.push((from, to, random_block(edit rng)))
    entries.push((to, from, random_block(edit rng)))
  }

  // A heavy diagonal keeps the matrix far from singular.
  heavy = Block { direct: complex.one * F64(2 * edges.size + 2), mirrored: complex.zero }
  for node in 0..node_count { entries.push((node, node, heavy + random_block(edit rng))) }

  var unknowns = List.filled_by(node_count, _ => random_complex(edit rng))
  if pinned is some(node) { unknowns[node] = complex.zero }

  pattern = Pattern(node_count, edges)
  var matrix = Matrix(pattern), products = List.filled(node_count, complex.zero)
  for (row, column, block) in entries {
    matrix.add(row, column, block)
    products[row] += block.apply(unknowns[column])
  }

  factors = matrix.factor(pinned) else panic("the matrix isn't singular")
  for node, value in factors.solve(products) { expect (value - unknowns[node]).magnitude() < 1e-12 }
}

test "a singular matrix has no factors" {
  pattern = Pattern(2, [(0, 1)])
  expect Matrix(pattern).factor(none) is none
}

test "a tree's matrix gains no blocks" {
  edges = List.filled_by(999, node => (node / 3, node + 1))
  expect Pattern(1000, edges).slots.size == 1000 + 2 * 999
}
