// Solves sparse linear equations that have one complex unknown for each node of a graph.
import ./complex { Complex }

// The map from x to `direct * x + mirrored * conj(x)`. Every real 2 by 2 matrix has this form, and
// the derivatives of complex power come out in it.
pub data Block { direct: Complex, mirrored: Complex }

pub Block is vector

const empty_block = Block { direct: complex.zero, mirrored: complex.zero }

pub fn Block.apply(self, x: Complex) -> Complex { @direct * x + @mirrored * x.conjugate() }

pub fn Block.times(self, other: Block) -> Block {
  Block {
    direct: @direct * other.direct + @mirrored * other.mirrored.conjugate(),
    mirrored: @direct * other.mirrored + @mirrored * other.direct.conjugate(),
  }
}

fn Block.inverse(self) -> Block? {
  scale = 1.0 / (@direct.magnitude_squared() - @mirrored.magnitude_squared())
  if not scale.is_finite() { return none }
  Block { direct: @direct.conjugate(), mirrored: -@mirrored } * scale
}

// A node's link to a neighbor, with the slots of the blocks in that node's row and in its column.
type Link { neighbor: Int, in_row: Int, in_column: Int }

// One step of elimination. `updates` has the slot for each pair of `links`, a row at a time.
type Pivot { node: Int, links: List<Link>, updates: List<Int> }

// Where a graph's matrix has blocks, and the order to eliminate them in. It's worked out once, and
// serves every matrix on that graph. The diagonal block of node n is in slot n.
pub type Pattern {
  slots: Map<(Int, Int), Int>,
  pivots: List<Pivot>,
  turns: List<Int>,  // For each node, its index in `pivots`.
}

pub fn Pattern.new(node_count: Size, edges: [(Int, Int)]) -> Pattern {
  var pattern = Pattern { slots: Map(), pivots: [], turns: List.filled(node_count, 0) }
  for node in 0..node_count { _ = pattern.reserve(node, node) }

  for (node, neighbors) in elimination_order(node_count, edges) {
    var pivot = Pivot { node, links: [], updates: [] }
    for neighbor in neighbors {
      in_row = pattern.reserve(node, neighbor)
      in_column = pattern.reserve(neighbor, node)
      pivot.links.push(Link { neighbor, in_row, in_column })
      for other in neighbors { pivot.updates.push(pattern.reserve(neighbor, other)) }
    }

    pattern.turns[node] = pattern.pivots.size
    pattern.pivots.push(pivot)
  }

  pattern
}

fn Pattern.reserve(edit self, row: Int, column: Int) -> Int {
  next = @slots.size
  @slots.get_or_insert((row, column), next)
}

// An edge is among the few links of the end that's eliminated first, which is quicker than the Map.
fn Pattern.edge_slot(self, row: Int, column: Int) -> Int {
  for link in @pivots[min(@turns[row], @turns[column])].links {
    if link.neighbor == column { return link.in_row }
    if link.neighbor == row { return link.in_column }
  }

  panic("the pattern has no such edge")
}

// Lists each node with the neighbors that it has left when its turn comes. The node with the fewest
// goes first, so a radial farm is peeled from its leaves and its matrix gains no blocks.
fn elimination_order(node_count: Size, edges: [(Int, Int)]) -> List<(Int, List<Int>)> {
  var adjacent = List.filled(node_count, Set<Int>())
  for (from, to) in edges {
    adjacent[from].add(to)
    adjacent[to].add(from)
  }

  var queue = Heap<(Int, Int)>()
  for node, neighbors in adjacent { queue.push((neighbors.size, node), (a, b) => a < b) }

  var order = List<(Int, List<Int>)>(), is_eliminated = List.filled(node_count, false)
  while queue.pop((a, b) => a < b) is some((degree, node)) {
    if is_eliminated[node] or degree != adjacent[node].size { continue }
    is_eliminated[node] = true

    neighbors = adjacent[node].keys()
    for neighbor in neighbors {
      edit others = adjacent[neighbor]
      _ = others.swap_remove(node)
      others.extend(neighbors.filter(other => other != neighbor))
      queue.push((others.size, neighbor), (a, b) => a < b)
    }

    order.push((node, neighbors))
  }

  order
}

pub type Matrix { pattern: read Pattern, blocks: List<Block> }

pub fn Matrix.new(pattern: Pattern) -> Matrix {
  Matrix { pattern, blocks: List.filled(pattern.slots.size, empty_block) }
}

pub fn Matrix.add(edit self, row: Int, column: Int, block: Block) {
  slot = if row == column { row } else { @pattern.edge_slot(row, column) }
  @blocks[slot] += block
}

// A matrix after LU factorization, with each diagonal block inverted.
pub type Factors { pattern: read Pattern, blocks: List<Block> }

// A `pinned` node's unknown is zero, and its equation is dropped. Returns none at a singular pivot.
pub fn Matrix.factor(take self, pinned: Int?) -> Factors? {
  var blocks = take @blocks
  for pivot in @pattern.pivots {
    inverse = if pinned == pivot.node { empty_block } else { try blocks[pivot.node].inverse() }
    blocks[pivot.node] = inverse

    for row, below in pivot.links {
      multiplier = blocks[below.in_column] * inverse
      blocks[below.in_column] = multiplier
      for column, beside in pivot.links {
        blocks[pivot.updates[row * pivot.links.size + column]] -= multiplier * blocks[beside.in_row]
      }
    }
  }

  Factors { pattern: @pattern, blocks }
}

// Whether every pivot is mostly its `mirrored` part, so that its determinant is negative. That's
// the same for a block and its inverse. A pinned node has no pivot, and passes.
pub fn Factors.are_all_mirrored(self) -> Bool {
  @blocks[..@pattern.pivots.size].all(
    pivot => pivot.direct.magnitude_squared() <= pivot.mirrored.magnitude_squared()
  )
}

// Returns the unknowns, given the right-hand side of each node's equation.
pub fn Factors.solve(self, take values: List<Complex>) -> List<Complex> {
  for pivot in @pattern.pivots {
    for link in pivot.links {
      values[link.neighbor] -= @blocks[link.in_column].apply(values[pivot.node])
    }
  }

  for pivot in reverse @pattern.pivots {
    var rest = values[pivot.node]
    for link in pivot.links { rest -= @blocks[link.in_row].apply(values[link.neighbor]) }
    values[pivot.node] = @blocks[pivot.node].apply(rest)
  }

  values
}
