// How taps move. In each round, every controlled tap whose voltage is outside its deadband takes
// one step. They move together, which keeps identical transformers in parallel on the same step.
import ./farm { Tap }

fn next_position(tap: Tap, position: Int, voltage_pu: F64) -> Int {
  claim if tap.lowest <= position <= tap.highest { tap.lowest <= result <= tap.highest }
  claim position - 1 <= result <= position + 1
  claim (result == position) == is_at_rest(tap, position, voltage_pu)

  control = tap.control else return position
  if voltage_pu > control.max_pu and position < tap.highest { return position + 1 }
  if voltage_pu < control.min_pu and position > tap.lowest { return position - 1 }
  position
}

// A controlled tap rests outside its deadband only at the end of its range that would help.
pub spec fn is_at_rest(tap: Tap, position: Int, voltage_pu: F64) -> Bool {
  control = tap.control else return true
  (position >= tap.highest or not (voltage_pu > control.max_pu))
    and (position <= tap.lowest or not (voltage_pu < control.min_pu))
}

pub spec fn are_in_range(taps: [Tap], positions: [Int]) -> Bool {
  positions.size == taps.size
    and every i in 0..taps.size { taps[i].lowest <= positions[i] <= taps[i].highest }
}

pub fn next_positions(taps: [Tap], positions: [Int], voltages_pu: [F64]) -> List<Int> {
  claim result.size == taps.size
  claim every i in 0..taps.size {
    result[i] == next_position(taps[i], positions[i], voltages_pu[i])
  }

  List.filled_by(taps.size, i => next_position(taps[i], positions[i], voltages_pu[i]))
}

// Where the taps are, and where they have been.
pub type Walk {
  pub readonly taps: List<Tap>,
  pub readonly positions: List<Int>,
  pub readonly earlier: List<List<Int>>,
}
  claim are_in_range(@taps, @positions) and not @earlier.has(@positions)

// Every way to set the taps.
spec fn settings(taps: [Tap]) -> [[Int]] {
  last = taps.last() else return [[]]
  settings(taps[..taps.size - 1])
    .flat_map(rest => range_list(last.lowest, last.highest + 1).map(position => rest + [position]))
}

proof fn is_a_setting(taps: [Tap], positions: [Int]) {
  require are_in_range(taps, positions)
  claim settings(taps).has(positions)

  last = taps.last() else return
  n = taps.size - 1
  is_a_setting(taps[..n], positions[..n])
  prove positions == positions[..n] + [positions[n]]
  prove range_list(last.lowest, last.highest + 1)[positions[n] - last.lowest] == positions[n]
}

pub spec fn Walk.untried(self) -> Int {
  settings(@taps).count(each => not @earlier.any(tried => tried == each))
}

// A cycle lists the taps' positions in each of the rounds that would repeat forever.
pub type Progress = settled | moved | hunting(cycle: List<List<Int>>)

pub fn Walk.new(take taps: List<Tap>) -> Walk {
  claim result.earlier.is_empty()
  claim every i, tap in result.taps { result.positions[i] == tap.position }

  Walk { positions: taps.map(tap => Int(tap.position)), taps, earlier: [] }
}

pub fn Walk.route(self) -> List<List<Int>> { @earlier + [@positions] }

// Takes one round, given the voltage that each tap sees.
pub fn Walk.advance(edit self, voltages_pu: [F64]) -> Progress {
  spec wanted = next_positions(old @taps, old @positions, voltages_pu)
  claim identical(@taps, old @taps)
  claim every i in 0..@taps.size { -1 <= @positions[i] - (old @positions)[i] <= 1 }
  claim if result is :settled {
    every i in 0..@taps.size { is_at_rest(@taps[i], @positions[i], voltages_pu[i]) }
  }

  // Taps are hunting exactly if they would go back to positions that they have had, and no
  // positions are forgotten.
  claim (result is :settled) == (wanted == old @positions)
  claim (result is :hunting(_)) == (wanted != old @positions and (old @earlier).has(wanted))
  claim if result is :moved {
    @positions == wanted and @earlier == old @earlier + [old @positions]
  } else {
    @positions == old @positions and @earlier == old @earlier
  }

  // So they can't go on moving forever.
  claim if result is :moved { 0 <= @untried() < (old self).untried() }

  claim if result is :hunting(cycle) {
    cycle.size >= 2 and cycle[0] == wanted and cycle[cycle.size - 1] == @positions
  }

  claim if result is :hunting(cycle) {
    cycle.size <= @earlier.size + 1
      and cycle == @earlier[@earlier.size + 1 - cycle.size..] + [@positions]
  }

  next = next_positions(@taps, @positions, voltages_pu)
  if next == @positions { return :settled }
  if @earlier.find(next) is some(start) { return :hunting(@earlier[start..] + [@positions]) }

  proof is_a_setting(@taps, @positions)
  @earlier.push(@positions)
  @positions = next
  :moved
}

// The indexes of the taps that move during a cycle.
pub fn moving_in(cycle: [List<Int>]) -> List<Int> {
  var moving = List<Int>()
  for i, start in cycle[0] {
    if cycle.any(positions => positions[i] != start) { moving.push(i) }
  }

  moving
}
