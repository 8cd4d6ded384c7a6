const controlled = Tap {
  lowest: -2,
  highest: 2,
  step_percent: 1.0,
  control: farm.TapControl { min_pu: 0.99, max_pu: 1.01 },
}

test "a tap steps until its voltage is in the deadband, whose edges count" {
  var walk = Walk([controlled, controlled])
  expect walk.advance([1.2, 0.8]) == :moved
  expect walk.advance([1.01, 0.99]) == :settled
  expect walk.positions == [1, -1]
}

test "a tap stops at the end of its range" {
  var walk = Walk([controlled, controlled])
  for _ in 0..2 { expect walk.advance([1.2, 0.8]) == :moved }
  expect walk.advance([1.2, 0.8]) == :settled
  expect walk.positions == [2, -2]
}

test "a tap with no control stays where it was set" {
  var walk = Walk([Tap { ..controlled, position: 1, control: none }])
  expect walk.advance([1.2]) == :settled
  expect walk.positions == [1]
}

test "a cycle leaves out the steps that led to it" {
  var walk = Walk([controlled])
  for _ in 0..2 { expect walk.advance([1.02]) == :moved }
  expect walk.advance([0.98]) == :hunting([[1], [2]])
}

test "one tap turning back isn't hunting until they all repeat" {
  var walk = Walk([controlled, controlled])
  for voltages in [[1.02, 1.0], [1.0, 1.02], [0.98, 1.0]] {
    expect walk.advance(voltages) == :moved
  }

  expect walk.advance([1.0, 0.98]) == :hunting([[0, 0], [1, 0], [1, 1], [0, 1]])
}

expect moving_in([[3, 0, 1], [3, 1, 1]]) == [1]
