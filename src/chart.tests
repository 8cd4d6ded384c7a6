import ./sample_levels { level_of }

test "a gap or a range of one kvar still shows" {
  lines = draw([
    level_of(0.0, [(-3000, -1001), (-999, 2000)]),
    level_of(50.0, [(0, 0)]),
    level_of(100.0, []),
  ]).lines()
  expect lines[1] == "100% " + "·".repeat(61)
  expect lines[2] == " 50% " + "·".repeat(30) + "░" + "·".repeat(30)
  expect lines[3] == "  0% ░" + "█".repeat(19) + "░" + "█".repeat(29) + "░" + "·".repeat(10)
  expect lines[5] == "    -3        -2        -1         0         1         2         3 Mvar"
}

expect draw([level_of(100.0, [])]) == ""
