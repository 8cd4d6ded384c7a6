fn level(sun: F64, ranges: [(Int, Int)]) -> Capability {
  Capability {
    sun,
    bands: ranges.map(((low, high)) => Band { low: at(low), high: at(high) }),
    obstacles: [],
  }
}

fn at(kvar: Int) -> capability.Edge {
  capability.Edge { kvar, export_mw: 0.0, given_up_mw: 0.0, loss_mw: 0.0, limits: [] }
}

test "a gap or a band of one kvar still shows" {
  lines = draw([
    level(0.0, [(-3000, -1001), (-999, 2000)]),
    level(50.0, [(0, 0)]),
    level(100.0, []),
  ]).lines()
  expect lines[1] == "100% " + "·".repeat(61)
  expect lines[2] == " 50% " + "·".repeat(30) + "░" + "·".repeat(30)
  expect lines[3] == "  0% ░" + "█".repeat(19) + "░" + "█".repeat(29) + "░" + "·".repeat(10)
  expect lines[5] == "    -3        -2        -1         0         1         2         3 Mvar"
}

expect draw([level(100.0, [])]) == ""
