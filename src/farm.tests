import ./farm_files { meadow }

// The message for the example farm, once `before` has been replaced in it.
fn complaint(before: Str, after: Str) -> Text {
  _ = parse(meadow.replace(before, after)) catch e { return e.message }
  "accepted"
}

test "the example is read, with defaults for what it leaves out" {
  farm = parse(meadow)
  expect farm.buses[0] == Bus { name: "grid", kv: 132.0, min_pu: 0.9, max_pu: 1.1 }
  expect farm.inverters.map(inverter => inverter.connected) == [true, true, true, true, false]
}

test "parts that don't fit together are refused" {
  expect complaint(`"name": "south",`, `"name": "north",`) == "two buses are named north"
  expect complaint(`"spare"`, `"main"`) == "two pieces of equipment are named main"
  expect complaint(`"bus": "grid"`, `"bus": "x"`) == "the grid is on bus x, which isn't listed"
  expect complaint(`"bus": "north-lv"`, `"bus": "x"`)
    == "inverter north-1 is on bus x, which isn't listed"
  expect complaint(`"to": "north"`, `"to": "grid"`) == "cable north-feeder joins 33 kV to 132 kV"
  expect complaint(`"to": "north"`, `"to": "collector"`)
    == "cable north-feeder joins bus collector to itself"
  expect complaint(`"kv": 132`, `"kv": 11`) == "transformer main has its high and low sides swapped"
}

test "numbers that make no sense are refused" {
  expect complaint(`"km": 7`, `"km": -7`) == `"cables[1].km": must be from 0.000001 to 1000000`
  expect complaint(`"km": 7`, `"km": 1e999`).contains("cables[1].km")
  expect complaint(`"max_pu": 1.06`, `"max_pu": 106`).contains("at most 2 per unit")
  expect complaint(`"max_pu": 1.06`, `"max_pu": 0.9`).contains("min_pu must be below max_pu")
  expect complaint(`"load_loss_kw": 95`, `"load_loss_kw": 2401`).contains("more resistance")
}

test "a tap starts on a whole step within its range" {
  expect complaint(`"position": 0`, `"position": 9`) == "accepted"
  expect complaint(`"position": 0`, `"position": 10`).contains("from lowest to highest")
  expect complaint(`"position": 0`, `"position": 0.5`).contains("tap.position")
  expect complaint(`"lowest": -9`, `"lowest": -80`).contains("no turns")
}

test "a misspelled limit isn't ignored" {
  expect complaint("max_supply_mvar", "max_suply_mvar").contains("max_suply_mvar")
}
