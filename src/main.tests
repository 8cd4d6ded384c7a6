// These tests run the real main on a simulated machine.
import json
import server/scenarios { CommandResult, run_command }
import ./samples { meadow_json }

const solve_output: Str = embed "../examples/meadow-solve.txt"
const range_output: Str = embed "../examples/meadow-range.txt"

fn with_tool(scene: fn()) {
  scenarios.run(main, autostart: false, files: [("meadow.json", meadow_json)], scene)
}

// The example farm, with a deadband that's narrower than a tap step.
fn hunting_json() -> Text {
  meadow_json.replace(`"min_pu": 0.99, "max_pu": 1.01`, `"min_pu": 1.018, "max_pu": 1.022`)
}

test "solve reports a point that's offered" with scenarios {
  with_tool(() => {
    expect run_command("solve meadow.json --sun 80 --mvar -4")
      == CommandResult { stdout: solve_output }
  })
}

test "solve says why a point isn't offered, and still shows it" with scenarios {
  with_tool(() => {
    result = run_command("solve meadow.json --mvar 9 --grid-voltage 1.1")
    expect result.exit_code == 1
    expect result.stdout.lines()[0]
      == "9.000 Mvar at 100% sun: not offered (high voltage at grid, inverter ratings)"
    expect result.stdout.contains("main         9  at the end of its range\n")
    expect result.stdout.count("held at its rating\n") == 4
  })
}

test "solve shows inverters that may not absorb as held, when it asks them to" with scenarios {
  with_tool(() => {
    input = meadow_json.replace(`"max_absorb_mvar": 2.64`, `"max_absorb_mvar": 0`)
    stdout = run_command("solve - --mvar -5", input).stdout
    expect stdout.lines()[0] == "-5.000 Mvar at 100% sun: not offered (inverter Mvar limits)"
    expect stdout.count("held at its Mvar limit\n") == 4
  })
}

test "solve reports hunting with its sequence, and shows no voltages" with scenarios {
  with_tool(() => {
    stdout = """
      0.000 Mvar at 50% sun: not offered (tap hunting at main)
      The tap of main repeats: -1, -2

      Disconnected: spare

      """
    expect run_command("solve - --sun 50", input: hunting_json())
      == CommandResult { exit_code: 1, stdout }
  })
}

test "bad input exits with 2" with scenarios {
  with_tool(() => {
    expect run_command("solve x")
      == CommandResult { exit_code: 2, stderr: "solarflow: \"x\": no such file or folder\n" }
    expect run_command("solve -", input: meadow_json.replace("spare", "main")) == CommandResult {
      exit_code: 2,
      stderr: "solarflow: two pieces of equipment are named main\n",
    }

    for option in ["--sun 101", "--sun nan", "--mvar 1.2345", "--grid-voltage 0"] {
      expect run_command("solve meadow.json {option}").exit_code == 2
    }
  })
}

test "range maps every tenth of full sun" with scenarios {
  with_tool(() => {
    expect run_command("range meadow.json") == CommandResult { stdout: range_output }
  })
}

test "solve offers each end that range prints, and names the same limit just beyond it"
    with scenarios {
  with_tool(() => {
    ends = range_output.lines().filter(line => line.contains(" from ") or line.contains(" to "))
    expect ends.size == 24

    var sun = ""
    for line in ends {
      if line.cut('%') is (level, some(_)) { sun = level }
      words = line[4..].words().list()
      mvar = Mvar.read(words[1]) else panic("expected a number")
      beyond = mvar + Mvar.units(if words[0] == "from" { -1 } else { 1 })

      expect run_command("solve meadow.json --sun {sun} --mvar {mvar}").exit_code == 0
      refusal = run_command("solve meadow.json --sun {sun} --mvar {beyond}")
      expect refusal.stdout.contains("not offered ({words[4..].join(" ")})")
    }
  })
}

test "range takes chosen levels, and exits with 1 if one offers nothing" with scenarios {
  with_tool(() => {
    thin = meadow_json.replace(`"max_amps": 150`, `"max_amps": 100`)
    result = run_command("range - --sun 100 --sun 12.5 --sun 100", input: thin)
    lines = result.stdout.lines().map(line => line.words().list().join(" "))

    expect result.exit_code == 1
    expect lines[2].starts_with("12.5% from")
    expect lines[4] == "100% none current in south-feeder" and lines[5] == ""
  })
}

test "solve prints JSON" with scenarios {
  with_tool(() => {
    held = json.parse(run_command("solve meadow.json --mvar 4.5 --json").stdout)
    expect held.at("offered").bool()
    expect held.at("solution").at("export_mvar").float().is_near(4.5, 1e-6)
    expect held.at("solution").at("inverters").item(0).at("hold").text() == "rating"

    hunting = json.parse(run_command("solve - --sun 50 --json", input: hunting_json()).stdout)
    expect not hunting.at("offered").bool()
    expect hunting.at("hunting").item(0).at("positions").decode<List<Int>>() == [-1, -2]
  })
}

test "range prints JSON" with scenarios {
  with_tool(() => {
    report = json.parse(run_command("range meadow.json --sun 90 --json").stdout)
    end = report.at("levels").item(0).at("ranges").item(0).at("from")
    expect end.at("mvar").float() == -11.099
    expect end.at("limits").decode<List<Text>>() == ["current in south-feeder"]
  })
}
