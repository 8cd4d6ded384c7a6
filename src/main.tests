// What both commands share: their options and bad input. solve_command.tests, range_command.tests
// and firm_command.tests have the rest of the tests that run the real main.
import json
import server/scenarios { CommandResult, run_command }
import ./farm_files

// Runs the scene on a simulated machine that has the program and its two example farms.
pub fn with_tool(scene: fn()) {
  scenarios.run(
    main,
    autostart: false,
    files: [("meadow.json", farm_files.meadow), ("oversized.json", farm_files.oversized)],
    scene,
  )
}

test "bad input exits with 2" with scenarios {
  with_tool(() => {
    expect run_command("solve x")
      == CommandResult { exit_code: 2, stderr: "solarflow: \"x\": no such file or folder\n" }
    expect run_command("solve -", input: farm_files.meadow.replace("spare", "main"))
      == CommandResult {
        exit_code: 2,
        stderr: "solarflow: two pieces of equipment are named main\n",
      }

    for option in [
      "--sun 101", "--sun nan", "--mvar 1.2345", "--grid-voltage 0", "--max-export nan",
    ] {
      expect run_command("solve meadow.json {option}").exit_code == 2
    }
  })
}

test "a cable between two voltages is bad input, and is named" with scenarios {
  with_tool(() => {
    input = farm_files.meadow.replace(`"to": "north"`, `"to": "north-lv"`)
    expect run_command("range -", input) == CommandResult {
      exit_code: 2,
      stderr: "solarflow: cable north-feeder joins 33 kV to 0.69 kV\n",
    }
  })
}

test "an export limit out of bounds is bad input, and is named" with scenarios {
  with_tool(() => {
    for mw in ["-1", "1000000.1", "1e999"] {
      by_option = run_command("range meadow.json --max-export {mw}")
      expect by_option.exit_code == 2 and by_option.stderr.contains("--max-export")

      input = farm_files.oversized.replace(`"max_export_mw": 14`, `"max_export_mw": ` + mw)
      by_file = run_command("range -", input)
      expect by_file.exit_code == 2 and by_file.stdout == ""
      expect by_file.stderr.contains("max_export_mw")
    }
  })
}

test "JSON always has the MW that are given up" with scenarios {
  with_tool(() => {
    for (file, total, first, at_end) in [
      ("meadow", 0.0, 0.0, 0.0),
      ("oversized", 2.862, 1.636, 2.816),
    ] {
      solution = json.parse(run_command("solve {file}.json --mvar 5 --json").stdout).at("solution")
      expect solution.at("given_up_mw").float().round_to(3) == total
      expect solution.at("inverters").item(0).at("given_up_mw").float().round_to(3) == first

      report =
        json.parse(run_command("range {file}.json --sun 100 --grid-voltage 0.98 --json").stdout)
      end = report.at("levels").item(0).at("ranges").item(0).at("to")
      expect end.at("given_up_mw").float().round_to(3) == at_end
    }
  })
}

test "solve doesn't take --firm" with scenarios {
  with_tool(() => {
    result = run_command("solve - --firm", input: farm_files.unlimited())
    expect result.exit_code == 2 and result.stdout == "" and result.stderr.contains("--firm")
  })
}
