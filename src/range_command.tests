// `range`, run through the real main. firm_command.tests has the tests of --firm.
import json
import server/scenarios { CommandResult, run_command }
import ./farm_files
import ./main { Mvar, with_tool }

const readme: Str = embed "../README.md"
const range_output: Str = embed "../examples/meadow-range.txt"

// --- The report ---

test "range maps every tenth of full sun" with scenarios {
  with_tool(() => {
    expect run_command("range meadow.json") == CommandResult { stdout: range_output }
  })
}

test "solve offers each end that range prints, and names the same limit just beyond it"
    with scenarios {
  with_tool(() => {
    ends = range_output.lines().filter(line => line.contains(" from ") or line.contains(" to "))
    expect ends.size == 24

    var sun = ""
    for line in ends {
      if line.cut('%') is (level, some(_)) { sun = level }
      words = line[4..].words().list()
      mvar = Mvar.read(words[1]) else panic("expected a number")
      beyond = mvar + Mvar.units(if words[0] == "from" { -1 } else { 1 })

      expect run_command("solve meadow.json --sun {sun} --mvar {mvar}").exit_code == 0
      refusal = run_command("solve meadow.json --sun {sun} --mvar {beyond}")
      expect refusal.stdout.contains("not offered ({words[4..].join(" ")})")
    }
  })
}

test "range takes chosen levels, and exits with 1 if one offers nothing" with scenarios {
  with_tool(() => {
    thin = farm_files.meadow.replace(`"max_amps": 150`, `"max_amps": 100`)
    result = run_command("range - --sun 100 --sun 12.5 --sun 100", input: thin)
    lines = result.stdout.lines().map(line => line.words().list().join(" "))

    expect result.exit_code == 1
    expect lines[2].starts_with("12.5% from")
    expect lines[4] == "100% none current in south-feeder" and lines[5] == ""
  })
}

test "range lists each of a level's ranges, and draws the gap between them" with scenarios {
  with_tool(() => {
    stdout = """

      Sun            Mvar      MW  kW lost  Limited by
      50%   from  -11.836   7.722    277.6  inverter Mvar limits
              to    9.448   7.748    252.1  inverter Mvar limits
      100%  from   -8.355  15.572    428.1  current in south-feeder
              to   -8.257  15.574    425.7  current in south-feeder
            from   -8.035  15.571    429.4  current in south-feeder
              to    4.896  15.587    412.7  inverter ratings

      Disconnected: spare

      100% ·········░░███████████████████████████████░··················
       50% ░█████████████████████████████████████████████████████░······
           ┬─────────┬─────────┬─────────┬─────────┬─────────┬─────────┬
          -12       -8        -4         0         4         8        12 Mvar
           absorbing       █ offered   ░ partly offered        supplying

      """
    expect run_command("range meadow.json --sun 50 --sun 100") == CommandResult { stdout }
  })
}

test "the README's first example prints what it shows" with scenarios {
  with_tool(() => {
    options = "meadow.json --sun 50 --sun 100"
    printed = run_command("range {options}").stdout
    shown = readme.replace("\n    ", "\n")
    expect shown.contains("out/solarflow range examples/{options}\n\nIt prints:\n{printed}\n")
  })
}

test "range prints JSON" with scenarios {
  with_tool(() => {
    report = json.parse(run_command("range meadow.json --sun 90 --json").stdout)
    end = report.at("levels").item(0).at("ranges").item(0).at("from")
    expect end.at("mvar").float() == -11.099
    expect end.at("limits").decode<List<Text>>() == ["current in south-feeder"]
  })
}

// --- The export limit and priority ---

test "range shows what's given up at each end" with scenarios {
  with_tool(() => {
    stdout = """

      Sun            Mvar      MW  Given up  kW lost  Limited by
      0%    from   -7.814  -0.037     0.000     37.3  inverter Mvar limits, inverters asleep
              to    7.761  -0.039     0.000     39.2  inverter Mvar limits, inverters asleep
      50%   from  -13.288   9.849     0.000    151.0  inverter Mvar limits
              to   11.293   9.849     0.000    150.9  inverter Mvar limits
      100%  from  -12.776  14.000     2.815    185.0  inverter Mvar limits, inverter ratings
              to   10.033  14.000     2.816    184.1  inverter Mvar limits, inverter ratings

      Disconnected: spare

      100% ····░█████████████████████████████████████████████░··········
       50% ···░█████████████████████████████████████████████████░·······
        0% ··············░███████████████████████████████░··············
           ┬─────────┬─────────┬─────────┬─────────┬─────────┬─────────┬
          -15       -10       -5         0         5        10        15 Mvar
           absorbing       █ offered   ░ partly offered        supplying

      """
    input =
      farm_files.oversized.replace(`"max_export_mw": 14`, `"max_export_mw": 14, "voltage_pu": 0.98`)
    expect run_command("range - --sun 0 --sun 50 --sun 100", input) == CommandResult { stdout }
  })
}

test "a level that offers nothing keeps its reason under its heading" with scenarios {
  with_tool(() => {
    input = farm_files.oversized.replace(`"max_amps": 300`, `"max_amps": 100`)
    expect run_command("range - --sun 100", input).stdout.lines()[1..3] == [
      "Sun     Mvar  MW  Given up  kW lost  Limited by",
      "100%    none                         current in feeder",
    ]
  })
}

test "range takes a limit and priority together" with scenarios {
  with_tool(() => {
    stdout = """

      Sun            Mvar      MW  Given up  kW lost  Limited by
      100%  from  -13.672  13.184     3.631    184.8  inverter Mvar limits
              to   10.915  13.185     3.631    184.1  inverter Mvar limits

      Disconnected: spare

      100% ···░████████████████████████████████████████████████░········
           ┬─────────┬─────────┬─────────┬─────────┬─────────┬─────────┬
          -15       -10       -5         0         5        10        15 Mvar
           absorbing       █ offered   ░ partly offered        supplying

      """
    expect run_command(
      "range oversized.json --sun 100 --max-export 16 --grid-voltage 0.97 --reactive-priority"
    ) == CommandResult { stdout }
  })
}

test "under priority, a map of a weak grid ends" with scenarios {
  with_tool(() => {
    stdout = """

      Sun          Mvar     MW  Given up  kW lost  Limited by
      41%  from  -0.467  0.840     0.000     21.2  low voltage at lv
             to   0.331  0.850     0.000     10.8  high voltage at site
      42%  from  -0.472  0.860     0.000     21.5  low voltage at lv
             to   0.323  0.871     0.000     11.1  high voltage at site
      45%  from  -0.486  0.922     0.000     22.6  low voltage at lv
             to   0.302  0.933     0.000     11.9  high voltage at site

      45% ······░██████████████████████████████████████░···············
      42% ······░███████████████████████████████████████░··············
      41% ·······░███████████████████████████████████████░·············
          ┬─────────┬─────────┬─────────┬─────────┬─────────┬─────────┬
        -0.6      -0.4      -0.2        0        0.2       0.4       0.6 Mvar
          absorbing       █ offered   ░ partly offered        supplying

      """
    expect run_command(
      "range - --reactive-priority --sun 41 --sun 42 --sun 45",
      input: farm_files.long_cable,
    ) == CommandResult { stdout }
  })
}
