// `solve`, run through the real main.
import json
import server/scenarios { CommandResult, run_command }
import ./farm_files
import ./main { Mvar, with_tool }

const solve_output: Str = embed "../examples/meadow-solve.txt"

// --- The report ---

test "solve reports a point that's offered" with scenarios {
  with_tool(() => {
    expect run_command("solve meadow.json --sun 80 --mvar -4")
      == CommandResult { stdout: solve_output }
  })
}

test "solve says why a point isn't offered, and still shows it" with scenarios {
  with_tool(() => {
    result = run_command("solve meadow.json --mvar 9 --grid-voltage 1.1")
    expect result.exit_code == 1
    expect result.stdout.lines()[0]
      == "9.000 Mvar at 100% sun: not offered (high voltage at grid, inverter ratings)"
    expect result.stdout.contains("main         9  at the end of its range\n")
    expect result.stdout.count("held at its rating\n") == 4
  })
}

test "solve shows inverters that may not absorb as held, when it asks them to" with scenarios {
  with_tool(() => {
    input = farm_files.meadow.replace(`"max_absorb_mvar": 2.64`, `"max_absorb_mvar": 0`)
    stdout = run_command("solve - --mvar -5", input).stdout
    expect stdout.lines()[0] == "-5.000 Mvar at 100% sun: not offered (inverter Mvar limits)"
    expect stdout.count("held at its Mvar limit\n") == 4
  })
}

test "solve reports hunting with its sequence, and shows no voltages" with scenarios {
  with_tool(() => {
    stdout = """
      0.000 Mvar at 50% sun: not offered (tap hunting at main)
      The tap of main repeats: -1, -2

      Disconnected: spare

      """
    expect run_command("solve - --sun 50", input: farm_files.hunting())
      == CommandResult { exit_code: 1, stdout }
  })
}

test "solve shows a farm that's fed through a tie cable at night, without its dead buses"
    with scenarios {
  with_tool(() => {
    stdout = """
      6.100 Mvar at 0% sun: not offered (current in north-1)
      To the grid: -0.068 MW, 6.100 Mvar
      Losses: 67.7 kW, -24.6 kvar

      Bus             kV      pu  Degrees
      grid       140.857  1.0671    -0.04
      collector   34.729  1.0524    -0.14
      north       34.782  1.0540    -0.26
      south       34.804  1.0547    -0.31
      north-lv     0.746  1.0813    -0.42
      south-lv     0.737  1.0684    -0.39

      Branch        A from    A to  Loading  kW lost  kvar lost
      main            25.0   105.7    30.2%     23.6      260.3
      north-tx        65.1  3134.1    39.4%     18.8      130.6
      south-tx        32.7  1586.0    20.0%     10.6       54.1
      north-feeder   105.7   102.1    32.0%     13.0     -208.5
      tie             37.1    32.7    11.2%      1.8     -261.1

      Tap   Position
      main         4  at the end of its range

      Inverter     MW   Mvar       A
      north-1   0.000  2.025  1567.0
      north-2   0.000  2.025  1567.0
      south-1   0.000  2.025  1586.0
      south-2   0.000  0.000     0.0  asleep

      Disconnected: south-feeder, east-feeder, spare, east-1

      """
    expect run_command("solve - --sun 0 --mvar 6.1 --grid-voltage 1.06", input: farm_files.tied)
      == CommandResult { stdout, exit_code: 1 }
  })
}

test "solve prints JSON" with scenarios {
  with_tool(() => {
    held = json.parse(run_command("solve meadow.json --mvar 4.5 --json").stdout)
    expect held.at("offered").bool()
    expect held.at("solution").at("export_mvar").float().is_near(4.5, 1e-6)
    expect held.at("solution").at("inverters").item(0).at("hold").text() == "rating"

    hunting = json.parse(run_command("solve - --sun 50 --json", input: farm_files.hunting()).stdout)
    expect not hunting.at("offered").bool()
    expect hunting.at("hunting").item(0).at("positions").decode<List<Int>>() == [-1, -2]
  })
}

test "solve reports hunting in JSON, with no solution" with scenarios {
  with_tool(() => {
    stdout = """
      \{
        "sun_percent": 12.5,
        "request_mvar": -1.5,
        "offered": false,
        "limits": [
          "tap hunting at main"
        ],
        "hunting": [
          \{
            "name": "main",
            "positions": [
              -2,
              -3
            ]
          }
        ],
        "disconnected": [
          "spare"
        ]
      }

      """
    expect run_command("solve - --sun 12.5 --mvar -1.5 --json", input: farm_files.hunting())
      == CommandResult { stdout, exit_code: 1 }
  })
}

// --- The export limit and priority ---

test "solve keeps the export limit, and shows what that gives up" with scenarios {
  with_tool(() => {
    stdout = """
      5.000 Mvar at 100% sun: offered
      To the grid: 14.000 MW, 5.000 Mvar
      Losses: 137.7 kW, 901.7 kvar
      Given up: 2.862 MW

      Bus             kV      pu  Degrees
      grid       133.354  1.0103     1.27
      collector   33.109  1.0033     5.16
      field       33.388  1.0117     5.29

      Branch  A from   A to  Loading  kW lost  kvar lost
      main      64.4  267.6    61.2%     54.8     1159.0
      feeder   208.8  206.8    69.6%     82.9     -257.3

      Tap   Position
      main         3

      Inverter     MW  Given up   Mvar      A
      east      6.364     1.636  2.485  118.1
      west      4.773     1.227  1.864   88.6
      shaded    3.000     0.000  1.553   58.9

      Disconnected: spare

      """
    expect run_command("solve oversized.json --mvar 5") == CommandResult { stdout }
  })
}

test "--max-export sets or replaces the limit, which shows even if it costs nothing"
    with scenarios {
  with_tool(() => {
    expect run_command("solve meadow.json --max-export 0").stdout.contains("grid: 0.000 MW")
    expect run_command("solve oversized.json --max-export 15").stdout.contains("grid: 15.000 MW")
    expect run_command("solve meadow.json --max-export 1000000").stdout.lines()[3]
      == "Given up: 0.000 MW"
  })
}

test "priority shows what's given up, even if that's nothing" with scenarios {
  with_tool(() => {
    expect run_command("solve meadow.json --reactive-priority").stdout.lines()[3]
      == "Given up: 0.000 MW"
  })
}

test "--reactive-priority gives up MW to meet the request" with scenarios {
  with_tool(() => {
    stdout = """
      9.800 Mvar at 100% sun: offered
      To the grid: 16.600 MW, 9.800 Mvar
      Losses: 0.0 kW, 0.0 kvar
      Given up: 1.400 MW

      Bus       kV      pu  Degrees
      grid  33.000  1.0000     0.00

      Inverter     MW  Given up   Mvar      A
      a         4.000     1.000  3.000   87.5  held at its rating
      b         9.600     0.400  2.800  175.0  held at its Mvar limit
      c         3.000     0.000  4.000   87.5  held at its rating

      """
    expect run_command("solve - --mvar 9.8 --reactive-priority", input: farm_files.one_bus)
      == CommandResult { stdout }
  })
}

test "a request beyond priority is refused with every inverter at its utmost" with scenarios {
  with_tool(() => {
    stdout = """
      13.000 Mvar at 100% sun: not offered (inverter ratings, inverter Mvar limits)
      To the grid: 9.600 MW, 12.800 Mvar
      Losses: 0.0 kW, 0.0 kvar
      Given up: 8.400 MW

      Bus       kV      pu  Degrees
      grid  33.000  1.0000     0.00

      Inverter     MW  Given up   Mvar      A
      a         0.000     5.000  5.000   87.5  held at its rating
      b         9.600     0.400  2.800  175.0  held at its Mvar limit
      c         0.000     3.000  5.000   87.5  held at its rating

      """
    expect run_command("solve - --mvar 13 --reactive-priority", input: farm_files.one_bus)
      == CommandResult { stdout, exit_code: 1 }
  })
}

test "MW that one inverter gives up for Mvar are made up by another, to the limit" with scenarios {
  with_tool(() => {
    stdout = """
      10.300 Mvar at 100% sun: offered
      To the grid: 16.100 MW, 10.300 Mvar
      Losses: 0.0 kW, 0.0 kvar
      Given up: 1.900 MW

      Bus       kV      pu  Degrees
      grid  33.000  1.0000     0.00

      Inverter     MW  Given up   Mvar      A
      a         3.571     1.429  3.500   87.5  held at its rating
      b         9.529     0.471  2.800  173.8  held at its Mvar limit
      c         3.000     0.000  4.000   87.5  held at its rating

      """
    input = farm_files.one_bus.replace(`{"bus": "grid"}`, `{"bus": "grid", "max_export_mw": 10}`)
    expect run_command("solve - --mvar 10.3 --max-export 16.1 --reactive-priority", input)
      == CommandResult { stdout }
  })
}

test "MW aren't given up to relieve a current" with scenarios {
  with_tool(() => {
    stdout = """
      -6.000 Mvar at 100% sun: not offered (current in feeder)
      To the grid: 16.711 MW, -6.000 Mvar
      Losses: 181.9 kW, 1271.6 kvar
      Given up: 0.107 MW

      Bus             kV      pu  Degrees
      grid       130.990  0.9923     1.66
      collector   32.858  0.9957     6.26
      field       33.103  1.0031     6.66

      Branch  A from   A to  Loading  kW lost  kvar lost
      main      78.3  305.2    71.6%     67.8     1500.3
      feeder   243.5  244.2   106.2%    114.2     -228.8

      Tap   Position
      main        -2

      Inverter     MW  Given up    Mvar      A
      east      7.939     0.061  -0.988  139.5  held at its rating
      west      5.954     0.046  -0.741  104.6  held at its rating
      shaded    3.000     0.000  -3.000   74.5  held at its Mvar limit

      Disconnected: spare

      """
    input = farm_files.oversized
      .replace(`, "max_export_mw": 14`, "")
      .replace(`"max_amps": 300`, `"max_amps": 230`)
    expect run_command("solve - --mvar -6 --reactive-priority", input)
      == CommandResult { stdout, exit_code: 1 }
  })
}

// --- Uneven farms and weak grids ---

test "solve offers what a field that may only absorb can do, beside a small roof" with scenarios {
  with_tool(() => {
    stdout = """
      -2.070 Mvar at 50% sun: offered
      To the grid: 4.066 MW, -2.070 Mvar
      Losses: 13.6 kW, 110.2 kvar

      Bus        kV      pu  Degrees
      grid   33.000  1.0000     0.00
      big     0.684  0.9919     1.32
      small   0.398  0.9946     1.19

      Branch    A from    A to  Loading  kW lost  kvar lost
      big-tx      78.3  3743.3    40.7%     13.2      108.4
      small-tx     1.6   128.8    35.7%      0.4        1.9

      Inverter     MW    Mvar       A
      field     4.000  -1.921  3743.3
      roof      0.080  -0.038   128.8

      """
    expect run_command("solve - --sun 50 --mvar -2.07", input: farm_files.absorber)
      == CommandResult { stdout }
    expect run_command("solve - --sun 50 --mvar -4", input: farm_files.absorber).exit_code == 0
  })
}

test "requests just past a field's Mvar limit are offered, beside a tiny roof" with scenarios {
  with_tool(() => {
    stdout = """
      -33.040 Mvar at 100% sun: offered
      To the grid: 89.747 MW, -33.040 Mvar
      Losses: 302.8 kW, 9974.2 kvar

      Bus         kV      pu  Degrees
      grid   132.000  1.0000     0.00
      big     32.076  0.9720     5.84
      small    0.389  0.9724     7.13

      Branch    A from    A to  Loading  kW lost  kvar lost
      big-tx     418.3  1673.2    86.9%    302.4     9973.1
      small-tx     1.0    79.1    54.8%      0.5        1.1

      Inverter      MW     Mvar       A
      field     90.000  -23.047  1672.2
      roof       0.050   -0.018    79.1

      """
    expect run_command("solve - --mvar -33.04", input: farm_files.tiny_roof)
      == CommandResult { stdout }

    for kvar in -33_062..=-33_027 {
      result = run_command("solve - --mvar {Mvar.units(kvar)}", input: farm_files.tiny_roof)
      expect result.exit_code == 0 and result.stdout.contains("small    0.389  0.9724")
    }
  })
}

test "under priority, a request just beyond the spare room on a weak grid is refused"
    with scenarios {
  with_tool(() => {
    for mvar in ["8.834", "8.835"] {
      result = run_command(
        "solve - --reactive-priority --sun 40 --mvar {mvar}",
        input: farm_files.long_cable,
      )
      expect result.exit_code == 1
      expect result.stdout.lines()[0]
        .ends_with("not offered (high voltage at grid, high voltage at site, high voltage at lv)")
    }
  })
}

test "a request that only a flow past collapse would serve gets no convergence" with scenarios {
  with_tool(() => {
    for kvar in 850..933 {
      mvar = Mvar.units(kvar)
      expect run_command("solve - --sun 80 --mvar {mvar}", input: farm_files.weakest_grid)
        == CommandResult {
          exit_code: 1,
          stdout: "{mvar} Mvar at 80% sun: not offered (no convergence)\n",
        }
    }
  })
}

// --- The controller's three rescues ---

test "a request is met where Newton's method would collapse a roof's thin cable" with scenarios {
  with_tool(() => {
    stdout = """
      -0.311 Mvar at 90% sun: offered
      To the grid: 7.193 MW, -0.311 Mvar
      Losses: 42.7 kW, 288.0 kvar

      Bus       kV      pu  Degrees
      grid  33.000  1.0000     0.00
      big    0.693  1.0038     2.24
      shed   0.721  1.0456    17.40

      Branch  A from    A to  Loading  kW lost  kvar lost
      tx       126.0  6024.6    65.5%     34.3      280.7
      thin      34.2    34.2    22.8%      8.4        7.4

      Inverter     MW    Mvar       A
      field     7.200   0.000  6001.5  held at its Mvar limit
      roof      0.036  -0.023    34.2

      """
    expect run_command("solve - --sun 90 --mvar -0.311", input: farm_files.thin_cable)
      == CommandResult { stdout }
  })
}

test "priority saves a line that collapses for want of Mvar" with scenarios {
  with_tool(() => {
    stdout = """
      0.000 Mvar at 100% sun: offered
      To the grid: 8.447 MW, 0.000 Mvar
      Losses: 0.0 kW, 5351.8 kvar
      Given up: 1.553 MW

      Bus        kV      pu  Degrees
      grid   10.000  1.0000     0.00
      field  11.838  1.1838    32.36

      Branch  A from   A to  Loading  kW lost  kvar lost
      line     487.7  487.7    81.3%      0.0     5351.8

      Inverter     MW  Given up   Mvar      A
      pv        8.447     1.553  5.352  487.7  held at its rating

      """
    expect run_command("solve - --reactive-priority", input: farm_files.reactive_line)
      == CommandResult { stdout }
  })
}

test "a ceiling's room meets a request that raising the inverters jumps past" with scenarios {
  with_tool(() => {
    stdout = """
      -4.000 Mvar at 100% sun: offered
      To the grid: 43.280 MW, -4.000 Mvar
      Losses: 3605.6 kW, 9614.9 kvar
      Given up: 0.114 MW

      Bus       kV      pu  Degrees
      grid  33.000  1.0000     0.00
      far   35.548  1.0772    12.91

      Branch  A from   A to  Loading  kW lost  kvar lost
      line     730.9  730.9    73.1%   3605.6     9614.9

      Inverter      MW  Given up   Mvar      A
      field     44.886     0.114  3.207  730.9  held at its rating
      yard       2.000     0.000  2.408   54.8

      """
    expect run_command("solve - --mvar -4 --reactive-priority", input: farm_files.lossy_line)
      == CommandResult { stdout }
  })
}
