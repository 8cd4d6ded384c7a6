// `range --firm`, run through the real main.
import json
import server/scenarios { CommandResult, run_command }
import ./farm_files
import ./main { with_tool }

// With --firm, the command succeeds, and prints this table after all that it prints without.
fn expect_firm_table(command: Str, firm_table: Str, input: Str = "") {
  stdout = run_command(command, input).stdout + firm_table
  expect run_command("{command} --firm", input) == CommandResult { stdout }
}

// --- Which levels count ---

test "--firm adds the range that every level offers" with scenarios {
  set_time_limit(120s)
  with_tool(() => {
    stdout = """

      Sun            Mvar      MW  kW lost  Limited by
      0%    from   -7.805  -0.037     37.1  inverter Mvar limits, inverters asleep
              to    7.756  -0.039     39.3  inverter Mvar limits, inverters asleep
      10%   from  -12.780   1.908     92.1  inverter Mvar limits
              to   11.782   1.906     94.2  inverter Mvar limits
      20%   from  -12.839   3.901     99.1  inverter Mvar limits
              to   11.724   3.899    101.1  inverter Mvar limits
      30%   from  -12.939   5.889    110.9  inverter Mvar limits
              to   11.627   5.887    112.5  inverter Mvar limits
      40%   from  -13.080   7.872    127.5  inverter Mvar limits
              to   11.490   7.871    128.6  inverter Mvar limits
      50%   from  -13.262   9.851    148.9  inverter Mvar limits
              to   11.314   9.851    149.3  inverter Mvar limits
      60%   from  -13.238  11.829    171.3  inverter Mvar limits, inverter ratings
              to   10.905  11.828    171.8  inverter Mvar limits, inverter ratings
      70%   from  -11.563  13.821    179.4  inverter ratings, inverter Mvar limits
              to    9.099  13.822    178.5  inverter ratings, inverter Mvar limits
      80%   from   -6.311  15.825    174.5  inverter ratings, inverter Mvar limits
              to    4.034  15.830    170.3  inverter ratings, inverter Mvar limits
      90%   from   -4.184  16.521    179.0  inverter ratings, inverter Mvar limits
              to    1.852  16.525    175.0  inverter ratings, inverter Mvar limits
      100%  from   -4.233  16.819    180.8  inverter ratings, inverter Mvar limits
              to    1.804  16.823    176.7  inverter ratings, inverter Mvar limits

      Disconnected: spare

      100% ······················░███████████░··························
       90% ······················░███████████░··························
       80% ·················░████████████████████░······················
       70% ·······░████████████████████████████████████████░············
       60% ····░███████████████████████████████████████████████░········
       50% ···░█████████████████████████████████████████████████░·······
       40% ····░████████████████████████████████████████████████░·······
       30% ····░████████████████████████████████████████████████░·······
       20% ····░████████████████████████████████████████████████░·······
       10% ····░█████████████████████████████████████████████████░······
        0% ··············░███████████████████████████████░··············
           ┬─────────┬─────────┬─────────┬─────────┬─────────┬─────────┬
          -15       -10       -5         0         5        10        15 Mvar
           absorbing       █ offered   ░ partly offered        supplying

      Firm    Mvar   Sun  Limited by
      from  -4.164   86%  inverter ratings, inverter Mvar limits
      to     1.804  100%  inverter ratings, inverter Mvar limits

      """
    input = farm_files.unlimited()
    expect run_command("range - --firm", input) == CommandResult { stdout }
  })
}

test "the firm range holds between the levels that are shown, and may name one of those"
    with scenarios {
  set_time_limit(120s)
  with_tool(() => {
    firm_table = """

      Firm    Mvar  Sun  Limited by
      from  -6.121  81%  inverter ratings, inverter Mvar limits
      to     3.833  81%  inverter ratings, inverter Mvar limits

      """
    expect_firm_table("range oversized.json --max-export 16", firm_table)
  })
}

test "one firm end may be at a level that's shown, and the other at one that isn't" with scenarios {
  set_time_limit(120s)
  with_tool(() => {
    firm_table = """

      Firm    Mvar  Sun  Limited by
      from  -8.063   0%  inverter Mvar limits, inverters asleep
      to     6.178  97%  inverter ratings

      """
    expect_firm_table("range meadow.json --max-export 15", firm_table)
  })
}

test "a level that isn't shown counts in JSON and in the exit code" with scenarios {
  set_time_limit(120s)
  with_tool(() => {
    report = json.parse(run_command("range - --firm --json", input: farm_files.pinched).stdout)
    plain = json.parse(run_command("range - --json", input: farm_files.pinched).stdout)
    alone =
      json.parse(run_command("range - --sun 85 --firm --json", input: farm_files.pinched).stdout)
    expect report.at("levels").json() == plain.at("levels").json()
    expect report.at("firm").json() == alone.at("firm").json()
    expect report.at("firm").item(0).at("to").at("mvar").float() == -0.017

    // At night it then offers only 0.
    input =
      farm_files.pinched.replace(`"peak_mw": 5.9`, `"peak_mw": 5.9, "reactive_at_night": false`)
    result = run_command("range - --firm", input)
    expect result.exit_code == 1 and result.stdout.ends_with("\nFirm: none\n")
    expect run_command("range - --sun 0 --sun 80 --sun 90 --firm", input).exit_code == 0
  })
}

test "with --sun, only those levels count as firm, with the run's export limit" with scenarios {
  with_tool(() => {
    stdout = """

      Sun            Mvar      MW  Given up  kW lost  Limited by
      60%   from  -13.238  11.829     0.000    171.3  inverter Mvar limits, inverter ratings
              to   10.905  11.828     0.000    171.8  inverter Mvar limits, inverter ratings
      70%   from  -11.563  13.821     0.000    179.4  inverter ratings, inverter Mvar limits
              to    9.099  13.822     0.000    178.5  inverter ratings, inverter Mvar limits
      100%  from  -12.802  14.000     2.813    187.2  inverter Mvar limits, inverter ratings
              to   10.018  14.000     2.815    185.2  inverter Mvar limits, inverter ratings

      Disconnected: spare

      100% ····░█████████████████████████████████████████████░··········
       70% ·······░████████████████████████████████████████░············
       60% ····░███████████████████████████████████████████████░········
           ┬─────────┬─────────┬─────────┬─────────┬─────────┬─────────┬
          -15       -10       -5         0         5        10        15 Mvar
           absorbing       █ offered   ░ partly offered        supplying

      Firm     Mvar  Sun  Limited by
      from  -11.563  70%  inverter ratings, inverter Mvar limits
      to      9.099  70%  inverter ratings, inverter Mvar limits

      """
    input = farm_files.unlimited()
    expect run_command("range - --sun 100 --sun 70 --sun 60 --max-export 14 --firm", input)
      == CommandResult { stdout }
  })
}

test "one level's range is firm, with the run's grid voltage and priority" with scenarios {
  with_tool(() => {
    stdout = """

      Sun            Mvar      MW  Given up  kW lost  Limited by
      100%  from  -13.692  13.182     3.631    186.4  inverter Mvar limits
              to   10.914  13.185     3.631    184.1  inverter Mvar limits

      Disconnected: spare

      100% ···░████████████████████████████████████████████████░········
           ┬─────────┬─────────┬─────────┬─────────┬─────────┬─────────┬
          -15       -10       -5         0         5        10        15 Mvar
           absorbing       █ offered   ░ partly offered        supplying

      Firm     Mvar   Sun  Limited by
      from  -13.692  100%  inverter Mvar limits
      to     10.914  100%  inverter Mvar limits

      """
    input = farm_files.unlimited()
    expect run_command("range - --sun 100 --grid-voltage 1.03 --reactive-priority --firm", input)
      == CommandResult { stdout }
  })
}

// --- Ties, gaps, and maps on which nothing is firm ---

test "the firm ends may be equal, and the lowest level that ties is named" with scenarios {
  with_tool(() => {
    stdout = """

      Sun            Mvar      MW  kW lost  Limited by
      50%   from  -13.415  11.345    154.5  inverter Mvar limits
              to   11.163  11.345    154.8  inverter Mvar limits
      90%   from   -1.516  18.810    190.0  inverter ratings
              to   -1.516  18.810    190.0  inverter ratings
      100%  from   -1.516  18.810    190.0  inverter ratings
              to   -1.516  18.810    190.0  inverter ratings

      Disconnected: spare

      100% ···························░·································
       90% ···························░·································
       50% ···░████████████████████████████████████████████████░········
           ┬─────────┬─────────┬─────────┬─────────┬─────────┬─────────┬
          -15       -10       -5         0         5        10        15 Mvar
           absorbing       █ offered   ░ partly offered        supplying

      Firm    Mvar  Sun  Limited by
      from  -1.516  90%  inverter ratings
      to    -1.516  90%  inverter ratings

      """
    input = farm_files.unlimited().replace(`"peak_mw": 3,`, `"peak_mw": 6,`)
    expect run_command("range - --firm --sun 100 --sun 50 --sun 90", input)
      == CommandResult { stdout }
  })
}

test "a firm range doesn't start in a gap of another level" with scenarios {
  set_time_limit(120s)
  with_tool(() => {
    // The highest of the lowest ends is the night's, but it can't be delivered in full sun.
    expect run_command("solve meadow.json --sun 100 --mvar -8.063").exit_code == 1

    firm_table = """

      Firm    Mvar   Sun  Limited by
      from  -8.035  100%  current in south-feeder
      to     4.896  100%  inverter ratings

      """
    expect_firm_table("range meadow.json", firm_table)
  })
}

test "a gap splits the firm range in two" with scenarios {
  with_tool(() => {
    firm_table = """

      Firm    Mvar   Sun  Limited by
      from  -8.355  100%  current in south-feeder
      to    -8.257  100%  current in south-feeder
      from  -8.035  100%  current in south-feeder
      to     4.896  100%  inverter ratings

      """
    expect_firm_table("range meadow.json --sun 50 --sun 100", firm_table)
  })
}

test "nothing is firm if the ends cross, though every level offers something" with scenarios {
  with_tool(() => {
    stdout = """

      Sun            Mvar      MW  kW lost  Limited by
      0%    from    0.275  -0.014     14.1  inverters asleep
              to    0.275  -0.014     14.1  inverters asleep
      50%   from  -13.415  11.345    154.5  inverter Mvar limits
              to   11.163  11.345    154.8  inverter Mvar limits
      100%  from   -1.516  18.810    190.0  inverter ratings
              to   -1.516  18.810    190.0  inverter ratings

      Disconnected: spare

      100% ···························░·································
       50% ···░████████████████████████████████████████████████░········
        0% ·······························░·····························
           ┬─────────┬─────────┬─────────┬─────────┬─────────┬─────────┬
          -15       -10       -5         0         5        10        15 Mvar
           absorbing       █ offered   ░ partly offered        supplying

      Firm: none

      """
    input = farm_files.unlimited()
      .replace(`"peak_mw": 3,`, `"peak_mw": 6,`)
      .replace(`, "reactive_at_night": false`, "")
      .replace(`"peak_mw"`, `"reactive_at_night": false, "peak_mw"`)
    expect run_command("range - --sun 0 --sun 50 --sun 100 --firm", input)
      == CommandResult { stdout, exit_code: 1 }
  })
}

test "nothing is firm if a level offers nothing" with scenarios {
  with_tool(() => {
    stdout = """

      Sun            Mvar     MW  kW lost  Limited by
      50%   from  -13.262  9.851    148.9  inverter Mvar limits
              to   11.261  9.852    148.5  current in feeder
      100%           none                  current in feeder

      Disconnected: spare

      100% ·····························································
       50% ···░█████████████████████████████████████████████████░·······
           ┬─────────┬─────────┬─────────┬─────────┬─────────┬─────────┬
          -15       -10       -5         0         5        10        15 Mvar
           absorbing       █ offered   ░ partly offered        supplying

      Firm: none

      """
    input = farm_files.overloaded()
    expect run_command("range - --sun 50 --sun 100 --firm", input)
      == CommandResult { stdout, exit_code: 1 }
  })
}

// --- JSON ---

test "JSON gains firm and nothing else, and each end is a copy with its level" with scenarios {
  with_tool(() => {
    command = "range - --sun 100 --sun 90 --sun 50 --json"
    plain = json.parse(run_command(command, input: farm_files.unlimited()).stdout)
    result = run_command("{command} --firm", input: farm_files.unlimited())
    expect result.exit_code == 0
    expect plain.root().entries().map(member => member.name) == ["levels", "disconnected"]

    from = plain.at("levels").item(1).at("ranges").item(0).at("from").json().trim_suffix("}")
    to = plain.at("levels").item(2).at("ranges").item(0).at("to").json().trim_suffix("}")
    added = `"firm":[{"from":` + from + `,"sun_percent":90},"to":` + to + `,"sun_percent":100}}]`
    expect json.equals(result.stdout, plain.root().json().trim_suffix("}") + ",{added}}")
  })
}

test "JSON has an empty list if nothing is firm" with scenarios {
  with_tool(() => {
    input = farm_files.overloaded()
    result = run_command("range - --sun 50 --sun 100 --firm --json", input)
    expect result.exit_code == 1 and json.parse(result.stdout).at("firm").json() == "[]"
  })
}

// --- Uneven farms and weak grids ---

test "a field that may only absorb does so up to its rating, beside a small roof" with scenarios {
  with_tool(() => {
    stdout = """

      Sun           Mvar     MW  kW lost  Limited by
      50%   from  -9.958  4.005     75.3  inverter ratings
              to   0.088  4.068     12.3  inverter Mvar limits, inverter ratings
      100%  from  -6.704  8.088     72.2  inverter ratings
              to  -0.232  8.116     43.7  inverter Mvar limits, inverter ratings

      100% ·············░███████████████░·······························
       50% ·····░████████████████████████░······························
           ┬─────────┬─────────┬─────────┬─────────┬─────────┬─────────┬
          -12       -8        -4         0         4         8        12 Mvar
           absorbing       █ offered   ░ partly offered        supplying

      Firm    Mvar   Sun  Limited by
      from  -6.704  100%  inverter ratings
      to    -0.232  100%  inverter Mvar limits, inverter ratings

      """
    expect run_command("range - --sun 50 --sun 100 --firm", input: farm_files.absorber)
      == CommandResult { stdout }
  })
}

test "a roof on a thin cable is used as far as its voltage allows" with scenarios {
  with_tool(() => {
    firm_table = """

      Firm    Mvar   Sun  Limited by
      from  -0.410  100%  low voltage at shed
      to    -0.369  100%  high voltage at shed

      """
    expect_firm_table("range - --sun 100", firm_table, input: farm_files.thin_cable)
    expect run_command("solve - --mvar -0.39", input: farm_files.thin_cable).exit_code == 0
  })
}

test "under priority, the firm range of a weak grid is found" with scenarios {
  set_time_limit(120s)
  with_tool(() => {
    firm_table = """

      Firm    Mvar   Sun  Limited by
      from  -0.171    0%  low voltage at lv
      to     0.060  100%  high voltage at site

      """
    expect_firm_table("range - --reactive-priority", firm_table, input: farm_files.long_cable)
  })
}

test "a range stops short of collapse" with scenarios {
  with_tool(() => {
    firm_table = """

      Firm   Mvar  Sun  Limited by
      from  0.933  80%  no convergence
      to    0.979  80%  high voltage at lv

      """
    expect_firm_table("range - --sun 80", firm_table, input: farm_files.weakest_grid)
  })
}

test "under priority, a range has no gap where the export rises to its limit" with scenarios {
  with_tool(() => {
    firm_table = """

      Firm     Mvar   Sun  Limited by
      from  -43.156  100%  low voltage at far
      to      4.125  100%  high voltage at far

      """
    expect_firm_table(
      "range - --sun 100 --reactive-priority",
      firm_table,
      input: farm_files.lossy_line,
    )
    expect run_command(
      "solve - --mvar -4 --reactive-priority",
      input: farm_files.lossy_line,
    ).exit_code == 0
  })
}
