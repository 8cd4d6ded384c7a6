// The command line. This is the only module that reads or prints.
import cli
import io
import json { Json }
import system
import ./chart
import ./dispatch { Sunshine }
import ./farm
import ./network { Network }
import ./point_report
import ./range_map { RangeMap }
import ./range_report

// Solves a solar farm's power flow, and maps the reactive power that it can offer the grid.
data Options {
  grid_voltage: farm.PerUnit?,    // use this grid voltage in place of the file's
  max_export: farm.NonNegative?,  // use this export limit in place of the file's
  reactive_priority: Bool,        // let inverters give up MW to meet the request
  as_json: Bool,                  // print JSON, for other programs
  command: Command,
}

type Command =
  // report the voltages, currents and losses at one point
  | solve(farm: cli.FileOrDash, SolveOptions)
  // map the reactive power on offer, and what limits it
  | range(farm: cli.FileOrDash, RangeOptions)

pub type Mvar = Decimal(3)

data SolveOptions {
  sun: Sunshine = 100.0,  // the level of sunshine
  mvar: Mvar = 0,         // the reactive power to supply to the grid, or if negative, to absorb
}

data RangeOptions {
  sun: List<Sunshine> = [],  // a level to map, in place of every 10%
  shows_firm: Bool,          // also give the range that every 1% offers, or each level you name
}

Options is cli.Cli {
  grid_voltage as "--grid-voltage PU",
  max_export as "--max-export MW",
  reactive_priority as "--reactive-priority",
  as_json as "--json",
  command as "COMMAND"
}

SolveOptions is cli.Cli { sun as "--sun PERCENT", mvar as "--mvar MVAR" }
RangeOptions is cli.Cli { sun as "--sun PERCENT", shows_firm as "--firm" }

table Exit    | code: u8 {
  offered     | 0
  not_offered | 1
  bad_input   | 2
  output_lost | 3
}

data Answer { text: Text, is_offered: Bool }

fn load(file: cli.FileOrDash, options: Options) -> Network {
  var site = farm.parse(io.reader_or_stdin(file.path()).read_all())
  if options.grid_voltage is some(voltage) { site.grid.voltage_pu = voltage }
  if options.max_export is some(mw) { site.grid.max_export_mw = mw }
  Network(site, options.reactive_priority)
}

fn run(options: Options) -> Answer {
  match options.command {
    :solve(file, solve) => solve.answer(load(file, options), options.as_json)
    :range(file, range) => range.answer(load(file, options), options.as_json)
  }
}

fn SolveOptions.answer(self, circuit: Network, as_json: Bool) -> Answer {
  claim terminates

  report = point_report.Report(circuit, @sun, @mvar.units)
  Answer {
    text: if as_json { to_json(report) } else { report.text(circuit.may_give_up_mw()) },
    is_offered: report.offered,
  }
}

fn RangeOptions.answer(self, circuit: Network, as_json: Bool) -> Answer {
  RangeMap { levels, firm_ranges } = RangeMap(circuit, @sun, @shows_firm)
  report = range_report.Report(circuit, levels, firm_ranges)
  Answer {
    text: if as_json {
      to_json(report)
    } else {
      report.text(circuit.may_give_up_mw()) + chart.draw(levels) + report.firm_text()
    },
    is_offered: if firm_ranges is some(found) {
      not found.is_empty()
    } else {
      levels.all(level => not level.ranges.is_empty())
    },
  }
}

fn to_json<T: Json>(report: T) -> Text { json.pretty(json.encode(report)) + "\n" }

fn complain(exit: Exit, message: Str) -> u8 {
  io.report(exit.code, "solarflow: {system.unquoted_line(message)}")
}

fn main() -> u8 {
  options = cli.read<Options>("solarflow") catch e { return cli.report(e) }
  answer = run(options) catch e {
    return match e {
      farm.Invalid(invalid) => complain(:bad_input, invalid.message)
      io.Error(error) => complain(:bad_input, "{error}")
    }
  }

  io.with_stdout(add => add(answer.text)) catch e {
    return complain(:output_lost, "the output is incomplete: {e}")
  }

  if answer.is_offered { Exit.offered.code } else { Exit.not_offered.code }
}
