// The command line. This is the only module that reads or prints.
import cli
import io
import system
import ./dispatch { Sunshine }
import ./farm
import ./network { Network }
import ./point_report

// Solves a solar farm's power flow, and maps the reactive power that it can offer the grid.
data Options {
  grid_voltage: farm.PerUnit?,  // use this grid voltage in place of the file's
  command: Command,
}

type Command =
  | solve(farm: cli.FileOrDash, Solve)  // report the voltages, currents and losses at one point

type Mvar = Decimal(3)

data Solve {
  sun: Sunshine = 100.0,  // the level of sunshine
  mvar: Mvar = 0,         // the reactive power to supply to the grid, or if negative, to absorb
}

Options is cli.Cli { grid_voltage as "--grid-voltage PU", command as "COMMAND" }
Solve is cli.Cli { sun as "--sun PERCENT", mvar as "--mvar MVAR" }

table Exit    | code: u8 {
  offered     | 0
  not_offered | 1
  bad_input   | 2
  output_lost | 3
}

data Answer { text: Text, is_offered: Bool }

fn load(file: cli.FileOrDash, options: Options) -> Network {
  var site = farm.parse(io.reader_or_stdin(file.path()).read_all())
  if options.grid_voltage is some(voltage) { site.grid.voltage_pu = voltage }
  Network(site)
}

fn run(options: Options) -> Answer {
  match options.command {
    :solve(file, solve) => {
      report = point_report.Report(load(file, options), solve.sun, solve.mvar.units)
      Answer { text: report.text(), is_offered: report.offered }
    }
  }
}

fn complain(exit: Exit, message: Str) -> u8 {
  io.report(exit.code, "solarflow: {system.unquoted_line(message)}")
}

fn main() -> u8 {
  options = cli.read<Options>("solarflow") catch e { return cli.report(e) }
  answer = run(options) catch e {
    return match e {
      farm.Invalid(invalid) => complain(:bad_input, invalid.message)
      io.Error(error) => complain(:bad_input, "{error}")
    }
  }

  io.with_stdout(add => add(answer.text)) catch e {
    return complain(:output_lost, "the output is incomplete: {e}")
  }

  if answer.is_offered { Exit.offered.code } else { Exit.not_offered.code }
}
