// The report on one operating point, by name and in the engineer's units.
import json { Json }
import ./dispatch { Hold, Sunshine }
import ./flow { Flow }
import ./layout { cell_if, fixed, listed, section }
import ./network { Network }
import ./point { Outcome }
import ./taps

pub data Report is Json {
  sun_percent: F64,
  request_mvar: F64,
  offered: Bool,
  limits: List<Text>,
  hunting: List<HuntingRow>,
  solution: Solution?,  // None if the farm never comes to rest.
  disconnected: List<Text>,
}

pub data Solution {
  export_mw: F64,
  export_mvar: F64,
  loss_kw: F64,
  loss_kvar: F64,
  given_up_mw: F64,
  buses: List<BusRow>,
  branches: List<BranchRow>,
  taps: List<TapRow>,
  inverters: List<InverterRow>,
}

pub data HuntingRow { name: Text, positions: List<Int> }
pub data BusRow { name: Text, kv: F64, pu: F64, degrees: F64 }
pub data TapRow { name: Text, position: Int, at_end_of_range: Bool }
pub data InverterRow { name: Text, mw: F64, given_up_mw: F64, mvar: F64, amps: F64, hold: Hold? }

// A transformer runs from its high side to its low side.
pub data BranchRow {
  name: Text,
  from_amps: F64,
  to_amps: F64,
  loading_percent: F64,
  loss_kw: F64,
  loss_kvar: F64,
}

pub fn Report.new(circuit: Network, sun: Sunshine, request_kvar: Int) -> Report {
  claim result.offered == (point.operate(circuit, sun, request_kvar) is :offered(_))

  outcome = point.operate(circuit, sun, request_kvar)
  Report {
    sun_percent: sun,
    request_mvar: point.to_mvar(request_kvar),
    offered: outcome is :offered(_),
    limits: outcome.limits(circuit).map(limit => limit.describe()),
    hunting: hunting_rows(circuit, outcome),
    solution: match outcome {
      :offered(solved) | :refused(solved, _) => Solution(circuit, solved)
      :hunting(_) | :diverged => none
    },
    disconnected: circuit.disconnected,
  }
}

fn hunting_rows(circuit: Network, outcome: Outcome) -> List<HuntingRow> {
  :hunting(cycle) = outcome else return []
  taps.moving_in(cycle).map(i => HuntingRow {
    name: circuit.changers[i].name,
    positions: cycle.map(positions => positions[i]),
  })
}

fn Solution.new(circuit: Network, solved: Flow) -> Solution {
  loss = solved.total_loss(circuit) * 1000.0
  Solution {
    export_mw: solved.export.re,
    export_mvar: solved.export.im,
    loss_kw: loss.re,
    loss_kvar: loss.im,
    given_up_mw: solved.given_up_mw(),
    buses: List.filled_by(circuit.buses.size, i => BusRow(circuit, solved, i)),
    branches: List.filled_by(circuit.branches.size, i => BranchRow(circuit, solved, i)),
    taps: List.filled_by(circuit.changers.size, i => TapRow(circuit, solved, i)),
    inverters: List.filled_by(circuit.inverters.size, i => InverterRow(circuit, solved, i)),
  }
}

fn BusRow.new(circuit: Network, solved: Flow, i: Int) -> BusRow {
  bus = circuit.buses[i]
  pu = solved.voltage_pu(i)
  BusRow { name: bus.name, kv: pu * bus.kv, pu, degrees: solved.voltages[i].degrees() }
}

fn BranchRow.new(circuit: Network, solved: Flow, i: Int) -> BranchRow {
  branch = circuit.branches[i]
  (from_amps, to_amps) = solved.branch_amps(circuit, i)
  (from_loading, to_loading) = (from_amps / branch.max_from_amps, to_amps / branch.max_to_amps)
  loss = solved.branch_loss(circuit, i) * 1000.0
  BranchRow {
    name: branch.name,
    from_amps,
    to_amps,
    loading_percent: 100.0 * max(from_loading, to_loading),
    loss_kw: loss.re,
    loss_kvar: loss.im,
  }
}

fn TapRow.new(circuit: Network, solved: Flow, i: Int) -> TapRow {
  changer = circuit.changers[i]
  position = solved.positions[i]
  at_end_of_range = position == changer.tap.lowest or position == changer.tap.highest
  TapRow { name: changer.name, position, at_end_of_range }
}

fn InverterRow.new(circuit: Network, solved: Flow, i: Int) -> InverterRow {
  dispatch.Output { mw, mvar, hold, given_up_mw } = solved.outputs[i]
  amps = solved.inverter_amps(circuit, i)
  InverterRow { name: circuit.inverters[i].name, mw, given_up_mw, mvar, amps, hold }
}

pub fn Report.text(self, shows_given_up: Bool) -> Text {
  verdict = if @offered { "offered" } else { "not offered ({listed(@limits)})" }
  var text = "{fixed(@request_mvar, 3)} Mvar at {@sun_percent}% sun: {verdict}\n"
  for row in @hunting {
    steps = listed(row.positions.map(position => "{position}"))
    text += "The tap of {listed([row.name])} repeats: {steps}\n"
  }

  if @solution is some(solution) { text += solution.text(shows_given_up) }
  text + layout.disconnected_note(@disconnected)
}

fn Solution.text(self, shows_given_up: Bool) -> Text {
  "To the grid: {fixed(@export_mw, 3)} MW, {fixed(@export_mvar, 3)} Mvar\n"
    + "Losses: {fixed(@loss_kw, 1)} kW, {fixed(@loss_kvar, 1)} kvar\n"
    + (if shows_given_up { "Given up: {fixed(@given_up_mw, 3)} MW\n" } else { "" })
    + section(["Bus", "kV", "pu", "Degrees"], @buses.map(row => row.cells()))
    + section(
      ["Branch", "A from", "A to", "Loading", "kW lost", "kvar lost"],
      @branches.map(row => row.cells()),
    )
    + section(["Tap", "Position"], @taps.map(row => row.cells()))
    + section(
      ["Inverter", "MW"] + cell_if(shows_given_up, "Given up") + ["Mvar", "A"],
      @inverters.map(row => row.cells(shows_given_up)),
    )
}

fn BusRow.cells(self) -> List<Text> { [@name, fixed(@kv, 3), fixed(@pu, 4), fixed(@degrees, 2)] }

fn BranchRow.cells(self) -> List<Text> {
  loading = "{fixed(@loading_percent, 1)}%"
  [
    @name,
    fixed(@from_amps, 1),
    fixed(@to_amps, 1),
    loading,
    fixed(@loss_kw, 1),
    fixed(@loss_kvar, 1),
  ]
}

fn TapRow.cells(self) -> List<Text> {
  [@name, "{@position}", if @at_end_of_range { "at the end of its range" } else { "" }]
}

fn InverterRow.cells(self, shows_given_up: Bool) -> List<Text> {
  [@name, fixed(@mw, 3)]
    + cell_if(shows_given_up, fixed(@given_up_mw, 3))
    + [fixed(@mvar, 3), fixed(@amps, 1), remark(@hold)]
}

table remark(hold: Hold?) -> Str {
  none                  => ""
  some(:rating)         => "held at its rating"
  some(:reactive_limit) => "held at its Mvar limit"
  some(:asleep)         => "asleep"
}
