// The report on the reactive power that's offered at each level of sunshine.
import format { Flat }
import json { Json }
import ./capability { Capability, End }
import ./firm
import ./layout { cell_if, fixed, listed, section }
import ./network { Network }
import ./point

// In a large farm, hundreds of buses may be out of bounds together.
const limits_shown = 4

pub data Report is Json {
  levels: List<LevelRow>,
  disconnected: List<Text>,
  firm: List<FirmRangeRow>?,  // None unless it was asked for.
}

pub data LevelRow { sun_percent: F64, ranges: List<RangeRow>, obstacles: List<Text> }
pub data RangeRow { from: EndRow, to: EndRow }
pub data EndRow { mvar: F64, export_mw: F64, given_up_mw: F64, loss_kw: F64, limits: List<Text> }
pub data FirmRangeRow { from: FirmEndRow, to: FirmEndRow }
pub data FirmEndRow { end: Flat<EndRow>, sun_percent: F64 }

pub fn Report.new(
  circuit: Network,
  levels: [Capability],
  firm_ranges: List<firm.FirmRange>?,
) -> Report {
  Report {
    levels: levels.map(level => LevelRow(level)),
    disconnected: circuit.disconnected,
    firm: firm_ranges.map(ranges => ranges.map(range => FirmRangeRow(range))),
  }
}

fn LevelRow.new(found: Capability) -> LevelRow {
  LevelRow {
    sun_percent: found.sun,
    ranges: found.ranges.map(range => RangeRow { from: EndRow(range.low), to: EndRow(range.high) }),
    obstacles: found.obstacles.map(limit => limit.describe()),
  }
}

fn EndRow.new(end: End) -> EndRow {
  EndRow {
    mvar: point.to_mvar(end.kvar),
    export_mw: end.export_mw,
    given_up_mw: end.given_up_mw,
    loss_kw: 1000.0 * end.loss_mw,
    limits: end.limits.map(limit => limit.describe()),
  }
}

fn FirmRangeRow.new(found: firm.FirmRange) -> FirmRangeRow {
  FirmRangeRow { from: FirmEndRow(found.low), to: FirmEndRow(found.high) }
}

fn FirmEndRow.new(found: firm.FirmEnd) -> FirmEndRow {
  FirmEndRow { end: Flat(EndRow(found.end)), sun_percent: found.sun }
}

pub fn Report.text(self, shows_given_up: Bool) -> Text {
  headings: List<Text> =
    ["Sun", "", "Mvar", "MW"] + cell_if(shows_given_up, "Given up") + ["kW lost"]
  section(headings, @levels.flat_map(level => level.rows(shows_given_up)), remarks: "Limited by")
    + layout.disconnected_note(@disconnected)
}

fn LevelRow.rows(self, shows_given_up: Bool) -> List<List<Text>> {
  sun = "{@sun_percent}%"
  if @ranges.is_empty() {
    return [[sun, "", "none", ""] + cell_if(shows_given_up, "") + ["", summary(@obstacles)]]
  }

  var rows = List<List<Text>>()
  for range in @ranges {
    rows.push(range.from.cells("from", shows_given_up))
    rows.push(range.to.cells("to", shows_given_up))
  }

  rows[0][0] = sun
  rows
}

fn EndRow.cells(self, side: Str, shows_given_up: Bool) -> List<Text> {
  ["", side, fixed(@mvar, 3), fixed(@export_mw, 3)]
    + cell_if(shows_given_up, fixed(@given_up_mw, 3))
    + [fixed(@loss_kw, 1), summary(@limits)]
}

// This goes last, below the chart.
pub fn Report.firm_text(self) -> Text {
  ranges = @firm else return ""
  if ranges.is_empty() { return "\nFirm: none\n" }

  rows = ranges.flat_map(range => [range.from.cells("from"), range.to.cells("to")])
  section(["Firm", "Mvar", "Sun"], rows, remarks: "Limited by")
}

fn FirmEndRow.cells(self, side: Str) -> List<Text> {
  [side, fixed(@end.value.mvar, 3), "{@sun_percent}%", summary(@end.value.limits)]
}

fn summary(limits: [Text]) -> Text {
  shown = listed(limits.first_items(limits_shown))
  if limits.size > limits_shown { "{shown} and {limits.size - limits_shown} more" } else { shown }
}

expect summary(["a", "b", "c", "d"]) == "a, b, c, d"
expect summary(["a", "b", "c", "d", "e", "f"]) == "a, b, c, d and 2 more"
