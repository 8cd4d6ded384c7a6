// The report on the reactive power that's offered at each level of sunshine.
import format { Flat }
import json { Json }
import ./capability { Capability, Edge }
import ./firm
import ./layout { cell_if, fixed, listed, section }
import ./network { Network }
import ./point

// In a large farm, hundreds of buses may be out of bounds together.
const limits_shown = 4

pub data Report is Json {
  levels: List<Level>,
  disconnected: List<Text>,
  firm: List<FirmRange>?,  // None unless it was asked for.
}

pub data Level { sun_percent: F64, ranges: List<Range>, obstacles: List<Text> }
pub data Range { from: End, to: End }
pub data End { mvar: F64, export_mw: F64, given_up_mw: F64, loss_kw: F64, limits: List<Text> }
pub data FirmRange { from: FirmEnd, to: FirmEnd }
pub data FirmEnd { end: Flat<End>, sun_percent: F64 }

pub fn Report.new(
  circuit: Network,
  levels: [Capability],
  firm_ranges: List<firm.Range>?,
) -> Report {
  Report {
    levels: levels.map(level => Level(level)),
    disconnected: circuit.disconnected,
    firm: firm_ranges.map(ranges => ranges.map(range => FirmRange(range))),
  }
}

fn Level.new(found: Capability) -> Level {
  Level {
    sun_percent: found.sun,
    ranges: found.bands.map(band => Range { from: End(band.low), to: End(band.high) }),
    obstacles: found.obstacles.map(limit => limit.describe()),
  }
}

fn End.new(edge: Edge) -> End {
  End {
    mvar: point.to_mvar(edge.kvar),
    export_mw: edge.export_mw,
    given_up_mw: edge.given_up_mw,
    loss_kw: 1000.0 * edge.loss_mw,
    limits: edge.limits.map(limit => limit.describe()),
  }
}

fn FirmRange.new(found: firm.Range) -> FirmRange {
  FirmRange { from: FirmEnd(found.low), to: FirmEnd(found.high) }
}

fn FirmEnd.new(found: firm.End) -> FirmEnd {
  FirmEnd { end: Flat(End(found.edge)), sun_percent: found.sun }
}

pub fn Report.text(self, shows_given_up: Bool) -> Text {
  headings: List<Text> =
    ["Sun", "", "Mvar", "MW"] + cell_if(shows_given_up, "Given up") + ["kW lost"]
  section(headings, @levels.flat_map(level => level.rows(shows_given_up)), remarks: "Limited by")
    + layout.disconnected_note(@disconnected)
}

fn Level.rows(self, shows_given_up: Bool) -> List<List<Text>> {
  sun = "{@sun_percent}%"
  if @ranges.is_empty() {
    return [[sun, "", "none", ""] + cell_if(shows_given_up, "") + ["", summary(@obstacles)]]
  }

  var rows = List<List<Text>>()
  for range in @ranges {
    rows.push(range.from.cells("from", shows_given_up))
    rows.push(range.to.cells("to", shows_given_up))
  }

  rows[0][0] = sun
  rows
}

fn End.cells(self, side: Str, shows_given_up: Bool) -> List<Text> {
  ["", side, fixed(@mvar, 3), fixed(@export_mw, 3)]
    + cell_if(shows_given_up, fixed(@given_up_mw, 3))
    + [fixed(@loss_kw, 1), summary(@limits)]
}

// This goes last, below the chart.
pub fn Report.firm_text(self) -> Text {
  ranges = @firm else return ""
  if ranges.is_empty() { return "\nFirm: none\n" }

  rows = ranges.flat_map(range => [range.from.cells("from"), range.to.cells("to")])
  section(["Firm", "Mvar", "Sun"], rows, remarks: "Limited by")
}

fn FirmEnd.cells(self, side: Str) -> List<Text> {
  [side, fixed(@end.value.mvar, 3), "{@sun_percent}%", summary(@end.value.limits)]
}

fn summary(limits: [Text]) -> Text {
  shown = listed(limits.first_items(limits_shown))
  if limits.size > limits_shown { "{shown} and {limits.size - limits_shown} more" } else { shown }
}

expect summary(["a", "b", "c", "d"]) == "a, b, c, d"
expect summary(["a", "b", "c", "d", "e", "f"]) == "a, b, c, d and 2 more"
