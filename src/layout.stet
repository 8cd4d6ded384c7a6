// Number and table formats that the reports share.
import printf
import unicode

// Like `to_fixed`, but what rounds to zero has no minus sign.
pub fn fixed(value: F64, places: Int) -> Text {
  require 0 <= places <= 15

  (value.round_to(places) + 0.0).to_fixed(places)
}

// Names come from a file, and mustn't be able to drive the terminal.
pub fn listed(items: [Text]) -> Text { printf.replace_control_chars(items.join(", ")) }

// A table of names, then numbers, then remarks, with a blank line above it. With no rows it's
// empty.
pub fn section(headings: List<Text>, rows: List<List<Text>>, remarks: Str = "") -> Text {
  if rows.is_empty() { return "" }

  var alignments = List.filled(headings.size, unicode.Align.right)
  alignments[0] = :left
  lines = unicode.format_table([headings + [remarks]] + rows, alignments)
  "\n" + lines.lines().map(line => "{line.trim_end()}\n").join("")
}

// The cell of a column that only some reports have.
pub fn cell_if(is_shown: Bool, cell: Str) -> List<Text> {
  if is_shown { [cell] } else { [] }
}

pub fn disconnected_note(names: [Text]) -> Text {
  if names.is_empty() { "" } else { "\nDisconnected: {listed(names)}\n" }
}

expect fixed(-0.0001, 3) == "0.000" and fixed(-0.25, 2) == "-0.25"
expect not listed(["a\u{1b}[2J"]).contains("\u{1b}")
