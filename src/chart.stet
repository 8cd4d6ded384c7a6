// Draws the offered ranges in a terminal, with reactive power across and sunshine up.
import ./capability { Capability, Range }
import ./point

const columns_per_side = 30
const columns_per_tick = 10

pub fn draw(levels: [Capability]) -> Text {
  claim terminates

  reaches =
    levels.flat_map(level => level.ranges.map(range => max(-range.low.kvar, range.high.kvar)))
  column_kvar = column_width(reaches.max() else return "")
  label_width = levels.map(level => "{level.sun}%".size).max() else panic("a level has a range")

  var text = "\n"
  for level in reverse levels {
    var row = "{level.sun}%".pad_start(label_width) + " "
    for column in -columns_per_side..=columns_per_side {
      first_kvar = column * column_kvar - column_kvar / 2
      row += shade(level.ranges, first_kvar, first_kvar + column_kvar - 1)
    }

    text += "{row}\n"
  }

  text + axis(label_width + 1, column_kvar)
}

// The smallest round number of kvar per column at which `reach_kvar` fits.
fn column_width(reach_kvar: Int) -> Int {
  var decade = 1
  loop {
    decreases max(reach_kvar - decade, 0)

    for digit in 1..=9 {
      if digit * decade * columns_per_side >= reach_kvar { return digit * decade }
    }

    decade *= 10
  }
}

// A gap shows however narrow it is, since a column is solid only if all of it is offered.
fn shade(ranges: [Range], first_kvar: Int, last_kvar: Int) -> Str {
  if ranges.any(range => range.low.kvar <= first_kvar and last_kvar <= range.high.kvar) {
    return "█"
  }

  if ranges.any(range => range.low.kvar <= last_kvar and first_kvar <= range.high.kvar) {
    return "░"
  }

  "·"
}

fn axis(margin: Size, column_kvar: Int) -> Text {
  var ruler = " ".repeat(margin), numbers = ""
  for column in -columns_per_side..=columns_per_side {
    is_tick = column % columns_per_tick == 0
    ruler += if is_tick { "┬" } else { "─" }
    if is_tick {
      number = "{point.to_mvar(column * column_kvar)}"
      start = margin + columns_per_side + column - number.size / 2
      numbers = numbers.pad_end(max(start, 0)) + number
    }
  }

  legend = "absorbing       █ offered   ░ partly offered        supplying"
  "{ruler}\n{numbers} Mvar\n{" ".repeat(margin)}{legend}\n"
}
