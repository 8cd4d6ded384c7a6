// The reactive power that's offered at every level of sunshine that was mapped.
import ./capability { Capability, End, Range, is_shown }
import ./dispatch { Sunshine }

// One end of a firm range. It's an end of a range at the level that it names.
pub data FirmEnd { sun: Sunshine, end: End }

pub data FirmRange { low: FirmEnd, high: FirmEnd }

spec fn covers(firm: FirmRange, kvar: Int) -> Bool {
  firm.low.end.kvar <= kvar <= firm.high.end.kvar
}

pub spec fn is_firm(found: [FirmRange], kvar: Int) -> Bool {
  any firm in found { covers(firm, kvar) }
}

// This looks at the first `count` levels.
spec fn is_always_shown(levels: [Capability], count: Int, kvar: Int) -> Bool {
  every i, level in levels {
    if i < count { is_shown(level.ranges, kvar) }
  }
}

// Each end is a copy of one on the same side of a range, at the level that it names.
spec fn has_mapped_ends(firm: FirmRange, levels: [Capability]) -> Bool {
  (any level in levels { is_low_of(firm.low, level) })
    and any level in levels { is_high_of(firm.high, level) }
}

spec fn is_low_of(firm_end: FirmEnd, level: Capability) -> Bool {
  identical(level.sun, firm_end.sun)
    and any range in level.ranges { identical(range.low, firm_end.end) }
}

spec fn is_high_of(firm_end: FirmEnd, level: Capability) -> Bool {
  identical(level.sun, firm_end.sun)
    and any range in level.ranges { identical(range.high, firm_end.end) }
}

// The levels come in rising order, so that the lowest wins a tie. There can be several firm ranges,
// because what falls in any level's gap isn't firm.
pub fn ranges(levels: [Capability]) -> List<FirmRange> {
  // Nothing is promised that a level doesn't offer, and nothing is left out that they all do.
  claim every kvar: Int {
    is_firm(result, kvar)
      == (not levels.is_empty() and every level in levels { is_shown(level.ranges, kvar) })
  }

  claim every firm in result {
    has_mapped_ends(firm, levels) and firm.low.end.kvar <= firm.high.end.kvar
  }

  var found: List<FirmRange> = [span(levels) else return []]
  for i, level in levels {
    invariant every firm in found { has_mapped_ends(firm, levels) }
    invariant i == 0 or every firm in found { firm.low.end.kvar <= firm.high.end.kvar }
    invariant every kvar: Int {
      if is_always_shown(levels, levels.size, kvar) { is_firm(found, kvar) }
    }

    // Whatever is left is offered by each level so far.
    invariant every kvar: Int {
      if is_firm(found, kvar) { is_always_shown(levels, i, kvar) }
    }

    found = parts_within(found, level)
  }

  found
}

// From the highest of the levels' lowest ends to the lowest of their highest. The ends may cross.
fn span(levels: [Capability]) -> FirmRange? {
  claim (result is none) == (levels.is_empty() or any level in levels { level.ranges.is_empty() })
  claim if result is some(firm) {
    has_mapped_ends(firm, levels) and every kvar: Int {
      if is_always_shown(levels, levels.size, kvar) { covers(firm, kvar) }
    }
  }

  var lows = List<FirmEnd>(), highs = List<FirmEnd>()
  for i, level in levels {
    invariant lows.size == i and highs.size == i
    invariant every k in 0..i {
      is_low_of(lows[k], levels[k])
        and is_high_of(highs[k], levels[k])
        and every range in levels[k].ranges {
          lows[k].end.kvar <= range.low.kvar and range.high.kvar <= highs[k].end.kvar
        }
    }

    lowest = try level.ranges.min_by(range => range.low.kvar)
    highest = try level.ranges.max_by(range => range.high.kvar)
    lows.push(FirmEnd { sun: level.sun, end: lowest.low })
    highs.push(FirmEnd { sun: level.sun, end: highest.high })
  }

  FirmRange {
    low: try lows.max_by(firm_end => firm_end.end.kvar),
    high: try highs.min_by(firm_end => firm_end.end.kvar),
  }
}

// What's left of the firm ranges once the level's gaps are cut out.
fn parts_within(found: [FirmRange], level: Capability) -> List<FirmRange> {
  claim every kvar: Int {
    is_firm(result, kvar) == (is_firm(found, kvar) and is_shown(level.ranges, kvar))
  }

  claim every part in result {
    part.low.end.kvar <= part.high.end.kvar
      and (is_low_of(part.low, level) or any firm in found { identical(firm.low, part.low) })
      and (is_high_of(part.high, level) or any firm in found { identical(firm.high, part.high) })
  }

  found.flat_map(firm => level.ranges.filter_map(range => firm.within(level.sun, range)))
}

// The part of this firm range that's inside a level's range. An end that ties is kept.
fn FirmRange.within(self, sun: Sunshine, range: Range) -> FirmRange? {
  low = if range.low.kvar > @low.end.kvar { FirmEnd { sun, end: range.low } } else { @low }
  high = if range.high.kvar < @high.end.kvar { FirmEnd { sun, end: range.high } } else { @high }
  if low.end.kvar <= high.end.kvar { FirmRange { low, high } } else { none }
}
