// The reactive power that's offered at every level of sunshine that was mapped.
import ./capability { Band, Capability, Edge, is_shown }
import ./dispatch { Sunshine }

// The edge that sets one end of a firm range, and the level that it belongs to.
pub data End { sun: Sunshine, edge: Edge }

pub data Range { low: End, high: End }

spec fn covers(range: Range, kvar: Int) -> Bool {
  range.low.edge.kvar <= kvar <= range.high.edge.kvar
}

pub spec fn is_firm(found: [Range], kvar: Int) -> Bool {
  any range in found { covers(range, kvar) }
}

// This looks at the first `count` levels.
spec fn is_always_shown(levels: [Capability], count: Int, kvar: Int) -> Bool {
  every i, level in levels {
    if i < count { is_shown(level.bands, kvar) }
  }
}

// Each end is a copy of an edge on the same side of a band, at the level that it names.
spec fn has_mapped_ends(range: Range, levels: [Capability]) -> Bool {
  (any level in levels { is_low_of(range.low, level) })
    and any level in levels { is_high_of(range.high, level) }
}

spec fn is_low_of(end: End, level: Capability) -> Bool {
  identical(level.sun, end.sun) and any band in level.bands { identical(band.low, end.edge) }
}

spec fn is_high_of(end: End, level: Capability) -> Bool {
  identical(level.sun, end.sun) and any band in level.bands { identical(band.high, end.edge) }
}

// The levels come in rising order, so that the lowest wins a tie. There can be several firm ranges,
// because what falls in any level's gap isn't firm.
pub fn ranges(levels: [Capability]) -> List<Range> {
  // Nothing is promised that a level doesn't offer, and nothing is left out that they all do.
  claim every kvar: Int {
    is_firm(result, kvar)
      == (not levels.is_empty() and every level in levels { is_shown(level.bands, kvar) })
  }

  claim every range in result {
    has_mapped_ends(range, levels) and range.low.edge.kvar <= range.high.edge.kvar
  }

  var found: List<Range> = [span(levels) else return []]
  for i, level in levels {
    invariant every range in found { has_mapped_ends(range, levels) }
    invariant i == 0 or every range in found { range.low.edge.kvar <= range.high.edge.kvar }
    invariant every kvar: Int {
      if is_always_shown(levels, levels.size, kvar) { is_firm(found, kvar) }
    }

    // Whatever is left is offered by each level so far.
    invariant every kvar: Int {
      if is_firm(found, kvar) { is_always_shown(levels, i, kvar) }
    }

    found = parts_within(found, level)
  }

  found
}

// From the highest of the levels' lowest ends to the lowest of their highest. The ends may cross.
fn span(levels: [Capability]) -> Range? {
  claim (result is none) == (levels.is_empty() or any level in levels { level.bands.is_empty() })
  claim if result is some(range) {
    has_mapped_ends(range, levels) and every kvar: Int {
      if is_always_shown(levels, levels.size, kvar) { covers(range, kvar) }
    }
  }

  var lows = List<End>(), highs = List<End>()
  for i, level in levels {
    invariant lows.size == i and highs.size == i
    invariant every k in 0..i {
      is_low_of(lows[k], levels[k])
        and is_high_of(highs[k], levels[k])
        and every band in levels[k].bands {
          lows[k].edge.kvar <= band.low.kvar and band.high.kvar <= highs[k].edge.kvar
        }
    }

    lows.push(End { sun: level.sun, edge: (try level.bands.min_by(band => band.low.kvar)).low })
    highs.push(End { sun: level.sun, edge: (try level.bands.max_by(band => band.high.kvar)).high })
  }

  Range { low: try lows.max_by(end => end.edge.kvar), high: try highs.min_by(end => end.edge.kvar) }
}

// What's left of the ranges once the level's gaps are cut out.
fn parts_within(found: [Range], level: Capability) -> List<Range> {
  claim every kvar: Int {
    is_firm(result, kvar) == (is_firm(found, kvar) and is_shown(level.bands, kvar))
  }

  claim every part in result {
    part.low.edge.kvar <= part.high.edge.kvar
      and (is_low_of(part.low, level) or any range in found { identical(range.low, part.low) })
      and (is_high_of(part.high, level) or any range in found { identical(range.high, part.high) })
  }

  found.flat_map(range => level.bands.filter_map(band => range.within(level.sun, band)))
}

// The part of this range that's inside the band. An end that ties with the band's is kept.
fn Range.within(self, sun: Sunshine, band: Band) -> Range? {
  low = if band.low.kvar > @low.edge.kvar { End { sun, edge: band.low } } else { @low }
  high = if band.high.kvar < @high.edge.kvar { End { sun, edge: band.high } } else { @high }
  if low.edge.kvar <= high.edge.kvar { Range { low, high } } else { none }
}
