// The reactive power that's offered at every level of sunshine that was mapped.
import ./capability { Band, Capability, Edge }
import ./dispatch { Sunshine }

// The edge that sets one end of a firm range, and the level that it belongs to.
pub data End { sun: Sunshine, edge: Edge }

pub data Range { low: End, high: End }

// The levels come in rising order, so that the lowest wins a tie. There can be several firm ranges,
// because what falls in any level's gap isn't firm.
pub fn ranges(levels: [Capability]) -> List<Range> {
  var found: List<Range> = [span(levels) else return []]
  for level in levels {
    found = found.flat_map(range => level.bands.filter_map(band => range.within(level.sun, band)))
  }

  found
}

// From the highest of the levels' lowest ends to the lowest of their highest. The ends may cross.
fn span(levels: [Capability]) -> Range? {
  var lows = List<End>(), highs = List<End>()
  for level in levels {
    lows.push(End { sun: level.sun, edge: (try level.bands.min_by(band => band.low.kvar)).low })
    highs.push(End { sun: level.sun, edge: (try level.bands.max_by(band => band.high.kvar)).high })
  }

  Range { low: try lows.max_by(end => end.edge.kvar), high: try highs.min_by(end => end.edge.kvar) }
}

// The part of this range that's inside the band. An end that ties with the band's is kept.
fn Range.within(self, sun: Sunshine, band: Band) -> Range? {
  low = if band.low.kvar > @low.edge.kvar { End { sun, edge: band.low } } else { @low }
  high = if band.high.kvar < @high.edge.kvar { End { sun, edge: band.high } } else { @high }
  if low.edge.kvar <= high.edge.kvar { Range { low, high } } else { none }
}
