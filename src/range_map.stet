// What `range` finds: which levels of sunshine it shows, and which count toward the firm range.
import parallel
import ./capability { Capability, is_shown }
import ./dispatch { Sunshine }
import ./firm
import ./network { Network }

// The levels that the map shows, and the firm ranges if they were asked for.
pub data RangeMap { levels: List<Capability>, firm_ranges: List<firm.FirmRange>? }

// `named` has the levels that the user chose, in any order, and may be empty.
pub fn RangeMap.new(circuit: Network, named: [Sunshine], shows_firm: Bool) -> RangeMap {
  // Without --sun, a request is firm exactly when the map for each whole percent would show it.
  claim if shows_firm and named.is_empty() {
    result.firm_ranges is some(found) and every kvar: Int {
      firm.is_firm(found, kvar)
        == every percent in 0..=100 { is_shown(Capability(circuit, F64(percent)).ranges, kvar) }
    }
  }

  mapped = parallel.map(mapped_levels(named, shows_firm), sun => Capability(circuit, sun))
  shown = shown_levels(named)
  RangeMap {
    levels: mapped.filter(level => shown.has(level.sun)),
    firm_ranges: if shows_firm { some(firm.ranges(mapped)) } else { none },
  }
}

fn shown_levels(named: [Sunshine]) -> List<Sunshine> {
  if named.is_empty() {
    return [0.0, 10.0, 20.0, 30.0, 40.0, 50.0, 60.0, 70.0, 80.0, 90.0, 100.0]
  }

  var levels = named.sorted_by(level => level)
  levels.dedup()
  levels
}

// A farm may be at its tightest between two levels that are shown, so more count as firm.
fn mapped_levels(named: [Sunshine], shows_firm: Bool) -> List<Sunshine> {
  if shows_firm and named.is_empty() {
    List.filled_by(101, percent => F64(percent))
  } else {
    shown_levels(named)
  }
}
