// Made-up levels of a map, for the tests of what's worked out or drawn from one.
import ./capability { Band, Capability, Edge }
import ./dispatch { Sunshine }

// Each edge has a limit of its own, so that one can't be taken for another.
fn edge_at(sun: Sunshine, kvar: Int, side: Str) -> Edge {
  Edge { kvar, export_mw: sun, given_up_mw: 0.0, loss_mw: 0.0, limits: [:current("{side} {sun}")] }
}

pub fn level_of(sun: Sunshine, bands: [(Int, Int)]) -> Capability {
  Capability {
    sun,
    bands: bands.map(((low, high)) => Band {
      low: edge_at(sun, low, "low"),
      high: edge_at(sun, high, "high"),
    }),
    obstacles: [],
  }
}
