// The farms that tests give the program as JSON. The folder of this name has their files.

pub const meadow: Str = embed "../examples/meadow.json"
pub const oversized: Str = embed "../examples/oversized.json"

// With no cables, nothing is lost.
pub const one_bus: Str = embed "farm_files/one_bus.json"

// Only "a" has Mvar. The sun fills it at 85%, and just above that the export limit frees it again.
pub const pinched: Str = embed "farm_files/pinched.json"

// A field that may only absorb, beside a small roof.
pub const absorber: Str = embed "farm_files/absorber.json"

// A field with Mvar limits, and a roof of less than a thousandth of its size.
pub const tiny_roof: Str = embed "farm_files/tiny_roof.json"

// The grid has 1.5 times the farm's MVA.
pub const long_cable: Str = embed "farm_files/long_cable.json"

// The grid has only the farm's own MVA.
pub const weakest_grid: Str = embed "farm_files/weakest_grid.json"

// The cable to the shed would collapse if the roof absorbed all that it can.
pub const thin_cable: Str = embed "farm_files/thin_cable.json"

// The sun fills the field, whose line loses less as it supplies Mvar.
pub const lossy_line: Str = embed "farm_files/lossy_line.json"

// The line collapses in full sun, unless the inverter gives up MW to supply Mvar.
pub const reactive_line: Str = embed "farm_files/reactive_line.json"

// The meadow, with its south side fed through a tie cable, a dead east side and a shorter tap.
pub const tied: Str = embed "farm_files/tied.json"

// The meadow, with a deadband that's narrower than a tap step.
pub fn hunting() -> Text {
  meadow.replace(`"min_pu": 0.99, "max_pu": 1.01`, `"min_pu": 1.018, "max_pu": 1.022`)
}

// The oversized farm, with no export limit and a feeder that can carry it all.
pub fn unlimited() -> Text {
  oversized.replace(`, "max_export_mw": 14`, "").replace(`"max_amps": 300`, `"max_amps": 400`)
}

// The oversized farm, with no export limit and a feeder that full sun overloads.
pub fn overloaded() -> Text { unlimited().replace(`"max_amps": 400`, `"max_amps": 220`) }
