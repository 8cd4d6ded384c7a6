// Farms that the tests of several modules share.
import ./farm { Farm }

pub const meadow_json: Str = embed "../examples/meadow.json"

pub fn meadow() -> Farm { farm.parse(meadow_json) }
