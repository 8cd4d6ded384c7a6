// What each inverter delivers. The plant controller asks them all for the same fraction of their
// rating as reactive power. One that runs out is held at its limit, and the others make up the
// rest. MW are given up only to a ceiling, or under reactive priority once they have all run out.
import ./farm { Inverter }

// A percentage of full sun.
pub type Sunshine = F64 where 0.0 <= it <= 100.0, "must be from 0 to 100"

// The most MW that any inverter may make, as a fraction of its rating.
pub type Ceiling = F64 where 0.0 <= it <= 1.0

pub const no_ceiling: Ceiling = 1.0

// Supplying reactive power is positive, and raises the voltage.
pub table Direction | sign: F64 {
  supply            | 1.0
  absorb            | -1.0
}

pub fn direction_of(mvar: F64) -> Direction {
  if mvar < 0.0 { :absorb } else { :supply }
}

fn Direction.signed(self, mvar: F64) -> F64 {
  if self is :supply { mvar } else { -mvar }
}

// Why an inverter can give no more reactive power.
pub type Hold = rating | reactive_limit | asleep

pub data Headroom { mvar: F64, hold: Hold }
pub data Output { mw: F64, mvar: F64, hold: Hold?, given_up_mw: F64 = 0.0 }

fn active_mw(inverter: Inverter, sun: Sunshine, ceiling: Ceiling) -> F64 {
  claim 0.0 <= result <= inverter.mva and result <= sunshine_mw(inverter, sun)
  claim if ceiling == no_ceiling { identical(result, sunshine_mw(inverter, sun)) }

  most = if ceiling == no_ceiling { inverter.mva } else { ceiling * inverter.mva }
  min(inverter.peak_mw * sun / 100.0, most)
}

// The reactive power that a rating has room for beside `mw`.
fn spare_mvar(mva: F64, mw: F64) -> F64 {
  require 1e-6 <= mva <= 1e6, 0.0 <= mw <= mva
  claim result >= 0.0
  claim every mvar: F64 {
    if mvar.abs() <= result { mw * mw + mvar * mvar <= mva * mva * (1.0 + 1e-12) }
  }

  (mva * mva - mw * mw).sqrt()
}

// The MW that a rating has room for beside `mvar`.
fn spare_mw(mva: F64, mvar: F64) -> F64 {
  require 1e-6 <= mva <= 1e6, 0.0 <= mvar <= mva
  claim result >= 0.0
  claim every mw: F64 {
    if 0.0 <= mw <= result { mw * mw + mvar * mvar <= mva * mva * (1.0 + 1e-12) }
  }

  spare_mvar(mva, mvar)
}

// The reactive power that an inverter has while it makes `mw`.
pub fn headroom(inverter: Inverter, sun: Sunshine, mw: F64, direction: Direction) -> Headroom {
  claim has_no_room(result.mvar, mw, inverter, sun, direction)

  if sun == 0.0 and not inverter.reactive_at_night { return Headroom { mvar: 0.0, hold: :asleep } }

  spare = spare_mvar(inverter.mva, mw)
  listed = match direction {
    :supply => inverter.max_supply_mvar
    :absorb => inverter.max_absorb_mvar
  }

  if listed is some(mvar) and mvar < spare { return Headroom { mvar, hold: :reactive_limit } }
  Headroom { mvar: spare, hold: :rating }
}

fn headroom_under(
  inverter: Inverter,
  sun: Sunshine,
  ceiling: Ceiling,
  direction: Direction,
) -> F64 {
  headroom(inverter, sun, active_mw(inverter, sun, ceiling), direction).mvar
}

pub fn total_headroom(
  inverters: [Inverter],
  sun: Sunshine,
  direction: Direction,
  ceiling: Ceiling = no_ceiling,
) -> F64 {
  inverters.sum(inverter => headroom_under(inverter, sun, ceiling, direction))
}

// The rating is allowed a part in a trillion for rounding.
spec fn respects_limits(output: Output, inverter: Inverter) -> Bool {
  output.mw * output.mw + output.mvar * output.mvar <= inverter.mva * inverter.mva * (1.0 + 1e-12)
    and (if inverter.max_supply_mvar is some(most) { output.mvar <= most } else { true })
    and (if inverter.max_absorb_mvar is some(most) { -output.mvar <= most } else { true })
}

spec fn sunshine_mw(inverter: Inverter, sun: Sunshine) -> F64 {
  min(inverter.peak_mw * sun / 100.0, inverter.mva)
}

spec fn respects_sun(output: Output, inverter: Inverter, sun: Sunshine) -> Bool {
  0.0 <= output.mw <= sunshine_mw(inverter, sun)
    and output.given_up_mw == sunshine_mw(inverter, sun) - output.mw
}

pub spec fn all_respect_limits(outputs: [Output], inverters: [Inverter], sun: Sunshine) -> Bool {
  outputs.size == inverters.size and every i in 0..inverters.size {
    respects_limits(outputs[i], inverters[i]) and respects_sun(outputs[i], inverters[i], sun)
  }
}

pub spec fn give_up_nothing(outputs: [Output], inverters: [Inverter], sun: Sunshine) -> Bool {
  outputs.size == inverters.size
    and every i in 0..inverters.size { outputs[i].mw == sunshine_mw(inverters[i], sun) }
}

// With `mvar` in this direction, it's asleep, at its Mvar limit, or using all the rating that `mw`
// leave.
spec fn has_no_room(
  mvar: F64,
  mw: F64,
  inverter: Inverter,
  sun: Sunshine,
  direction: Direction,
) -> Bool {
  listed = if direction is :supply { inverter.max_supply_mvar } else { inverter.max_absorb_mvar }
  (sun == 0.0 and not inverter.reactive_at_night)
    or (listed is some(most) and mvar >= most)
    or mvar >= (inverter.mva * inverter.mva - mw * mw).sqrt()
}

spec fn is_spent(output: Output, inverter: Inverter, sun: Sunshine, direction: Direction) -> Bool {
  mvar = if direction is :supply { output.mvar } else { -output.mvar }
  has_no_room(mvar, sunshine_mw(inverter, sun), inverter, sun, direction)
}

pub spec fn have_no_room(
  outputs: [Output],
  inverters: [Inverter],
  sun: Sunshine,
  direction: Direction,
) -> Bool {
  outputs.size == inverters.size
    and every i in 0..inverters.size { is_spent(outputs[i], inverters[i], sun, direction) }
}

// What an inverter delivers when it's asked for `fraction` of its rating as reactive power.
fn output(
  inverter: Inverter,
  sun: Sunshine,
  fraction: F64,
  ceiling: Ceiling = no_ceiling,
) -> Output {
  claim respects_limits(result, inverter)
  claim respects_sun(result, inverter, sun)
  claim if ceiling == no_ceiling { result.mw == sunshine_mw(inverter, sun) }

  mw = active_mw(inverter, sun, ceiling)
  given_up_mw = active_mw(inverter, sun, no_ceiling) - mw
  direction = direction_of(fraction)
  room = headroom(inverter, sun, mw, direction)
  wanted = fraction * inverter.mva
  if wanted.abs() < room.mvar { return Output { mw, mvar: wanted, hold: none, given_up_mw } }
  Output { mw, mvar: direction.signed(room.mvar), hold: room.hold, given_up_mw }
}

// Shares `total_mvar` among the inverters. If that's more than they have, they're all held.
pub fn share(
  inverters: [Inverter],
  sun: Sunshine,
  total_mvar: F64,
  ceiling: Ceiling = no_ceiling,
) -> List<Output> {
  claim all_respect_limits(result, inverters, sun)
  claim if ceiling == no_ceiling { give_up_nothing(result, inverters, sun) }

  direction = direction_of(total_mvar)
  rooms = inverters.map(inverter => headroom_under(inverter, sun, ceiling, direction))
  fraction = direction.sign * fraction_for(inverters, rooms, total_mvar.abs())
  inverters.map(inverter => output(inverter, sun, fraction, ceiling))
}

// Every inverter gives all its spare room. Sharing out their total headroom wouldn't do, since that
// may be 0, which doesn't say which way they're held.
pub fn all_held(
  inverters: [Inverter],
  sun: Sunshine,
  direction: Direction,
  ceiling: Ceiling,
) -> List<Output> {
  claim all_respect_limits(result, inverters, sun)
  claim if ceiling == no_ceiling { give_up_nothing(result, inverters, sun) }

  inverters.map(inverter => output(inverter, sun, direction.sign, ceiling))
}

// Whether no inverter has spare room left in this direction, beside the MW that it's making.
pub fn have_run_out(
  inverters: [Inverter],
  outputs: [Output],
  sun: Sunshine,
  direction: Direction,
) -> Bool {
  for i, inverter in inverters {
    room = headroom(inverter, sun, outputs[i].mw, direction)
    if outputs[i].mvar != direction.signed(room.mvar) { return false }
  }

  true
}

// The most reactive power that an inverter has, if it gives up all the MW that it must.
pub fn utmost(inverter: Inverter, sun: Sunshine, direction: Direction) -> Headroom {
  headroom(inverter, sun, 0.0, direction)
}

pub fn total_utmost(inverters: [Inverter], sun: Sunshine, direction: Direction) -> F64 {
  inverters.sum(inverter => utmost(inverter, sun, direction).mvar)
}

// What an inverter that has run out delivers when it's raised to `fraction` of its rating.
fn raised_output(
  inverter: Inverter,
  sun: Sunshine,
  direction: Direction,
  fraction: F64,
  ceiling: Ceiling,
) -> Output {
  require 0.0 <= fraction <= 1.0
  claim respects_limits(result, inverter)
  claim respects_sun(result, inverter, sun)
  claim if ceiling == no_ceiling { is_spent(result, inverter, sun, direction) }

  ceiling_mw = active_mw(inverter, sun, ceiling)
  spare = headroom(inverter, sun, ceiling_mw, direction)
  most = utmost(inverter, sun, direction)
  wanted = fraction * inverter.mva
  mvar = max(spare.mvar, min(wanted, most.mvar))
  hold = if wanted < spare.mvar {
    spare.hold
  } else if wanted < most.mvar {
    :rating
  } else {
    most.hold
  }

  mw = if mvar > spare.mvar { min(ceiling_mw, spare_mw(inverter.mva, mvar)) } else { ceiling_mw }
  prove mvar >= spare.mvar >= 0.0
  prove mw * mw + mvar * mvar <= inverter.mva * inverter.mva * (1.0 + 1e-12) by {
    cases mvar > spare.mvar
  }

  prove (-mvar) * (-mvar) == mvar * mvar
  given_up_mw = active_mw(inverter, sun, no_ceiling) - mw
  Output { mw, mvar: direction.signed(mvar), hold, given_up_mw }
}

// Shares `mvar` in one direction, and gives up MW for what their spare room can't hold. If that's
// still too little, they're all at their utmost.
pub fn share_with_priority(
  inverters: [Inverter],
  sun: Sunshine,
  direction: Direction,
  mvar: F64,
  ceiling: Ceiling = no_ceiling,
) -> List<Output> {
  claim all_respect_limits(result, inverters, sun)
  claim if ceiling == no_ceiling {
    give_up_nothing(result, inverters, sun) or have_no_room(result, inverters, sun, direction)
  }

  if mvar < total_headroom(inverters, sun, direction, ceiling) {
    return share(inverters, sun, direction.signed(mvar), ceiling)
  }

  fraction = raised_fraction(inverters, sun, direction, mvar, ceiling)
  inverters.map(inverter => raised_output(inverter, sun, direction, fraction, ceiling))
}

// Inverters join in as well as drop out as this fraction rises, so it's found by bisection.
fn raised_fraction(
  inverters: [Inverter],
  sun: Sunshine,
  direction: Direction,
  mvar: F64,
  ceiling: Ceiling,
) -> F64 {
  if mvar >= total_utmost(inverters, sun, direction) { return 1.0 }

  spans = inverters.map(
    each => (
      F64(each.mva),
      headroom_under(each, sun, ceiling, direction),
      utmost(each, sun, direction).mvar,
    )
  )

  // Each round settles one more of the fraction's 52 bits.
  var low = 0.0, high = 1.0
  for _ in 0..52 {
    middle = (low + high) / 2.0
    raised = spans.sum(((mva, least, most)) => max(least, min(middle * mva, most)))
    if raised < mvar { low = middle } else { high = middle }
  }

  high
}

// The ceiling under which the inverters make `total_mw`, given what they deliver without one.
pub fn ceiling_for(inverters: [Inverter], unlimited: [Output], total_mw: F64) -> Ceiling {
  // Rounding can take the fraction just past 1.
  min(fraction_for(inverters, unlimited.map(each => each.mw), total_mw), no_ceiling)
}

// The common fraction of their ratings at which the inverters give `total`, if each stops at its
// room. It's raised, as water fills a tank, until no further inverter runs out.
fn fraction_for(inverters: [Inverter], rooms: [F64], total: F64) -> F64 {
  if total >= rooms.sum() { return 1.0 }

  // It's raised again only if another inverter has run out.
  var fraction = 0.0
  for _ in inverters {
    var held = 0.0, free_mva = 0.0
    for i, inverter in inverters {
      if fraction * inverter.mva < rooms[i] { free_mva += inverter.mva } else { held += rooms[i] }
    }

    if free_mva == 0.0 { return fraction }
    needed = (total - held) / free_mva
    if needed > fraction { fraction = needed } else { return fraction }
  }

  fraction
}
