// What each inverter delivers. The plant controller asks them all for the same fraction of their
// rating as reactive power. One that runs out is held at its limit, and the others make up the
// rest.
import ./farm { Inverter }

// A percentage of full sun.
pub type Sunshine = F64 where 0.0 <= it <= 100.0, "must be from 0 to 100"

// Supplying reactive power is positive, and raises the voltage.
pub table Direction | sign: F64 {
  supply            | 1.0
  absorb            | -1.0
}

pub fn direction_of(mvar: F64) -> Direction {
  if mvar < 0.0 { :absorb } else { :supply }
}

// Why an inverter can give no more reactive power.
pub type Hold = rating | reactive_limit | asleep

pub data Headroom { mvar: F64, hold: Hold }
pub data Output { mw: F64, mvar: F64, hold: Hold? }

fn active_mw(inverter: Inverter, sun: Sunshine) -> F64 {
  claim 0.0 <= result <= inverter.mva

  min(inverter.peak_mw * sun / 100.0, inverter.mva)
}

// The reactive power that a rating has room for beside `mw`.
fn spare_mvar(mva: F64, mw: F64) -> F64 {
  require 1e-6 <= mva <= 1e6, 0.0 <= mw <= mva
  claim result >= 0.0
  claim every mvar: F64 {
    if mvar.abs() <= result { mw * mw + mvar * mvar <= mva * mva * (1.0 + 1e-12) }
  }

  (mva * mva - mw * mw).sqrt()
}

pub fn headroom(inverter: Inverter, sun: Sunshine, direction: Direction) -> Headroom {
  if sun == 0.0 and not inverter.reactive_at_night { return Headroom { mvar: 0.0, hold: :asleep } }

  spare = spare_mvar(inverter.mva, active_mw(inverter, sun))
  listed = match direction {
    :supply => inverter.max_supply_mvar
    :absorb => inverter.max_absorb_mvar
  }

  if listed is some(mvar) and mvar < spare { return Headroom { mvar, hold: :reactive_limit } }
  Headroom { mvar: spare, hold: :rating }
}

pub fn total_headroom(inverters: [Inverter], sun: Sunshine, direction: Direction) -> F64 {
  inverters.sum(inverter => headroom(inverter, sun, direction).mvar)
}

// The rating is allowed a part in a trillion for rounding.
spec fn respects_limits(output: Output, inverter: Inverter) -> Bool {
  output.mw * output.mw + output.mvar * output.mvar <= inverter.mva * inverter.mva * (1.0 + 1e-12)
    and (if inverter.max_supply_mvar is some(most) { output.mvar <= most } else { true })
    and (if inverter.max_absorb_mvar is some(most) { -output.mvar <= most } else { true })
}

pub spec fn all_respect_limits(outputs: [Output], inverters: [Inverter]) -> Bool {
  outputs.size == inverters.size
    and every i in 0..inverters.size { respects_limits(outputs[i], inverters[i]) }
}

// What an inverter delivers when it's asked for `fraction` of its rating as reactive power.
fn output(inverter: Inverter, sun: Sunshine, fraction: F64) -> Output {
  claim respects_limits(result, inverter)

  mw = active_mw(inverter, sun)
  direction = direction_of(fraction)
  room = headroom(inverter, sun, direction)
  wanted = fraction * inverter.mva
  if wanted.abs() < room.mvar { return Output { mw, mvar: wanted, hold: none } }
  Output { mw, mvar: if direction is :supply { room.mvar } else { -room.mvar }, hold: room.hold }
}

// Shares `total_mvar` among the inverters. If that's more than they have, they're all held.
pub fn share(inverters: [Inverter], sun: Sunshine, total_mvar: F64) -> List<Output> {
  claim all_respect_limits(result, inverters)

  direction = direction_of(total_mvar)
  fraction = direction.sign * fraction_for(inverters, sun, direction, total_mvar.abs())
  inverters.map(inverter => output(inverter, sun, fraction))
}

// Raises the fraction, as water fills a tank, until no further inverter runs out.
fn fraction_for(inverters: [Inverter], sun: Sunshine, direction: Direction, mvar: F64) -> F64 {
  if mvar >= total_headroom(inverters, sun, direction) { return 1.0 }

  var fraction = 0.0
  loop {
    var held_mvar = 0.0, free_mva = 0.0
    for inverter in inverters {
      room = headroom(inverter, sun, direction).mvar
      if fraction * inverter.mva < room { free_mva += inverter.mva } else { held_mvar += room }
    }

    if free_mva == 0.0 { return fraction }
    needed = (mvar - held_mvar) / free_mva
    if needed > fraction { fraction = needed } else { return fraction }
  }
}
