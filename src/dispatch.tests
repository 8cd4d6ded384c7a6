fn unit(mva: F64, peak_mw: F64) -> Inverter { Inverter { name: "unit", bus: "bus", mva, peak_mw } }

test "an inverter follows the request until it's held at its rating" {
  expect output(unit(5.0, 4.0), 100.0, 0.5) == Output { mw: 4.0, mvar: 2.5, hold: none }
  expect output(unit(5.0, 4.0), 100.0, 0.7) == Output { mw: 4.0, mvar: 3.0, hold: :rating }
  expect output(unit(5.0, 4.0), 75.0, -0.9) == Output { mw: 3.0, mvar: -4.0, hold: :rating }
}

test "panels that outgrow the inverter are clipped, and leave no room" {
  expect output(unit(5.0, 6.5), 100.0, 0.5) == Output { mw: 5.0, mvar: 0.0, hold: :rating }
}

test "each direction has its own reactive limit" {
  limited = Inverter { ..unit(5.0, 4.0), max_supply_mvar: 2.0, max_absorb_mvar: 3.5 }
  expect output(limited, 100.0, 1.0) == Output { mw: 4.0, mvar: 2.0, hold: :reactive_limit }
  expect output(limited, 100.0, -1.0) == Output { mw: 4.0, mvar: -3.0, hold: :rating }
  expect output(limited, 0.0, -1.0) == Output { mw: 0.0, mvar: -3.5, hold: :reactive_limit }
}

test "an inverter that sleeps at night wakes with any sun" {
  sleeper = Inverter { ..unit(5.0, 4.0), reactive_at_night: false }
  expect output(sleeper, 0.0, 0.5) == Output { mw: 0.0, mvar: 0.0, hold: :asleep }
  expect output(sleeper, 1.0, 0.5).mvar == 2.5
}

test "a request is shared by rating, and the others make up for one that runs out" {
  fleet = [unit(5.0, 4.0), unit(10.0, 0.0)]
  expect share(fleet, 100.0, 7.5).map(each => each.mvar) == [2.5, 5.0]
  expect share(fleet, 100.0, -10.5).map(each => each.mvar) == [-3.0, -7.5]
}

test "a ceiling turns down only the inverters above it, and frees their rating for Mvar" {
  fleet = [unit(5.0, 6.5), unit(5.0, 3.0)]
  expect share(fleet, 100.0, 9.0, ceiling: 0.8) == [
    Output { mw: 4.0, mvar: 3.0, hold: :rating, given_up_mw: 1.0 },
    Output { mw: 3.0, mvar: 4.0, hold: :rating, given_up_mw: 0.0 },
  ]
}

test "inverters are all held in the direction that's asked, even with no room in it" {
  fleet = [Inverter { ..unit(5.0, 4.0), max_absorb_mvar: 0.0 }]
  expect all_held(fleet, 100.0, :absorb, no_ceiling)
    == [Output { mw: 4.0, mvar: 0.0, hold: :reactive_limit }]
  expect all_held(fleet, 100.0, :supply, ceiling: 0.6)
    == [Output { mw: 3.0, mvar: 4.0, hold: :rating, given_up_mw: 1.0 }]
}

type Tenths = Int where 1 <= it <= 100

test "the shares add up to the request, or to all that there is" (
  sizes: List<(Tenths, Tenths, Tenths)>,
  request: i8,
) {
  fleet = sizes.map(((mva, mw, most)) => Inverter {
    ..unit(F64(mva) / 10.0, F64(mw) / 10.0),
    max_absorb_mvar: F64(most) / 10.0,
  })

  wanted = F64(request) / 4.0
  available = total_headroom(fleet, 80.0, direction_of(wanted))
  outputs = share(fleet, 80.0, wanted)

  expect outputs.sum(each => each.mvar).is_near(wanted.clamp(-available, available), 1e-9)
  if wanted.abs() >= available { expect outputs.all(each => each.hold is not none) }
}

test "the ceiling for a total makes that total, or all that the sun gives" (
  sizes: List<(Tenths, Tenths)>,
  quarters: u8,
) {
  fleet = sizes.map(((mva, mw)) => unit(F64(mva) / 10.0, F64(mw) / 10.0))
  unlimited = share(fleet, 80.0, 0.0)
  total_mw = F64(quarters) / 4.0
  made_mw = share(fleet, 80.0, 0.0, ceiling_for(fleet, unlimited, total_mw)).sum(each => each.mw)

  expect made_mw.is_near(min(total_mw, unlimited.sum(each => each.mw)), 1e-9)
}

// Under priority, in full sun: each inverter's MW, Mvar and hold.
fn raised(fleet: [Inverter], direction: Direction, mvar: F64) -> List<(F64, F64, Hold?)> {
  share_with_priority(fleet, 100.0, direction, mvar)
    .map(each => (each.mw.round_to(9), each.mvar.round_to(9), each.hold))
}

test "priority uses spare room first, and then raises those that their rating holds" {
  fleet = [unit(5.0, 6.0), Inverter { ..unit(10.0, 10.0), max_supply_mvar: 2.8 }, unit(5.0, 3.0)]
  expect share_with_priority(fleet, 100.0, :supply, 3.9) == share(fleet, 100.0, 3.9)
  expect raised(fleet, :supply, 9.8)
    == [(4.0, 3.0, :rating), (9.6, 2.8, :reactive_limit), (3.0, 4.0, :rating)]
  expect raised(fleet, :absorb, 13.0)
    == [(4.0, -3.0, :rating), (8.0, -6.0, :rating), (3.0, -4.0, :rating)]
  expect raised(fleet, :supply, each(12.8, 13.0))
    == [(0.0, 5.0, :rating), (9.6, 2.8, :reactive_limit), (0.0, 5.0, :rating)]
}

test "a Mvar limit holds a raised inverter only if it's below the rating" {
  fleet = [0.0, 3.0, 5.0, 6.0].map(most => Inverter { ..unit(5.0, 4.0), max_absorb_mvar: most })
  expect raised(fleet, :absorb, 99.0) == [
    (4.0, 0.0, :reactive_limit),
    (4.0, -3.0, :reactive_limit),
    (0.0, -5.0, :rating),
    (0.0, -5.0, :rating),
  ]
}

test "priority doesn't wake an inverter" {
  sleeper = Inverter { ..unit(5.0, 4.0), reactive_at_night: false }
  expect share_with_priority([sleeper], 0.0, each(Direction.all), 1.0)
    == [Output { mw: 0.0, mvar: 0.0, hold: :asleep }]
}

test "under priority the shares add up, and no more MW go than a rating or the ceiling takes" (
  sizes: List<(Tenths, Tenths, Tenths)>,
  request: u8,
  percent: Tenths,
) {
  fleet = sizes.map(((mva, mw, most)) => Inverter {
    ..unit(F64(mva) / 10.0, F64(mw) / 10.0),
    max_absorb_mvar: F64(most) / 10.0,
  })

  (wanted, ceiling) = (F64(request) / 8.0, F64(percent) / 100.0)
  available = sizes.sum(((mva, _, most)) => F64(min(mva, most)) / 10.0)
  outputs = share_with_priority(fleet, 100.0, :absorb, wanted, ceiling)
  expect outputs.sum(each => each.mvar).is_near(-min(wanted, available), 1e-9)

  for i, inverter in fleet {
    beside_mvar = (inverter.mva.powi(2) - outputs[i].mvar.powi(2)).sqrt()
    expect outputs[i].mw.is_near(
      min(min(inverter.peak_mw, ceiling * inverter.mva), beside_mvar),
      1e-9,
    )
  }
}
