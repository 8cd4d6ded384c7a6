import ./samples

expect disconnected_names(samples.meadow()) == ["spare"]

test "all that's behind an open cable is cut off" {
  var site = samples.meadow()
  site.cables[1].connected = false
  expect disconnected_names(site) == ["south-feeder", "south-tx", "south-1", "south-2", "spare"]
  expect live_part(site).buses.map(bus => bus.name) == ["grid", "collector", "north", "north-lv"]
}

test "a ring feeds a bus from its other side" {
  var site = samples.meadow()
  site.cables.push(farm.Cable { ..site.cables[1], name: "tie", from: "south", to: "north" })
  site.cables[1].connected = false
  expect disconnected_names(site) == ["south-feeder", "spare"]
}

test "with the main transformer out, only the grid's bus is left" {
  var site = samples.meadow()
  site.transformers[0].connected = false
  expect live_part(site).buses.size == 1
  expect live_part(site).equipment_names().is_empty()
}

test "a transformer that's switched off is left out, though both of its buses are live" {
  var site = samples.meadow()
  site.transformers.push(farm.Transformer {
    ..site.transformers[0],
    name: "standby",
    connected: false,
  })

  expect live_part(site) == live_part(samples.meadow())
  expect disconnected_names(site) == ["standby", "spare"]
}

test "a transformer feeds its high side from its low side" {
  var site = samples.meadow()
  site.grid.bus = "north-lv"
  expect disconnected_names(site) == ["spare"]
}
