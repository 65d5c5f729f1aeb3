import ./event { Scrap }

test "a fallen piece drops, and then it's gone" {
  var air = Air()
  air.show(:torn([], [Scrap { from: point(0.0, 0.0), to: point(20.0, 0.0) }]))
  air.blow(geometry.zero, 1.0)
  expect air.wisps[0].offset.y > 100.0
  air.blow(geometry.zero, 1.0)
  expect air.wisps.is_empty()
}

test "motes go with the wind, and come round again" {
  var air = Air { motes: [point(1090.0, 100.0)] }
  air.blow(point(50.0, 0.0), 1.0)
  expect air.motes == [point(20.0, 100.0)]
}
