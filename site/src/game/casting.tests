test "a cast that misses still costs its silk, and leaves no strand" {
  var game = Game(:hazel, 1)
  expect game.cast(Aim { degrees: 10.0, lengths: 2 })
  expect run(edit game, 4) is [:missed(2, _)]
  expect game.spool.left == 108 and game.web.strands.is_empty() and game.is_ready()
}

test "a cast that sticks costs all of its silk, and adds a thread and a place to cast from" {
  var game = Game(:hazel, 1)
  expect game.cast(across)
  expect run(edit game, 4) is [:stuck(_, true)]
  expect game.spool.left == 96 and game.web.strands.size == 27
  expect game.web.reachable_rings() == [0, 27]

  expect not game.walk_to(14)
  expect game.walk_to(27)
  _ = run(edit game, 2)
  expect game.spider.position == game.web.position(27) and game.origin().x > 750.0
}

test "there's one thread in the air at a time, and the spider stays with it" {
  var game = Game(:hazel, 1)
  expect game.cast(across)
  expect not game.cast(across) and not game.walk_to(perch)
  expect game.spool.left == 96
}

test "a cast waits for the spider to get there" {
  var game = Game(:hazel, 1)
  expect game.cast(across)
  _ = run(edit game, 4)
  expect game.walk_to(27) and game.cast(Aim { degrees: 180.0, lengths: 5 })
  for _ in 0..30 { _ = game.tick() }
  expect game.thread?.tip == game.web.position(27)
}

test "a thread sets out from her ring, though the ring has moved while she walked there" {
  var game = game_with_junction()
  expect game.walk_to(game.web.reachable_rings()[1])
    and game.cast(Aim { degrees: 90.0, lengths: 1 })
  ring_at_first = game.origin()
  while game.thread?.age == 0.0 {
    expect game.thread?.tip == game.origin()
    _ = game.tick()
  }

  expect geometry.distance(game.origin(), ring_at_first) > 5.0

  // This thread leaves at 126 a second, so it goes about 1 in its first tick.
  tip = game.thread?.tip else panic("it's still in the air")
  expect geometry.distance(tip, game.spider.position) < 1.1
}

test "a thread that lands on the perch's ring is a second way home" {
  var game = Game(:hazel, 1)

  // These go down to the bough below, across to the far tree, and back.
  for ring, (degrees, lengths) in [(-80.0, 7), (28.0, 14), (172.0, 13)] {
    expect game.walk_to(game.web.anchors[ring]) and game.cast(Aim { degrees, lengths })
    _ = run(edit game, 4)
  }

  at_home = game.web.reachable_rings()
    .filter(ring => geometry.distance(game.web.position(ring), game.web.position(perch)) < 16.0)
  expect at_home == [perch] and game.web.strands.count(strand => strand.touches(perch)) == 2
}

test "whatever the wind, a thread that lands on wood behind a junction is tied to it" {
  var game = Game(:hazel, 1)
  _ = run(edit game, each(0..30))
  for (degrees, lengths) in [(124.0, 9), (180.0, 2)] {
    expect game.cast(Aim { degrees, lengths })
    _ = run(edit game, 4)
  }

  expect game.walk_to(game.web.anchors[1]) and game.cast(Aim { degrees: -70.0, lengths: 6 })
  _ = run(edit game, 4)
  expect game.web.reachable_rings().size == 3 and span.all_in(game.web).size == 4
}

test "a thread that snaps as it sticks is reported, and its silk stays spent" {
  var game = Game(:hazel, 1), events = List<Event>()
  expect game.cast(Aim { degrees: 160.0, lengths: 1 })

  // This spot on the perch's bough is 47 away, which is too far for two strands.
  game.make_fast(:new_anchor(geometry.point(277.0, 254.0)), edit events)
  expect events is [:stuck(_, true), :torn([_, _], [])]
  expect game.web.strands.is_empty() and game.spool.left == 109 and game.is_ready()
}

test "Birch Ride's headwind blows back a thread that's dropped, and an end that hangs loose" {
  var game = Game(:birch, 1)
  expect game.cast(Aim { degrees: -90.0, lengths: 3 })
  _ = run(edit game, 2)
  expect (game.thread?.tip else panic("it's still in the air")).x < game.origin().x - 10.0

  // The last strand snaps at once, which leaves one hanging from the perch.
  _ = run(edit game, 1)
  _ = game.web.spin(
    perch,
    [geometry.point(260.0, 170.0)],
    :new_anchor(geometry.point(230.0, 335.0)),
  )
  _ = run(edit game, 5)
  expect game.web.position(1).x < game.origin().x - 5.0
}
