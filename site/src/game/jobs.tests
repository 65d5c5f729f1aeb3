test "nothing is cast while she's reworking, and dusk turns that off" {
  var game = game_with_junction()
  game.pick(span.all_in(game.web)[0])
  expect game.picked is none

  pick_span(edit game, 0)
  expect game.picked is not none and not game.cast(across) and game.spool.left == 80
  expect game.wait_for_dusk() == [:dusk_fell] and not game.is_reworking and game.picked is none
  game.toggle_reworking()
  expect not game.is_reworking
}

test "a pick ends if a thread that was in the air divides its span, and otherwise stays" {
  (degrees, stays_picked) = each((190.0, false), (90.0, true))
  var game = Game(:hazel, 1)
  expect game.cast(Aim { degrees: 2.0, lengths: 18 })
  _ = run(edit game, 6)
  expect game.walk_to(game.web.anchors[1]) and game.cast(Aim { degrees, lengths: 12 })
  pick_span(edit game, 0)
  expect run(edit game, 4) is [:stuck(_, _)] and (game.picked is not none) == stays_picked
}

test "a loop that hangs by one span falls when that's taken up, and gives nothing" {
  var game = game_with_loop()
  pick_span(edit game, 0)
  warning = game.picked.map(span => span.warning(game.web.strands, game.web.anchors))
  expect warning == span.Warning { falling: game.web.strands[8..] }
  expect game.start_job(:take_up).is_empty()
  [:reworked(haul, _, fallen)] = run(edit game, 1) else panic("it's done at the perch")
  expect fallen.size == 10 and haul.lengths == 2
  expect game.web.strands.is_empty() and game.spool.left == 64
}

test "she walks to the nearer ring, and until the job is done she takes no other orders" {
  var game = game_with_triangle()
  pick_span(edit game, 2)
  expect game.start_job(:tighten).is_empty() and game.spider.goal == 17

  // She can still pick, and that doesn't change the job.
  pick_span(edit game, 0)
  expect game.start_job(:take_up).is_empty() and not game.walk_to(39)
  game.toggle_reworking()
  expect not game.cast(across)
  while game.spider.position != game.web.position(17) {
    expect game.web.strands.size == 53
    _ = game.tick()
  }

  _ = game.tick()
  expect span.all_in(game.web).map(span => span.strands.size) == [17, 22, 12] and game.is_ready()
}

test "a job is ignored with nothing picked, while a thread is out, and after the afternoon" {
  var game = game_with_triangle()
  expect game.start_job(:take_up).is_empty() and game.job is none
  expect game.cast(across)
  pick_span(edit game, 0)
  expect game.start_job(:take_up).is_empty() and game.job is none

  _ = run(edit game, 4)
  pick_span(edit game, 0)
  expect game.wait_for_dusk() == [:dusk_fell]
  expect game.start_job(:take_up).is_empty() and game.job is none
}

test "a span whose rings have drawn apart by the time she gets there isn't tightened" {
  var game = game_with_dropping_junction()
  pick_span(edit game, 1)
  expect game.start_job(:tighten).is_empty() and game.job is not none
  expect run(edit game, 2) == [:cannot_tighten(false)]
  expect game.web.strands.size == 26 and game.spool.removed == 0 and game.is_ready()
}

test "odd strands count toward the next length overnight" {
  var game = Game(:hazel, 1)
  for lengths_back in [6, 7] {
    expect game.cast(across)
    _ = run(edit game, 4)
    pick_span(edit game, 0)
    expect game.picked?.strands.size == 27 and game.start_job(:take_up).is_empty()
    left = game.spool.left
    _ = run(edit game, 1)
    expect game.spool.left == left + lengths_back

    _ = game.wait_for_dusk()
    _ = run(edit game, 20)
    game.sleep()
  }
}

test "however soon and however fast a drooping span is tightened, it doesn't snap" (
  first_pause: u8,
  pause: u8,
) {
  var game = Game(:hazel, 1)
  expect game.cast(Aim { degrees: 2.0, lengths: 24 })
  while not game.is_ready() { _ = game.tick() }
  pick_span(edit game, 0)
  for _ in 0..Int(first_pause) { _ = game.tick() }
  for _ in 0..5 {
    expect game.start_job(:tighten).is_empty()
    for _ in 0..=Int(pause) { _ = game.tick() }
  }

  expect run(edit game, 3).is_empty() and game.web.strands.size == 26 and game.spool.left == 88
}
