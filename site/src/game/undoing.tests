import ../geometry { point }
import ../web_helpers { lay }

fn expect_undo_ignored(edit game: Game) {
  before = copy game
  expect game.undo().is_empty() and game.web == before.web and game.spool == before.spool
  expect game.spider == before.spider and game.picked == before.picked and game.job == before.job
}

// The span of 17 strands has given 4 lengths, and she has then cast with `left` on the spool.
fn game_with_cast_after_job(left: Size, aim: Aim) -> Game {
  var game = game_with_triangle()
  while game.spool.left + 4 > left { expect game.spool.pay_out(1) }
  do_job(edit game, 0, :take_up)
  game.toggle_reworking()
  expect game.spool.left == left and game.cast(aim)
  game.toggle_reworking()
  expect_undo_ignored(edit game)
  game
}

test "undoing brings back a loop that fell, just as it hung, and the wind carries on" {
  var game = game_with_loop()
  _ = run(edit game, 1)

  // The job is done on the next tick, after the web has moved.
  var left_alone = copy game
  _ = left_alone.tick()
  do_job(edit game, 0, :take_up)
  _ = run(edit game, 1)
  expect game.web.strands.is_empty() and game.spool.left == 64

  wind = game.wind()
  expect game.undo() == [:undone(point(320.0, 235.0))] and game.wind() == wind
  expect game.web.strands.size == 18 and game.web == left_alone.web and game.spool.left == 62
  expect game.picked?.strands.size == 8 and not game.has_job_to_undo()
  expect run(edit game, 2).is_empty()
}

test "undoing puts her back on the job's ring at once, even from the middle of a walk" {
  var game = game_with_triangle()
  do_job(edit game, 2, :tighten)
  expect game.walk_to(perch)
  for _ in 0..20 { _ = game.tick() }
  game.toggle_reworking()
  expect_undo_ignored(edit game)
  pick_span(edit game, 0)

  expect game.undo() is [:undone(_)] and game.picked?.strands.size == 14
  expect game.spider.has_arrived() and game.spider.goal == 17
  expect game.spider.position == point(650.0, 235.0)
}

test "undoing is ignored during a job, and if a tear drops that, it undoes the last and the tear" {
  var game = game_with_triangle()
  strands = copy game.web.strands
  do_job(edit game, 1, :take_up)
  pick_span(edit game, 1)
  expect game.start_job(:take_up).is_empty()
  expect_undo_ignored(edit game)
  expect tear_at(edit game, 46).has(:job_dropped)

  expect game.undo() is [:undone(_)] and game.web.strands == strands
  expect game.spool.left == 62 and game.spool.removed == 0 and game.picked?.strands.size == 22
}

test "a job that she refuses when she gets there doesn't count as the last" {
  var game = game_with_dropping_junction()
  lay(edit game.web, perch, point(320.0, 400.0))
  do_job(edit game, 3, :take_up)
  do_job(edit game, 1, :tighten)
  expect game.spool.removed == 9 and game.spider.goal == 20
  expect game.undo() is [:undone(_)] and game.spool.removed == 0 and game.spider.goal == perch
}

test "after a miss she can still undo, and the miss stays paid for" {
  var game = game_with_cast_after_job(10, Aim { degrees: 48.0, lengths: 6 })
  expect run(edit game, 4) is [:missed(6, _)]
  expect game.undo() is [:undone(_)] and game.spool.left == 0 and game.web.strands.size == 53
  expect run(edit game, 1).is_empty() and game.phase == :afternoon
}

test "she can't undo once she has spent any of the job's lengths" {
  var game = game_with_cast_after_job(10, Aim { degrees: 48.0, lengths: 7 })
  expect run(edit game, 4) is [:missed(7, _)] and not game.has_job_to_undo()
  expect_undo_ignored(edit game)
}

test "she can't undo once a thread has stuck" {
  var game = game_with_cast_after_job(60, Aim { degrees: 90.0, lengths: 6 })
  expect run(edit game, 4) is [:stuck(_, _)] and not game.has_job_to_undo()
  expect_undo_ignored(edit game)
}

test "a job can't be undone if dusk was asked for while she walked to it" {
  var game = game_with_triangle()
  pick_span(edit game, 2)
  expect game.start_job(:take_up).is_empty() and game.wait_for_dusk().is_empty()
  while game.job is not none { _ = game.tick() }
  expect game.phase == :dusk and game.spool.removed == 14 and not game.has_job_to_undo()
}
