import ../geometry { point }
import ../web_helpers { lay }

// Her spool is empty, and one thread leads right from the perch to `x`.
fn game_with_last_thread(x: F64) -> Game {
  var game = game_with_room()
  for lengths in [24, 24, 14] { expect game.spool.pay_out(lengths) }
  lay(edit game.web, perch, point(x, 235.0))
  expect game.tick().is_empty() and game.is_ready()
  game
}

// The twin never asks while her thread is out, and asks on the very tick that it's down.
fn compare_requests(turn: u8, lengths: spool.Lengths, walks_first: Bool, pauses: [u8; 2]) {
  var game = Game(:hazel, 1)
  expect game.cast(across)
  _ = run(edit game, 2)
  expect game.walk_to(if walks_first { 27 } else { perch })
  expect game.cast(Aim { degrees: F64(turn) * 1.41, lengths })

  var twin = copy game
  asks_at = [Int(pauses[0]), Int(pauses[0]) + 2 * Int(pauses[1])]
  for now in 0..800 {
    var events = List<Event>(), expected = List<Event>()
    if asks_at.has(now) { events += game.wait_for_dusk() }
    if now == asks_at[0] and twin.thread is none { expected += twin.wait_for_dusk() }
    events += game.tick()
    expected += twin.tick()
    if now >= asks_at[0] and twin.is_ready() {
      // A dusk that falls during a tick has the rest of that tick.
      expected += twin.wait_for_dusk()
      twin.hunt(edit expected)
    }

    expect events == expected and game.phase == twin.phase and game.thread == twin.thread
    expect game.spool == twin.spool and game.web.strands == twin.web.strands
    expect game.dusk.insects == twin.dusk.insects
    if game.phase == :dusk and now >= asks_at[1] { break }
  }

  while game.phase == :dusk { _ = game.tick() }
  _ = game.wait_for_dusk()
  game.sleep()
  expect run(edit game, 1).all(happening => happening != :dusk_fell)
  expect game.evening == 2 and game.is_ready()
}

test "with no silk left anywhere and no job to undo, dusk falls once the last thread is down" {
  var game = Game(:hazel, 1)
  for _ in 0..5 {
    _ = run(edit game, 3)
    expect game.cast(Aim { degrees: 48.0, lengths: 22 })
  }

  expect run(edit game, 1).is_empty() and game.phase == :afternoon
  expect run(edit game, 2) is [:missed(22, _), :dusk_fell]
}

test "with an empty spool, dusk falls when a tear cuts off the last silk, unless she can undo" {
  has_job = each(true, false)
  var game = game_with_last_thread(720.0)
  if has_job {
    lay(edit game.web, perch, point(320.0, 290.0))
    do_job(edit game, 1, :take_up)
  }

  expect (tear_at(edit game, 1).last() == :dusk_fell) != has_job and game.web.has_cut_off_silk()
  expect game.spool.left == 0 and game.has_job_to_undo() == has_job
}

test "when she takes up her last silk, dusk only falls if it's asked for" {
  is_asked = each(true, false)
  var game = game_with_last_thread(375.0)
  pick_span(edit game, 0)
  expect game.start_job(:take_up).is_empty()
  if is_asked { expect game.wait_for_dusk().is_empty() }

  // Three strands don't make a length.
  events = game.tick()
  expect if is_asked {
    events is [:reworked(_, _, _), :dusk_fell]
  } else {
    events is [:reworked(_, _, _)]
  }

  expect run(edit game, 2).is_empty() and game.has_job_to_undo() != is_asked
}

test "whenever dusk is asked for, it falls once, as soon as her thread is down, and costs nothing" (
  turn: u8,
  lengths: spool.Lengths,
  walks_first: Bool,
  pauses: [u8; 2],
) {
  set_time_limit(120s)
  compare_requests(turn, lengths, walks_first, pauses)
}

test "a second request, after the first catch of the evening, changes nothing" {
  compare_requests(118, 24, true, [152, 225])
}

test "dusk that has been asked for falls as soon as a tear loses her the thread" {
  var game = game_with_doomed_bridge(), events = List<Event>()
  expect game.cast(Aim { degrees: 165.0, lengths: 5 }) and game.wait_for_dusk().is_empty()
  while game.thread is not none { events = game.tick() }
  expect events is [:torn(_, _), .., :dusk_fell] and game.spool.left == 91
}

test "with no web there's no supper, and the stay ends after three evenings" {
  var game = Game(:hazel, 1)
  expect game.cast(Aim { degrees: 48.0, lengths: 15 })
  _ = run(edit game, 3)
  for silk in [95, 105, 110] {
    expect game.spool.left == silk and not game.is_over()
    expect game.wait_for_dusk() == [:dusk_fell]
    expect game.wait_for_dusk().is_empty() and not game.cast(across)
    expect run(edit game, 20) == [:night_fell]
    game.sleep()
  }

  expect game.is_over() and game.supper() == 0
}
