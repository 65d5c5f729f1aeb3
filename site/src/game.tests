// What the tests in game/ share. A helper that only one of those files uses is at the top of it.
import ./geometry { point }
import ./insect { Insect }
import ./web_helpers { lay, tie, tug }

const across = Aim { degrees: 2.0, lengths: 14 }

// Steps

fn run(edit game: Game, seconds: Int) -> List<Event> {
  var events = List<Event>()
  for _ in 0..seconds * 120 { events += game.tick() }
  events
}

// Turns reworking on, and picks the span that's `place` along in `span.all_in`.
fn pick_span(edit game: Game, place: Size) {
  if not game.is_reworking { game.toggle_reworking() }
  game.pick(span.all_in(game.web)[place])
}

// Returns on the tick that the job ends.
fn do_job(edit game: Game, place: Size, chore: Chore) {
  pick_span(edit game, place)
  expect game.start_job(chore).is_empty()
  while game.job is not none { _ = game.tick() }
}

// Flings a knot so hard that the strands on each side of it snap on the next tick.
fn tear_at(edit game: Game, knot: KnotId) -> List<Event> {
  expect game.web.sway([tug(knot, 8e5)], geometry.zero).snapped.is_empty()
  events = game.tick()
  expect events is [:torn(_, _), ..]
  events
}

// Games to start from

// There's a slack bridge, and a second thread from its far end has made a junction on it.
fn game_with_junction() -> Game {
  var game = Game(:hazel, 1)
  expect game.cast(Aim { degrees: 2.0, lengths: 18 })
  _ = run(edit game, 6)
  expect game.walk_to(game.web.anchors[1]) and game.cast(Aim { degrees: 190.0, lengths: 12 })
  while not game.is_ready() { _ = game.tick() }
  game
}

// She's at the far end of a bridge that's about to break.
fn game_with_doomed_bridge() -> Game {
  var game = Game(:hazel, 1)
  expect game.cast(across)
  _ = run(edit game, 4)
  expect game.walk_to(27)
  _ = run(edit game, 2)

  // Six beetles on one knot are more than any thread can bear.
  game.dusk = Dusk(List.filled(6, Insect {
    id: 0,
    species: :beetle,
    fate: :stuck(13),
    spot: geometry.zero,
    seconds: 0.2,
  }))

  game
}

// A game whose web is to be laid out by hand, from the perch at (320, 235). It has 62 lengths left.
fn game_with_room() -> Game {
  var game = Game(:hazel, 1)
  for _ in 0..2 { expect game.spool.pay_out(24) }
  game
}

// Two spans of 5 strands join the same two junctions, and hang from the perch by a span of 8.
fn game_with_loop() -> Game {
  // The last strand of this snaps at once, which leaves 13 hanging from the perch.
  var game = game_with_room()
  bends = List.filled_by(13, i => point(320.0, 255.0 + 20.0 * F64(i)))
  _ = game.web.spin(perch, bends, :new_anchor(point(720.0, 495.0)))

  // A thread that's taken up again leaves its junction behind.
  tie(edit game.web, perch, 8, 8)
  _ = game.web.take_up(span.all_in(game.web)[2])
  tie(edit game.web, 8, 13, 5)
  expect span.all_in(game.web).map(span => span.strands.size) == [8, 5, 5]
  game
}

// Two threads lead from the perch, to rings at 17 and 39 on the far tree, and a third joins those.
fn game_with_triangle() -> Game {
  var game = game_with_room()
  lay(edit game.web, perch, point(650.0, 235.0))
  lay(edit game.web, perch, point(720.0, 400.0))
  tie(edit game.web, 17, 39, 14)
  game
}

// The second span is slack now, but won't be by the time that she has walked to it.
fn game_with_dropping_junction() -> Game {
  // The last of these strands snaps at once, which leaves a slack junction at 23 to drop.
  var game = game_with_room()
  lay(edit game.web, perch, point(720.0, 235.0))
  bends = List.filled_by(3, i => point(720.0, 245.0 + 10.0 * F64(i)))
  _ = game.web.spin(20, bends, :new_anchor(point(720.0, 400.0)))
  tie(edit game.web, 20, 23, 3)
  game
}
