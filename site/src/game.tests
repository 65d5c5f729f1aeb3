import ./geometry { point }
import ./insect { Insect }
import ./web_helpers { lay, tie, tug }

fn run(edit game: Game, seconds: Int) -> List<Event> {
  var events = List<Event>()
  for _ in 0..seconds * 120 { events += game.tick() }
  events
}

const across = Aim { degrees: 2.0, lengths: 14 }

test "a cast that misses still costs its silk, and leaves no strand" {
  var game = Game(:hazel, 1)
  expect game.cast(Aim { degrees: 10.0, lengths: 2 })
  expect run(edit game, 4) is [:missed(2, _)]
  expect game.spool.left == 108 and game.web.strands.is_empty() and game.is_ready()
}

test "a cast that sticks costs all of its silk, and adds a thread and a place to cast from" {
  var game = Game(:hazel, 1)
  expect game.cast(across)
  expect run(edit game, 4) is [:stuck(_, true)]
  expect game.spool.left == 96 and game.web.strands.size == 27
  expect game.web.reachable_rings() == [0, 27]

  expect not game.walk_to(14)
  expect game.walk_to(27)
  _ = run(edit game, 2)
  expect game.spider.position == game.web.position(27) and game.origin().x > 750.0
}

test "there's one thread in the air at a time, and the spider stays with it" {
  var game = Game(:hazel, 1)
  expect game.cast(across)
  expect not game.cast(across) and not game.walk_to(perch)
  expect game.spool.left == 96
}

test "a cast waits for the spider to get there" {
  var game = Game(:hazel, 1)
  expect game.cast(across)
  _ = run(edit game, 4)
  expect game.walk_to(27) and game.cast(Aim { degrees: 180.0, lengths: 5 })
  for _ in 0..30 { _ = game.tick() }
  expect game.thread?.tip == game.web.position(27)
}

// There's a slack bridge, and a second thread from its far end has made a junction on it.
fn game_with_junction() -> Game {
  var game = Game(:hazel, 1)
  expect game.cast(Aim { degrees: 2.0, lengths: 18 })
  _ = run(edit game, 6)
  expect game.walk_to(game.web.anchors[1]) and game.cast(Aim { degrees: 190.0, lengths: 12 })
  while not game.is_ready() { _ = game.tick() }
  game
}

test "a thread sets out from her ring, though the ring has moved while she walked there" {
  var game = game_with_junction()
  expect game.walk_to(game.web.reachable_rings()[1])
    and game.cast(Aim { degrees: 90.0, lengths: 1 })
  ring_at_first = game.origin()
  while game.thread?.age == 0.0 {
    expect game.thread?.tip == game.origin()
    _ = game.tick()
  }

  expect geometry.distance(game.origin(), ring_at_first) > 5.0

  // This thread leaves at 126 a second, so it goes about 1 in its first tick.
  tip = game.thread?.tip else panic("it's still in the air")
  expect geometry.distance(tip, game.spider.position) < 1.1
}

test "a thread that lands on the perch's ring is a second way home" {
  var game = Game(:hazel, 1)

  // These go down to the bough below, across to the far tree, and back.
  for ring, (degrees, lengths) in [(-80.0, 7), (28.0, 14), (172.0, 13)] {
    expect game.walk_to(game.web.anchors[ring]) and game.cast(Aim { degrees, lengths })
    _ = run(edit game, 4)
  }

  at_home = game.web.reachable_rings()
    .filter(ring => geometry.distance(game.web.position(ring), game.web.position(perch)) < 16.0)
  expect at_home == [perch] and game.web.strands.count(strand => strand.touches(perch)) == 2
}

test "whatever the wind, a thread that lands on wood behind a junction is tied to it" {
  var game = Game(:hazel, 1)
  _ = run(edit game, each(0..30))
  for (degrees, lengths) in [(124.0, 9), (180.0, 2)] {
    expect game.cast(Aim { degrees, lengths })
    _ = run(edit game, 4)
  }

  expect game.walk_to(game.web.anchors[1]) and game.cast(Aim { degrees: -70.0, lengths: 6 })
  _ = run(edit game, 4)
  expect game.web.reachable_rings().size == 3 and span.all_in(game.web).size == 4
}

test "with no silk left anywhere and no job to undo, dusk falls once the last thread is down" {
  var game = Game(:hazel, 1)
  for _ in 0..5 {
    _ = run(edit game, 3)
    expect game.cast(Aim { degrees: 48.0, lengths: 22 })
  }

  expect run(edit game, 1).is_empty() and game.phase == :afternoon
  expect run(edit game, 2) is [:missed(22, _), :dusk_fell]
}

test "with no web there's no supper, and the stay ends after three evenings" {
  var game = Game(:hazel, 1)
  expect game.cast(Aim { degrees: 48.0, lengths: 15 })
  _ = run(edit game, 3)
  for silk in [95, 105, 110] {
    expect game.spool.left == silk and not game.is_over()
    expect game.wait_for_dusk() == [:dusk_fell]
    expect game.wait_for_dusk().is_empty() and not game.cast(across)
    expect run(edit game, 20) == [:night_fell]
    game.sleep()
  }

  expect game.is_over() and game.supper() == 0
}

// She's at the far end of a bridge that's about to break.
fn game_with_doomed_bridge() -> Game {
  var game = Game(:hazel, 1)
  expect game.cast(across)
  _ = run(edit game, 4)
  expect game.walk_to(27)
  _ = run(edit game, 2)

  // Six beetles on one knot are more than any thread can bear.
  game.dusk = Dusk(List.filled(6, Insect {
    id: 0,
    species: :beetle,
    fate: :stuck(13),
    spot: geometry.zero,
    seconds: 0.2,
  }))

  game
}

test "if the silk breaks behind her, she loses the thread that she's casting and goes home" {
  var game = game_with_doomed_bridge()
  expect game.cast(Aim { degrees: 165.0, lengths: 5 })
  expect run(edit game, 4).all(happening => happening is :torn(_, _))
  expect game.spider.position == game.web.position(perch) and game.is_ready()
  expect game.spool.left == 91 and not game.walk_to(27)
}

test "dusk that has been asked for falls as soon as a tear loses her the thread" {
  var game = game_with_doomed_bridge(), events = List<Event>()
  expect game.cast(Aim { degrees: 165.0, lengths: 5 }) and game.wait_for_dusk().is_empty()
  while game.thread is not none { events = game.tick() }
  expect events is [:torn(_, _), .., :dusk_fell] and game.spool.left == 91
}

test "if the web tears after nightfall, that's counted, and a catch falls with its silk" {
  var game = Game(:hazel, 1)
  expect game.cast(across)
  _ = run(edit game, 4)

  tired = Insect { id: 0, species: :beetle, fate: :stuck(13), spot: geometry.zero, seconds: 9.0 }
  game.phase = :night
  game.dusk = Dusk(List.filled(20, tired))
  _ = run(edit game, 6)
  expect not game.web.has_silk_at(13) and game.dusk.insects.all(bug => bug.fate == :dropped)
  expect game.dusk.snapped + game.dusk.fallen == 27 - game.web.strands.size
}

test "a thread that snaps as it sticks is reported, and its silk stays spent" {
  var game = Game(:hazel, 1), events = List<Event>()
  expect game.cast(Aim { degrees: 160.0, lengths: 1 })

  // This spot on the perch's bough is 47 away, which is too far for two strands.
  game.make_fast(:new_anchor(geometry.point(277.0, 254.0)), edit events)
  expect events is [:stuck(_, true), :torn([_, _], [])]
  expect game.web.strands.is_empty() and game.spool.left == 109 and game.is_ready()
}

test "her weight pulls a junction down" {
  var visited = game_with_junction(), left_alone = game_with_junction()
  junction = visited.web.reachable_rings()[1]
  expect visited.walk_to(junction)
  _ = run(edit visited, 6)
  _ = run(edit left_alone, 6)
  expect visited.web.position(junction).y > left_alone.web.position(junction).y + 1.0
}

test "Birch Ride's headwind blows back a thread that's dropped, and an end that hangs loose" {
  var game = Game(:birch, 1)
  expect game.cast(Aim { degrees: -90.0, lengths: 3 })
  _ = run(edit game, 2)
  expect (game.thread?.tip else panic("it's still in the air")).x < game.origin().x - 10.0

  // The last strand snaps at once, which leaves one hanging from the perch.
  _ = run(edit game, 1)
  _ = game.web.spin(
    perch,
    [geometry.point(260.0, 170.0)],
    :new_anchor(geometry.point(230.0, 335.0)),
  )
  _ = run(edit game, 5)
  expect game.web.position(1).x < game.origin().x - 5.0
}

// The twin never asks while her thread is out, and asks on the very tick that it's down.
fn compare_requests(turn: u8, lengths: spool.Lengths, walks_first: Bool, pauses: [u8; 2]) {
  var game = Game(:hazel, 1)
  expect game.cast(across)
  _ = run(edit game, 2)
  expect game.walk_to(if walks_first { 27 } else { perch })
  expect game.cast(Aim { degrees: F64(turn) * 1.41, lengths })

  var twin = copy game
  asks_at = [Int(pauses[0]), Int(pauses[0]) + 2 * Int(pauses[1])]
  for now in 0..800 {
    var events = List<Event>(), expected = List<Event>()
    if asks_at.has(now) { events += game.wait_for_dusk() }
    if now == asks_at[0] and twin.thread is none { expected += twin.wait_for_dusk() }
    events += game.tick()
    expected += twin.tick()
    if now >= asks_at[0] and twin.is_ready() {
      // A dusk that falls during a tick has the rest of that tick.
      expected += twin.wait_for_dusk()
      twin.hunt(edit expected)
    }

    expect events == expected and game.phase == twin.phase and game.thread == twin.thread
    expect game.spool == twin.spool and game.web.strands == twin.web.strands
    expect game.dusk.insects == twin.dusk.insects
    if game.phase == :dusk and now >= asks_at[1] { break }
  }

  while game.phase == :dusk { _ = game.tick() }
  _ = game.wait_for_dusk()
  game.sleep()
  expect run(edit game, 1).all(happening => happening != :dusk_fell)
  expect game.evening == 2 and game.is_ready()
}

test "whenever dusk is asked for, it falls once, as soon as her thread is down, and costs nothing" (
  turn: u8,
  lengths: spool.Lengths,
  walks_first: Bool,
  pauses: [u8; 2],
) {
  set_time_limit(120s)
  compare_requests(turn, lengths, walks_first, pauses)
}

test "a second request, after the first catch of the evening, changes nothing" {
  compare_requests(118, 24, true, [152, 225])
}

// Turns reworking on, and picks the span that's `place` along in `span.all_in`.
fn pick_span(edit game: Game, place: Size) {
  if not game.is_reworking { game.toggle_reworking() }
  game.pick(span.all_in(game.web)[place])
}

test "nothing is cast while she's reworking, and dusk turns that off" {
  var game = game_with_junction()
  game.pick(span.all_in(game.web)[0])
  expect game.picked is none

  pick_span(edit game, 0)
  expect game.picked is not none and not game.cast(across) and game.spool.left == 80
  expect game.wait_for_dusk() == [:dusk_fell] and not game.is_reworking and game.picked is none
  game.toggle_reworking()
  expect not game.is_reworking
}

test "a pick ends if a thread that was in the air divides its span, and otherwise stays" {
  (degrees, stays_picked) = each((190.0, false), (90.0, true))
  var game = Game(:hazel, 1)
  expect game.cast(Aim { degrees: 2.0, lengths: 18 })
  _ = run(edit game, 6)
  expect game.walk_to(game.web.anchors[1]) and game.cast(Aim { degrees, lengths: 12 })
  pick_span(edit game, 0)
  expect run(edit game, 4) is [:stuck(_, _)] and (game.picked is not none) == stays_picked
}

test "a pick ends when a tear breaks its span" {
  var game = game_with_doomed_bridge()
  pick_span(edit game, 0)
  expect run(edit game, 4) is [:torn(_, _), ..] and game.picked is none and game.is_reworking
}

// A game whose web is to be laid out by hand, from the perch at (320, 235). It has 62 lengths left.
fn game_with_room() -> Game {
  var game = Game(:hazel, 1)
  for _ in 0..2 { expect game.spool.pay_out(24) }
  game
}

// Two spans of 5 strands join the same two junctions, and hang from the perch by a span of 8.
fn game_with_loop() -> Game {
  // The last strand of this snaps at once, which leaves 13 hanging from the perch.
  var game = game_with_room()
  bends = List.filled_by(13, i => point(320.0, 255.0 + 20.0 * F64(i)))
  _ = game.web.spin(perch, bends, :new_anchor(point(720.0, 495.0)))

  // A thread that's taken up again leaves its junction behind.
  tie(edit game.web, perch, 8, 8)
  _ = game.web.take_up(span.all_in(game.web)[2])
  tie(edit game.web, 8, 13, 5)
  expect span.all_in(game.web).map(span => span.strands.size) == [8, 5, 5]
  game
}

test "a loop that hangs by one span falls when that's taken up, and gives nothing" {
  var game = game_with_loop()
  pick_span(edit game, 0)
  warning = game.picked.map(span => span.warning(game.web.strands, game.web.anchors))
  expect warning == span.Warning { falling: game.web.strands[8..] }
  expect game.start_job(:take_up).is_empty()
  [:reworked(haul, _, fallen)] = run(edit game, 1) else panic("it's done at the perch")
  expect fallen.size == 10 and haul.lengths == 2
  expect game.web.strands.is_empty() and game.spool.left == 64
}

// Two threads lead from the perch, to rings at 17 and 39 on the far tree, and a third joins those.
fn game_with_triangle() -> Game {
  var game = game_with_room()
  lay(edit game.web, perch, point(650.0, 235.0))
  lay(edit game.web, perch, point(720.0, 400.0))
  tie(edit game.web, 17, 39, 14)
  game
}

test "she walks to the nearer ring, and until the job is done she takes no other orders" {
  var game = game_with_triangle()
  pick_span(edit game, 2)
  expect game.start_job(:tighten).is_empty() and game.spider.goal == 17

  // She can still pick, and that doesn't change the job.
  pick_span(edit game, 0)
  expect game.start_job(:take_up).is_empty() and not game.walk_to(39)
  game.toggle_reworking()
  expect not game.cast(across)
  while game.spider.position != game.web.position(17) {
    expect game.web.strands.size == 53
    _ = game.tick()
  }

  _ = game.tick()
  expect span.all_in(game.web).map(span => span.strands.size) == [17, 22, 12] and game.is_ready()
}

test "a job is ignored with nothing picked, while a thread is out, and after the afternoon" {
  var game = game_with_triangle()
  expect game.start_job(:take_up).is_empty() and game.job is none
  expect game.cast(across)
  pick_span(edit game, 0)
  expect game.start_job(:take_up).is_empty() and game.job is none

  _ = run(edit game, 4)
  pick_span(edit game, 0)
  expect game.wait_for_dusk() == [:dusk_fell]
  expect game.start_job(:take_up).is_empty() and game.job is none
}

// Flings a knot so hard that the strands on each side of it snap on the next tick.
fn tear_at(edit game: Game, knot: KnotId) -> List<Event> {
  expect game.web.sway([tug(knot, 8e5)], geometry.zero).snapped.is_empty()
  events = game.tick()
  expect events is [:torn(_, _), ..]
  events
}

test "a tear that breaks its span drops a job, and any dusk that was waiting for it falls" {
  var game = game_with_triangle()
  pick_span(edit game, 2)
  expect game.start_job(:take_up).is_empty() and game.wait_for_dusk().is_empty()
  expect tear_at(edit game, 46) is [_, :job_dropped, .., :dusk_fell]
  _ = run(edit game, 2)
  expect game.spool.left == 62 and game.spool.removed == 0
}

test "a tear that sends her home drops a job, even one that she was to do at home" {
  var game = game_with_room()
  lay(edit game.web, perch, point(720.0, 235.0))
  lay(edit game.web, perch, point(320.0, 400.0))
  expect game.walk_to(20)
  _ = run(edit game, 1)

  pick_span(edit game, 1)
  expect game.start_job(:take_up).is_empty() and game.spider.goal == perch
  expect tear_at(edit game, 10).has(:job_dropped)
  _ = run(edit game, 2)
  expect game.spool.removed == 0 and game.picked?.strands.size == 9 and game.is_ready()
}

test "if a tear leaves her ring hanging by the span, she takes it up from its other ring" {
  var game = game_with_triangle()
  pick_span(edit game, 2)
  expect game.start_job(:take_up).is_empty() and game.spider.goal == 17
  expect not tear_at(edit game, 9).has(:job_dropped) and game.spider.goal == 39

  expect run(edit game, 2).last() is some(:reworked(_, _, []))
  expect game.spool.removed == 14 and game.spider.position == game.web.position(39)
  expect game.web.reachable_rings() == [perch, 39]
}

// The second span is slack now, but won't be by the time that she has walked to it.
fn game_with_dropping_junction() -> Game {
  // The last of these strands snaps at once, which leaves a slack junction at 23 to drop.
  var game = game_with_room()
  lay(edit game.web, perch, point(720.0, 235.0))
  bends = List.filled_by(3, i => point(720.0, 245.0 + 10.0 * F64(i)))
  _ = game.web.spin(20, bends, :new_anchor(point(720.0, 400.0)))
  tie(edit game.web, 20, 23, 3)
  game
}

test "a span whose rings have drawn apart by the time she gets there isn't tightened" {
  var game = game_with_dropping_junction()
  pick_span(edit game, 1)
  expect game.start_job(:tighten).is_empty() and game.job is not none
  expect run(edit game, 2) == [:cannot_tighten(false)]
  expect game.web.strands.size == 26 and game.spool.removed == 0 and game.is_ready()
}

test "odd strands count toward the next length overnight" {
  var game = Game(:hazel, 1)
  for lengths_back in [6, 7] {
    expect game.cast(across)
    _ = run(edit game, 4)
    pick_span(edit game, 0)
    expect game.picked?.strands.size == 27 and game.start_job(:take_up).is_empty()
    left = game.spool.left
    _ = run(edit game, 1)
    expect game.spool.left == left + lengths_back

    _ = game.wait_for_dusk()
    _ = run(edit game, 20)
    game.sleep()
  }
}

// Her spool is empty, and one thread leads right from the perch to `x`.
fn game_with_last_thread(x: F64) -> Game {
  var game = game_with_room()
  for lengths in [24, 24, 14] { expect game.spool.pay_out(lengths) }
  lay(edit game.web, perch, point(x, 235.0))
  expect game.tick().is_empty() and game.is_ready()
  game
}

test "with an empty spool, dusk falls when a tear cuts off the last silk, unless she can undo" {
  has_job = each(true, false)
  var game = game_with_last_thread(720.0)
  if has_job {
    lay(edit game.web, perch, point(320.0, 290.0))
    do_job(edit game, 1, :take_up)
  }

  expect (tear_at(edit game, 1).last() == :dusk_fell) != has_job and game.web.has_cut_off_silk()
  expect game.spool.left == 0 and game.has_job_to_undo() == has_job
}

test "when she takes up her last silk, dusk only falls if it's asked for" {
  is_asked = each(true, false)
  var game = game_with_last_thread(375.0)
  pick_span(edit game, 0)
  expect game.start_job(:take_up).is_empty()
  if is_asked { expect game.wait_for_dusk().is_empty() }

  // Three strands don't make a length.
  events = game.tick()
  expect if is_asked {
    events is [:reworked(_, _, _), :dusk_fell]
  } else {
    events is [:reworked(_, _, _)]
  }

  expect run(edit game, 2).is_empty() and game.has_job_to_undo() != is_asked
}

test "however soon and however fast a drooping span is tightened, it doesn't snap" (
  first_pause: u8,
  pause: u8,
) {
  var game = Game(:hazel, 1)
  expect game.cast(Aim { degrees: 2.0, lengths: 24 })
  while not game.is_ready() { _ = game.tick() }
  pick_span(edit game, 0)
  for _ in 0..Int(first_pause) { _ = game.tick() }
  for _ in 0..5 {
    expect game.start_job(:tighten).is_empty()
    for _ in 0..=Int(pause) { _ = game.tick() }
  }

  expect run(edit game, 3).is_empty() and game.web.strands.size == 26 and game.spool.left == 88
}

// Returns on the tick that the job ends.
fn do_job(edit game: Game, place: Size, chore: Chore) {
  pick_span(edit game, place)
  expect game.start_job(chore).is_empty()
  while game.job is not none { _ = game.tick() }
}

fn expect_undo_ignored(edit game: Game) {
  before = copy game
  expect game.undo().is_empty() and game.web == before.web and game.spool == before.spool
  expect game.spider == before.spider and game.picked == before.picked and game.job == before.job
}

test "undoing brings back a loop that fell, just as it hung, and the wind carries on" {
  var game = game_with_loop()
  _ = run(edit game, 1)

  // The job is done on the next tick, after the web has moved.
  var left_alone = copy game
  _ = left_alone.tick()
  do_job(edit game, 0, :take_up)
  _ = run(edit game, 1)
  expect game.web.strands.is_empty() and game.spool.left == 64

  wind = game.wind()
  expect game.undo() == [:undone(point(320.0, 235.0))] and game.wind() == wind
  expect game.web.strands.size == 18 and game.web == left_alone.web and game.spool.left == 62
  expect game.picked?.strands.size == 8 and not game.has_job_to_undo()
  expect run(edit game, 2).is_empty()
}

test "undoing puts her back on the job's ring at once, even from the middle of a walk" {
  var game = game_with_triangle()
  do_job(edit game, 2, :tighten)
  expect game.walk_to(perch)
  for _ in 0..20 { _ = game.tick() }
  game.toggle_reworking()
  expect_undo_ignored(edit game)
  pick_span(edit game, 0)

  expect game.undo() is [:undone(_)] and game.picked?.strands.size == 14
  expect game.spider.has_arrived() and game.spider.goal == 17
  expect game.spider.position == point(650.0, 235.0)
}

test "undoing is ignored during a job, and if a tear drops that, it undoes the last and the tear" {
  var game = game_with_triangle()
  strands = copy game.web.strands
  do_job(edit game, 1, :take_up)
  pick_span(edit game, 1)
  expect game.start_job(:take_up).is_empty()
  expect_undo_ignored(edit game)
  expect tear_at(edit game, 46).has(:job_dropped)

  expect game.undo() is [:undone(_)] and game.web.strands == strands
  expect game.spool.left == 62 and game.spool.removed == 0 and game.picked?.strands.size == 22
}

test "a job that she refuses when she gets there doesn't count as the last" {
  var game = game_with_dropping_junction()
  lay(edit game.web, perch, point(320.0, 400.0))
  do_job(edit game, 3, :take_up)
  do_job(edit game, 1, :tighten)
  expect game.spool.removed == 9 and game.spider.goal == 20
  expect game.undo() is [:undone(_)] and game.spool.removed == 0 and game.spider.goal == perch
}

// The span of 17 strands has given 4 lengths, and she has then cast with `left` on the spool.
fn game_with_cast_after_job(left: Size, aim: Aim) -> Game {
  var game = game_with_triangle()
  while game.spool.left + 4 > left { expect game.spool.pay_out(1) }
  do_job(edit game, 0, :take_up)
  game.toggle_reworking()
  expect game.spool.left == left and game.cast(aim)
  game.toggle_reworking()
  expect_undo_ignored(edit game)
  game
}

test "after a miss she can still undo, and the miss stays paid for" {
  var game = game_with_cast_after_job(10, Aim { degrees: 48.0, lengths: 6 })
  expect run(edit game, 4) is [:missed(6, _)]
  expect game.undo() is [:undone(_)] and game.spool.left == 0 and game.web.strands.size == 53
  expect run(edit game, 1).is_empty() and game.phase == :afternoon
}

test "she can't undo once she has spent any of the job's lengths" {
  var game = game_with_cast_after_job(10, Aim { degrees: 48.0, lengths: 7 })
  expect run(edit game, 4) is [:missed(7, _)] and not game.has_job_to_undo()
  expect_undo_ignored(edit game)
}

test "she can't undo once a thread has stuck" {
  var game = game_with_cast_after_job(60, Aim { degrees: 90.0, lengths: 6 })
  expect run(edit game, 4) is [:stuck(_, _)] and not game.has_job_to_undo()
  expect_undo_ignored(edit game)
}

test "a job can't be undone if dusk was asked for while she walked to it" {
  var game = game_with_triangle()
  pick_span(edit game, 2)
  expect game.start_job(:take_up).is_empty() and game.wait_for_dusk().is_empty()
  while game.job is not none { _ = game.tick() }
  expect game.phase == :dusk and game.spool.removed == 14 and not game.has_job_to_undo()
}
