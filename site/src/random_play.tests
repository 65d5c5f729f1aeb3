// Whole stays of random throws, jobs and undos, with a referee who works out the rules again from
// what can be seen. It calls none of the game's own searches, and has its own copy of each figure.
import random
import ./clearing { Clearing }
import ./event { Event }
import ./game { Game }
import ./geometry { Point, degrees_of, distance }
import ./job { Chore }
import ./span
import ./spool { Lengths }
import ./strands { KnotId, Strand }
import ./thread { Aim }
import ./web { Web }

// A throw is aimed `turn` away from the beetles, so small numbers make webs that get torn.
data Throw { ring: u8, turn: i8, lengths: Lengths }

type Move = throw(Throw) | rework(place: u8, chore: Chore) | undo(pause: u8)

// The referee's note of a job. `silk` is from the start of its tick, and lost `torn` strands first.
data Done { silk: Web, torn: Int, post: KnotId, its: List<Strand>, strands: Int, lengths: Int }

// How often each of the rarer things came up, so that a test can tell that it has tried them.
data Tally {
  // Threads that stuck after the web had torn.
  from_torn_web: Int = 0,
  onto_torn_web: Int = 0,
  won_back: Int = 0,
  // Jobs, by what came of them.
  tightened: Int = 0,
  loose_ends: Int = 0,
  cut_off: Int = 0,
  fell: Int = 0,
  undone: Int = 0,
}

// The referee's own notes. The tally goes on from one stay to the next, and the rest start afresh.
data Referee {
  strands_removed: Int = 0,
  last_job: Done? = none,
  has_web_torn: Bool = false,
  tally: Tally = Tally {},
}

// For each knot, whether silk leads to it from one of `starts`.
fn flood(silk: Web, starts: [KnotId]) -> List<Bool> { flood_by(silk.strands, silk, starts) }

fn flood_by(strands: [Strand], silk: Web, starts: [KnotId]) -> List<Bool> {
  var is_wet = List.filled_by(silk.knots.size, knot => starts.has(knot)), is_spreading = true
  while is_spreading {
    is_spreading = false
    for strand in strands {
      if is_wet[strand.from] == is_wet[strand.to] { continue }
      is_wet[strand.from] = true
      is_wet[strand.to] = true
      is_spreading = true
    }
  }

  is_wet
}

// Whether a ring here would show whole. A position that isn't a number doesn't.
fn is_in_sight(spot: Point) -> Bool { 9.5 <= spot.x <= 1090.5 and 9.5 <= spot.y <= 650.5 }

fn inspect(stay: Game) {
  silk = stay.web
  (is_held, is_hers) = (flood(silk, silk.anchors), flood(silk, [0]))
  expect is_hers[stay.spider.goal] and silk.reachable_rings().all(ring => is_hers[ring])
  for strand in silk.strands {
    expect is_held[strand.to]
    expect distance(silk.position(strand.from), silk.position(strand.to)) <= 22.4001
  }

  for anchor in silk.anchors {
    expect stay.clearing.limbs().any(wood => wood.is_within(5.0, silk.position(anchor)))
  }

  for knot in stay.dusk.insects.filter_map(bug => bug.knot()) {
    expect silk.strands.any(strand => strand.from == knot or strand.to == knot)
  }
}

fn supper_in(happening: Event) -> Int {
  match happening {
    :eaten(:moth, _) => 1
    :eaten(:luna, _) => 3
    :eaten(:beetle, _) => 5
    else => 0
  }
}

fn strands_lost_in(happening: Event) -> Int {
  match happening {
    :torn(snapped, fallen) => snapped.size + fallen.size
    :reworked(haul, _, fallen) => haul.strands + fallen.size
    else => 0
  }
}

// The page only hears of what's in the events, so they have to account for each change.
fn refereed_tick(edit stay: Game) -> List<Event> {
  (supper, strand_count) = (stay.supper(), stay.web.strands.size)
  events = stay.tick()
  expect is_in_sight(stay.spider.position)
    and stay.web.knots.all(knot => is_in_sight(knot.position))
  expect stay.supper() == supper + events.sum(supper_in)
  if not events.any(happening => happening is :stuck(_, _)) {
    expect stay.web.strands.size == strand_count - events.sum(strands_lost_in)
  }

  if not events.is_empty() { inspect(stay) }
  events
}

// The newest knot is where a thread from `origin` has just stuck to wood.
fn inspect_new_anchor(silk: Web, origin: KnotId, lengths: Lengths) {
  newest = silk.knots.size - 1
  for knot in silk.strands.flat_map(strand => [strand.from, strand.to]) {
    if knot == newest or not is_ring(silk, knot) { continue }
    expect distance(silk.position(knot), silk.position(newest)) >= 16.0
      or distance(silk.position(knot), silk.position(origin)) > 44.0 * F64(lengths)
  }
}

fn Referee.make_throw(edit self, edit stay: Game, throw: Throw) {
  (rings, left) = (stay.web.reachable_rings(), stay.spool.left)
  was_hers = flood(stay.web, [0])
  ring = rings[Int(throw.ring) % rings.size]
  has_silk = left > 0 or stay.web.strands.any(strand => was_hers[strand.to])
  expect stay.walk_to(ring) == (has_silk or @last_job is some(job) and job.lengths == 0)
  beetles = stay.clearing.swarms(stay.evening).last() else panic("each evening has beetles")
  degrees = degrees_of(beetles.center - stay.origin()) + F64(throw.turn) * 1.41
  is_cast = stay.cast(Aim { degrees, lengths: throw.lengths })
  expect is_cast == (throw.lengths <= left)

  var events = List<Event>()
  deadline = stay.seconds + 15.0
  while stay.thread is not none and stay.seconds < deadline { events += refereed_tick(edit stay) }
  expect stay.thread is none
  expect stay.spool.left == if is_cast { left - throw.lengths } else { left }

  if events.last() is some(:stuck(_, true)) { inspect_new_anchor(stay.web, ring, throw.lengths) }

  if not events.any(happening => happening is :stuck(_, _)) { return }
  @last_job = none
  if not @has_web_torn { return }
  if ring != 0 { @tally.from_torn_web += 1 }
  if events.any(happening => happening is :stuck(_, false)) { @tally.onto_torn_web += 1 }
  is_hers = flood(stay.web, [0])
  if any knot, was in was_hers { is_hers[knot] and not was } { @tally.won_back += 1 }
}

fn is_ring(silk: Web, knot: KnotId) -> Bool { silk.knots[knot].role != :bend }

// Each strand that's connected to her perch is in one span, with all that it meets at a bend.
fn inspect_spans(silk: Web) {
  (spans, is_hers) = (span.all_in(silk), flood(silk, [0]))
  expect spans.flat_map(it => it.strands) == silk.strands.filter(strand => is_hers[strand.to])

  var span_at = Map<KnotId, Size>()
  for place, it in spans {
    knots = it.knots()
    expect not knots[1..knots.size - 1].any(knot => is_ring(silk, knot))
    for knot in knots {
      expect is_ring(silk, knot) or span_at.get_or_insert(knot, place) == place
    }
  }
}

fn strands_from_perch(silk: Web, knot: KnotId) -> Int {
  var reached = Set.of([KnotId(0)]), steps = 0
  while not reached.has(knot) {
    for strand in silk.strands.filter(it => reached.has(it.from) or reached.has(it.to)) {
      for end in [strand.from, strand.to] { _ = reached.add(end) }
    }

    steps += 1
  }

  steps
}

// `before` is the web at the start of the tick on which she did the job, and nothing snapped then.
fn Referee.inspect_job(edit self, before: Web, stay: Game, chore: Chore, its: [Strand]) -> Int {
  silk = stay.web
  ends = [its[0].from, its[its.size - 1].to]
  fewest = ends.filter(end => is_ring(silk, end)).map(end => strands_from_perch(before, end)).min()
  expect ends.has(stay.spider.goal) and strands_from_perch(before, stay.spider.goal) == fewest
  expect stay.spider.position == silk.position(stay.spider.goal)

  var others = copy before.strands
  for strand in its {
    _ = others.remove(others.find(strand) else panic("the span was whole"))
  }

  if chore == :take_up {
    is_held = flood_by(others, silk, silk.anchors)
    expect silk.strands.size == others.count(strand => is_held[strand.to])
    expect others.all(strand => silk.strands.has(strand) == is_held[strand.to])
    (was_hers, is_hers) = (flood(before, [0]), flood(silk, [0]))
    if silk.strands.size < others.size { @tally.fell += 1 }
    if silk.strands.any(it => was_hers[it.to] and not is_hers[it.to]) { @tally.cut_off += 1 }
    if not ends.all(end => is_ring(silk, end)) { @tally.loose_ends += 1 }
    return its.size
  }

  needed = (distance(silk.position(ends[0]), silk.position(ends[1])) / 20.4).ceil()
  taken = min(2, its.size - needed.to_int_clamped(1, 100))
  expect taken >= 1 and ends.all(end => is_ring(silk, end))
  expect silk.strands.size == before.strands.size - taken and others.all(it => silk.strands.has(it))
  expect stay.picked?.strands.size == its.size - taken
  expect silk.reachable_rings() == before.reachable_rings()
  @tally.tightened += 1
  taken
}

fn Referee.rework(edit self, edit stay: Game, place: u8, chore: Chore) {
  inspect_spans(stay.web)
  stay.toggle_reworking()
  for _ in 0..=place % 16 { stay.pick(span.next(stay.web, stay.picked)) }
  its = copy (stay.picked?.strands else [])
  (left, removed_before) = (stay.spool.left, @strands_removed)
  _ = stay.start_job(chore)

  deadline = stay.seconds + 15.0
  while stay.job is not none and stay.seconds < deadline {
    before = copy stay.web
    events = refereed_tick(edit stay)
    some(:reworked(haul, _, _)) = events.first_where(it => it is :reworked(_, _, _)) else continue
    if events[0] is :reworked(_, _, _) {
      expect haul.strands == @inspect_job(before, stay, chore, its)
    }

    @strands_removed += haul.strands
    @last_job = Done {
      silk: before,
      torn: events.filter(it => it is :torn(_, _)).sum(strands_lost_in),
      post: stay.spider.goal,
      its,
      strands: haul.strands,
      lengths: stay.spool.left - left,
    }
  }

  expect stay.job is none
  expect stay.spool.left
    == min(left + @strands_removed / 4 - removed_before / 4, stay.clearing.silk)
  stay.toggle_reworking()
}

fn Referee.undo(edit self, edit stay: Game) {
  last = @last_job.take()
  (left, strands, seconds) = (stay.spool.left, copy stay.web.strands, stay.seconds)
  stay.toggle_reworking()
  events = stay.undo()
  if last is some(job) and job.lengths <= left {
    expect events is [:undone(_)] and stay.spool.left == left - job.lengths
    expect stay.web.strands.size == job.silk.strands.size - job.torn
    expect stay.web.strands.all(strand => job.silk.strands.has(strand))
    expect job.torn > 0 or stay.web.reachable_rings() == job.silk.reachable_rings()
    expect stay.spider.position == stay.web.position(job.post) and stay.picked?.strands == job.its
    @strands_removed -= job.strands
    @tally.undone += 1
  } else {
    expect events.is_empty() and stay.spool.left == left and stay.web.strands == strands
  }

  expect stay.spool.odd_strands() == @strands_removed % 4 and stay.seconds == seconds
  inspect(stay)
  stay.toggle_reworking()
}

fn Referee.play_stay(edit self, place: Clearing, seed: Int, afternoons: [List<Move>]) {
  self = Referee { tally: @tally }
  var stay = Game(place, seed)
  for moves in afternoons {
    expect stay.spider.goal == 0
    @last_job = none
    for move in moves {
      match move {
        :throw(throw) => @make_throw(edit stay, throw)
        :rework(at, chore) => @rework(edit stay, at, chore)
        :undo(pause) => {
          for _ in 0..Int(pause) { _ = refereed_tick(edit stay) }
          @undo(edit stay)
        }
      }
    }

    var events = stay.wait_for_dusk()
    deadline = stay.seconds + 35.0
    while stay.phase == :dusk and stay.seconds < deadline { events += refereed_tick(edit stay) }
    expect stay.phase == :night

    // The web goes on moving while the count is read.
    for _ in 0..240 { events += refereed_tick(edit stay) }
    inspect(stay)
    @has_web_torn = @has_web_torn or events.sum(strands_lost_in) > 0

    earned = if stay.evening == 3 { 0 } else { 10 + 2 * events.sum(supper_in) }
    morning_silk = min(stay.spool.left + earned, place.silk)
    for _ in 0..2 { stay.sleep() }
    expect stay.spool.left == morning_silk
  }

  expect stay.is_over()
}

// No claim rules out a web that shakes itself to infinity, or a dusk that never ends.
test "however the web is thrown together, it keeps the rules, and each evening ends" (
  place: Clearing,
  seed: Int,
  afternoons: [[Throw; 8]; 3],
) {
  set_time_limit(300s)
  var referee = Referee {}
  moves = afternoons.map(throws => throws[..].map(throw => Move.throw(throw)))
  referee.play_stay(place, seed, moves)
}

fn likely_throw(edit rng: random.Rng) -> Move {
  :throw(Throw {
    ring: u8(rng.below(256)),
    turn: i8(rng.below(31) - 15),
    lengths: 1 + rng.below(24),
  })
}

// Generated throws are often too short to stick, so this makes sure that torn webs are tried.
test "throws from and onto a torn web keep the rules, and some win back cut-off silk" {
  set_time_limit(300s)
  var rng = random.new(1), referee = Referee {}
  for seed in 0..30 {
    afternoons = List.filled_by(3, _ => List.filled_by(12, _ => likely_throw(edit rng)))
    referee.play_stay(Clearing.all[seed % 3], seed, afternoons)
  }

  seen = referee.tally
  expect seen.from_torn_web > 0 and seen.onto_torn_web > 0 and seen.won_back > 0
}

// Throws and jobs are mixed. Little is taken up on the first day, so that there's a web to tear.
fn Referee.play_reworked_stay(edit self, seed: Int, has_undos: Bool = false) {
  var rng = random.new(seed)
  afternoons = List.filled_by(3, day => List.filled_by(24, _ => {
    if has_undos and rng.below(4) == 0 { return Move.undo(u8(rng.below(3) * 60)) }
    if rng.below(2) == 0 { return likely_throw(edit rng) }
    is_taken_up = rng.below(if day == 0 { 12 } else { 3 }) == 0
    Move.rework(u8(rng.below(256)), if is_taken_up { :take_up } else { :tighten })
  }))

  @play_stay(Clearing.all[seed.floor_mod(3)], seed, afternoons)
}

test "however a web is reworked, each job does just what it should" (seed: Int) {
  set_time_limit(300s)
  var referee = Referee {}
  referee.play_reworked_stay(seed)
}

test "random jobs tighten spans, take up torn ends, cut silk off and make it fall" {
  set_time_limit(300s)
  var referee = Referee {}
  for seed in 0..30 { referee.play_reworked_stay(seed) }
  seen = referee.tally
  expect seen.tightened > 0 and seen.loose_ends > 0 and seen.cut_off > 0 and seen.fell > 0
}

test "whatever has come between, an undo takes back just her last job, or does nothing" {
  set_time_limit(300s)
  var referee = Referee {}
  for seed in 0..60 { referee.play_reworked_stay(seed, has_undos: true) }
  expect referee.tally.undone > 100
}
