// Whole stays of random throws, with a referee who works out the rules again from what can be seen.
// It calls none of the game's own searches, and has its own copy of each figure.
import random
import ./clearing { Clearing }
import ./event { Event }
import ./game { Game }
import ./geometry { Point, degrees_of, distance }
import ./spool { Lengths }
import ./strands { KnotId }
import ./thread { Aim }
import ./web { Web }

// A throw is aimed `turn` away from the beetles, so small numbers make webs that get torn.
data Throw { ring: u8, turn: i8, lengths: Lengths }

// How many threads stuck after the web had torn, and how many of those won back cut-off silk.
data Mending { from_torn_web: Int = 0, onto_torn_web: Int = 0, won_back: Int = 0 }

// For each knot, whether silk leads to it from one of `starts`.
fn flood(silk: Web, starts: [KnotId]) -> List<Bool> {
  var is_wet = List.filled_by(silk.knots.size, knot => starts.has(knot)), is_spreading = true
  while is_spreading {
    is_spreading = false
    for strand in silk.strands {
      if is_wet[strand.from] == is_wet[strand.to] { continue }
      is_wet[strand.from] = true
      is_wet[strand.to] = true
      is_spreading = true
    }
  }

  is_wet
}

// Whether a ring here would show whole. A position that isn't a number doesn't.
fn is_in_sight(spot: Point) -> Bool { 9.5 <= spot.x <= 1090.5 and 9.5 <= spot.y <= 650.5 }

fn inspect(stay: Game) {
  silk = stay.web
  (is_held, is_hers) = (flood(silk, silk.anchors), flood(silk, [0]))
  expect is_hers[stay.spider.goal] and silk.casting_points().all(ring => is_hers[ring])
  for strand in silk.strands {
    expect is_held[strand.to]
    expect distance(silk.position(strand.from), silk.position(strand.to)) <= 22.4001
  }

  for anchor in silk.anchors {
    expect stay.clearing.limbs().any(wood => wood.is_within(5.0, silk.position(anchor)))
  }

  for knot in stay.dusk.insects.filter_map(bug => bug.knot()) {
    expect silk.strands.any(strand => strand.from == knot or strand.to == knot)
  }
}

fn supper_in(happening: Event) -> Int {
  match happening {
    :eaten(:moth, _) => 1
    :eaten(:luna, _) => 3
    :eaten(:beetle, _) => 5
    else => 0
  }
}

fn strands_lost_in(happening: Event) -> Int {
  if happening is :torn(snapped, fallen) { snapped.size + fallen.size } else { 0 }
}

// The page only hears of what's in the events, so they have to account for each change.
fn refereed_tick(edit stay: Game) -> List<Event> {
  (supper, strand_count) = (stay.supper(), stay.web.strands.size)
  events = stay.tick()
  expect is_in_sight(stay.spider.position)
    and stay.web.knots.all(knot => is_in_sight(knot.position))
  expect stay.supper() == supper + events.sum(supper_in)
  if not events.any(happening => happening is :stuck(_, _)) {
    expect stay.web.strands.size == strand_count - events.sum(strands_lost_in)
  }

  if not events.is_empty() { inspect(stay) }
  events
}

fn make_throw(edit stay: Game, throw: Throw, is_torn: Bool, edit mending: Mending) {
  (rings, left) = (stay.web.casting_points(), stay.spool.left)
  was_hers = flood(stay.web, [0])
  ring = rings[Int(throw.ring) % rings.size]
  expect stay.walk_to(ring) == (left > 0 or stay.web.strands.any(strand => was_hers[strand.to]))
  beetles = stay.clearing.swarms(stay.evening).last() else panic("each evening has beetles")
  degrees = degrees_of(beetles.center - stay.origin()) + F64(throw.turn) * 1.41
  is_cast = stay.cast(Aim { degrees, lengths: throw.lengths })
  expect is_cast == (throw.lengths <= left)

  var events = List<Event>()
  deadline = stay.seconds + 15.0
  while stay.thread is not none and stay.seconds < deadline { events += refereed_tick(edit stay) }
  expect stay.thread is none
  expect stay.spool.left == if is_cast { left - throw.lengths } else { left }

  if not is_torn or not events.any(happening => happening is :stuck(_, _)) { return }
  if ring != 0 { mending.from_torn_web += 1 }
  if events.any(happening => happening is :stuck(_, false)) { mending.onto_torn_web += 1 }
  is_hers = flood(stay.web, [0])
  if any knot, was in was_hers { is_hers[knot] and not was } { mending.won_back += 1 }
}

fn play_stay(place: Clearing, seed: Int, afternoons: [List<Throw>], edit mending: Mending) {
  var stay = Game(place, seed), is_torn = false
  for throws in afternoons {
    expect stay.spider.goal == 0
    for throw in throws { make_throw(edit stay, throw, is_torn, edit mending) }

    var events = stay.wait_for_dusk()
    deadline = stay.seconds + 35.0
    while stay.phase == :dusk and stay.seconds < deadline { events += refereed_tick(edit stay) }
    expect stay.phase == :night

    // The web goes on moving while the count is read.
    for _ in 0..240 { events += refereed_tick(edit stay) }
    inspect(stay)
    is_torn = is_torn or events.sum(strands_lost_in) > 0

    earned = if stay.evening == 3 { 0 } else { 10 + 2 * events.sum(supper_in) }
    morning_silk = min(stay.spool.left + earned, place.silk)
    for _ in 0..2 { stay.sleep() }
    expect stay.spool.left == morning_silk
  }

  expect stay.is_over()
}

// No claim rules out a web that shakes itself to infinity, or a dusk that never ends.
test "however the web is thrown together, it keeps the rules, and each evening ends" (
  place: Clearing,
  seed: Int,
  afternoons: [[Throw; 8]; 3],
) {
  set_time_limit(300s)
  var mending = Mending {}
  play_stay(place, seed, afternoons.map(throws => throws[..].map(throw => throw)), edit mending)
}

// Generated throws are often too short to stick, so this makes sure that torn webs are tried.
test "throws from and onto a torn web keep the rules, and some win back cut-off silk" {
  set_time_limit(300s)
  var rng = random.new(1), mending = Mending {}
  for seed in 0..30 {
    afternoons = List.filled_by(3, _ => List.filled_by(12, _ => {
      Throw { ring: u8(rng.below(256)), turn: i8(rng.below(31) - 15), lengths: 1 + rng.below(24) }
    }))

    play_stay(Clearing.all[seed % 3], seed, afternoons, edit mending)
  }

  expect mending.from_torn_web > 0 and mending.onto_torn_web > 0 and mending.won_back > 0
}
