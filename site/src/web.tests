import ./geometry { point }
import ./web_helpers { bridge, floor_at, tug }

fn hang(edit web: Web, loads: [Load], seconds: Int) -> Damage {
  var total = Damage {}
  for _ in 0..seconds * 360 {
    damage = web.sway(loads, geometry.zero)
    total.snapped += damage.snapped
    total.fallen += damage.fallen
  }

  total
}

test "a slack thread hangs as a chain does, and its anchors stay put" {
  var web = bridge(22)
  expect hang(edit web, [], 8) == Damage {}

  // A catenary that's 440 long sags by 80 over a span of 400.
  expect web.position(11).y.is_near(80.0, 3.0)
  expect web.position(perch) == point(0.0, 0.0) and web.position(22) == point(400.0, 0.0)
}

test "a new junction is a place to cast from, and pulls the old thread out of shape" {
  var web = bridge(24)
  _ = hang(edit web, [], 6)
  expect web.reachable_rings() == [0, 24]

  before = web.position(6)
  bends = List.filled_by(17, i => point(400.0, 0.0).mix(before, F64(i + 1) / 18.0))
  _ = web.spin(24, bends, :old_knot(6))
  _ = hang(edit web, [], 6)
  expect web.reachable_rings() == [0, 6, 24]
  expect distance(web.position(6), before) > 3.0
}

// The pull builds up over four seconds, since a sudden jerk snaps far more than a steady one.
fn bears(strand_count: Size, force: F64) -> Bool {
  var web = bridge(strand_count)
  for step in 0..1440 {
    _ = web.sway([tug(strand_count / 2, force * F64(step) / 1440.0)], geometry.zero)
  }

  web.strands.size == strand_count
}

// At the limit, the halves of the taut thread slope at 27°, so it bears 2 × 72,000 × sin 27°, or
// 65,000. The slack one's slope at 53°, which gives 115,000. Their own weight takes a little.
test "a thread snaps at the limit, and a slack one bears more before it gets there" {
  expect bears(20, 60_000.0) and not bears(20, 67_000.0)
  expect bears(30, 108_000.0) and not bears(30, 118_000.0)
}

test "a piece that's torn out falls, and the far stub hangs out of reach" {
  var web = bridge(20)
  damage = web.sway([tug(9, 3e6), tug(10, 3e6), tug(11, 3e6)], geometry.zero)
  expect damage.snapped == [Strand { from: 8, to: 9 }, Strand { from: 11, to: 12 }]
  expect damage.fallen == [Strand { from: 9, to: 10 }, Strand { from: 10, to: 11 }]
  expect web.strands.size == 16
  expect web.is_reachable(8) and not web.is_reachable(12)
  expect web.reachable_rings() == [perch]
}

test "a thread that's spun too tight snaps at once, and what's between the snaps falls" {
  var web = bridge(20)
  damage = web.spin(5, [point(100.0, 30.0), point(120.0, 30.0), point(120.0, 20.0)], :old_knot(8))
  expect damage.snapped == [Strand { from: 5, to: 21 }, Strand { from: 23, to: 8 }]
  expect damage.fallen == [Strand { from: 21, to: 22 }, Strand { from: 22, to: 23 }]
  expect web.strands == bridge(20).strands
}

test "a thread that lands on a cut-off piece wins back its rings" {
  var web = bridge(20)
  _ = web.sway([tug(10, 3e6)], geometry.zero)
  expect web.has_cut_off_silk() and web.reachable_rings() == [perch]

  bends = List.filled_by(11, i => point(20.0 * F64(i + 1), 0.0))
  expect web.spin(perch, bends, :old_knot(12)) == Damage {}
  expect not web.has_cut_off_silk() and web.reachable_rings() == [perch, 12, 20]
}

test "a strand is found only within reach" {
  web = bridge(20)
  expect web.strand_near(point(45.0, 5.0), 6.0) == Strand { from: 2, to: 3 }
  expect web.strand_near(point(45.0, 7.0), 6.0) is none
  expect Web(geometry.zero).strand_near(geometry.zero, 6.0) is none
}

test "a strand snaps at the same stretch, whichever way it lies" (turn: u8) {
  for (span, strands_left) in [(0.0, 1), (22.39, 1), (22.41, 0), (5000.0, 0)] {
    var web = Web(point(300.0, 200.0))
    _ = web.spin(
      perch,
      [],
      :new_anchor(point(300.0, 200.0) + geometry.heading(F64(turn) * 1.41) * span),
    )
    expect web.strands.size == strands_left
  }
}

test "silk that sags to the floor rests there, even in a breeze, and can be lifted off again" {
  var web = bridge(24, bounds: floor_at(90.0))
  expect hang(edit web, [], 12) == Damage {}
  expect (every knot in 10..=14 { web.position(knot).y == 90.0 })
  expect web.knots.all(knot => knot.velocity.length() < 0.5) and web.anchors == [perch, 24]

  resting = web.position(12)
  for _ in 0..360 { _ = web.sway([], point(40.0, 0.0)) }
  expect distance(web.position(12), resting) < 1.0

  _ = hang(edit web, [tug(12, -2000.0)], 2)
  expect web.knots.all(knot => knot.position.y < 90.0)
}

test "each edge stops a loose end that's blown against it, and lets it go when the wind turns" {
  (x, y) = each((1.0, 0.0), (-1.0, 0.0), (0.0, 1.0), (0.0, -1.0), (1.0, 1.0), (-1.0, -1.0))
  box = Bounds { top_left: point(-30.0, -30.0), bottom_right: point(30.0, 30.0) }
  var web = Web(geometry.zero, bounds: box)

  // The last strand snaps at once, which leaves three hanging from the perch.
  _ = web.spin(perch, List.filled(3, geometry.zero), :new_anchor(point(30.0, 0.0)))
  for side in [1.0, -1.0] {
    // It has to blow harder along the floor than down on it, or the floor's grip would win.
    for _ in 0..3 * 360 { _ = web.sway([], point(600.0 * x, 300.0 * y) * side) }
    expect x == 0.0 or web.position(3).x == 30.0 * x * side
    expect y == 0.0 or web.position(3).y == 30.0 * y * side
  }
}

test "a thread that billows past an edge as it sticks is laid along it" {
  var web = Web(geometry.zero, bounds: floor_at(5.0))
  expect web.spin(perch, [point(15.0, 12.0)], :new_anchor(point(30.0, 0.0))) == Damage {}
  expect web.position(1) == point(15.0, 5.0)
}

test "a web that's clear of the edges hangs and tears just as if there were none" (
  knot: u8,
  force: i8,
  gust: (i8, i8),
) {
  var bounded = bridge(22, bounds: floor_at(500.0)), free = bridge(22)
  wind = point(F64(gust.0), F64(gust.1))
  for _ in 0..720 {
    loads = [tug(Int(knot) % 22, if free.strands.size == 22 { F64(force) * 1000.0 } else { 0.0 })]
    expect bounded.sway(loads, wind) == free.sway(loads, wind) and bounded.knots == free.knots
  }
}
