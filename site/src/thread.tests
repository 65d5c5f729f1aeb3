import random
import ./geometry { zero }
import ./web_helpers { bridge, floor_at, lay, one_thread, tie }

const post = Limb(2.0, [(300.0, -400.0), (300.0, 400.0)], tip_radius: 2.0)

fn land(aim: Aim, limbs: [Limb], silk: Web, wind: Point = zero) -> Hold? {
  var thread = Thread(zero, aim)
  while not thread.has_missed() {
    thread.drift(zero, wind)
    if thread.feel_for_hold(zero, limbs, silk) is some(hold) { return hold }
  }

  none
}

expect Aim.toward(zero, point(80.0, 0.0)).lengths == 2
expect Aim.toward(zero, point(81.0, 0.0)).lengths == 3
expect Aim.toward(zero, zero).lengths == 1
expect Aim.toward(zero, point(0.0, -5000.0)) == Aim { degrees: 90.0, lengths: 24 }

test "a thread sticks to a twig that it can reach, and misses one that it can't" {
  expect land(Aim { degrees: 0.0, lengths: 8 }, [post], Web(zero)) is some(:new_anchor(_))
  expect land(Aim { degrees: 0.0, lengths: 7 }, [post], Web(zero)) is none
}

// The claims about anchors go by this function.
test "a point is on wood if it's within 5 of the bark, which tapers" {
  bough = Limb(10.0, [(0.0, 0.0), (100.0, 0.0)], tip_radius: 2.0)
  for (x, y) in [(0.0, 14.9), (50.0, -10.9), (106.9, 0.0), (293.1, 0.0)] {
    expect is_on_wood([bough, post], point(x, y))
  }

  for (x, y) in [(0.0, 15.1), (50.0, -11.1), (107.1, 0.0), (-15.1, 0.0), (292.9, 0.0)] {
    expect not is_on_wood([bough, post], point(x, y))
  }

  expect not is_on_wood([], zero)
}

test "a thread doesn't stick to the twig that it's cast from" {
  footing = Limb(8.0, [(-100.0, 0.0), (10.0, 0.0)])
  expect land(Aim { degrees: 0.0, lengths: 3 }, [footing], Web(zero)) is none
}

test "however hard it's thrown, a thread sticks to the first strand in its way" {
  // This loop of silk runs up from the perch, along, and down across the throw at x = 100.
  var silk = Web(zero)
  along = List.filled_by(6, i => point(20.0 * F64(i), -40.0))
  down = List.filled_by(3, i => point(100.0, 20.0 * F64(i - 1)))
  _ = silk.spin(0, [point(0.0, -20.0)] + along + down, :new_anchor(point(100.0, 40.0)))

  lengths: Lengths = each(3..=24)
  expect land(Aim { degrees: 0.0, lengths }, [post], silk) == some(:old_knot(9))
}

test "the wind carries a thread, and in still air it sinks" {
  aim = Aim { degrees: 0.0, lengths: 10 }
  expect forecast(zero, aim, zero, [], Web(zero)).marks[9].y > 20.0
  expect forecast(zero, aim, point(0.0, -110.0), [], Web(zero)).marks[9].y < -20.0
  expect forecast(zero, aim, zero, [], Web(zero)).marks[9].length().is_near(400.0, 0.1)
}

test "a thread is never longer than the silk that was paid for it" (lengths: Lengths, turn: u8) {
  var thread = Thread(zero, Aim { degrees: F64(turn) * 1.5, lengths })
  while not thread.has_missed() {
    thread.drift(zero, point(-60.0, 20.0))
    line = thread.line(zero)
    for i in 1..line.size { expect distance(line[i - 1], line[i]) <= 20.001 }
  }
}

test "a cast doesn't snag on a thread that it sets out beside" {
  expect land(Aim { degrees: -4.0, lengths: 8 }, [post], bridge(20)) is some(:new_anchor(_))
}

test "a cast that sets out beside one thread still sticks to another that's across its way" {
  var silk = bridge(20)
  lay(edit silk, 5, point(100.0, 100.0))
  expect land(Aim { degrees: -4.0, lengths: 8 }, [post], silk) == some(:old_knot(5))
}

fn are_on_opposite_sides(a: Point, b: Point, line: (Point, Point)) -> Bool {
  sideways = (line.1 - line.0).perpendicular()
  sideways.dot(a - line.0) * sideways.dot(b - line.0) < 0.0
}

// Whether a step from `from` to `to` goes through a strand, at over 31° to it.
fn cuts_silk(silk: Web, from: Point, to: Point) -> Bool {
  silk.strands.any(strand => {
    (a, b) = (silk.position(strand.from), silk.position(strand.to))
    are_on_opposite_sides(from, to, (a, b))
      and are_on_opposite_sides(a, b, (from, to))
      and 31.0
        < (geometry.degrees_of(to - from) - geometry.degrees_of(b - a)).floor_mod(180.0)
        < 149.0
  })
}

test "however close the web, a tip that's clear of her never cuts through a strand" (seed: Int) {
  var rng = random.new(seed), silk = Web(zero)
  for count in 0..10 {
    start = if count < 4 { 0 } else { rng.below(silk.knots.size) }
    lay(edit silk, start, heading(360.0 * rng.float()) * 150.0)
  }

  for degrees in 0..360 by 10 {
    var thread = Thread(zero, Aim { degrees: F64(degrees), lengths: 2 + rng.below(23) })
    while not thread.has_missed() and thread.tip.length() < 160.0 {
      was = thread.tip
      thread.drift(zero, zero)
      if thread.feel_for_hold(zero, [], silk) is not none { break }
      expect was.length() < 30.0 or not cuts_silk(silk, was, thread.tip)
    }
  }
}

test "half of the spare silk sags, unless that would make a loop" {
  // It takes ten strands, or five lengths, to span 200.
  counts = [5, 6, 8, 24].map(lengths => {
    Thread(zero, Aim { degrees: 0.0, lengths }).bends(zero, point(200.0, 0.0)).size + 1
  })

  expect counts == [10, 11, 13, 15]
}

test "in a steady wind, the forecast ends just where the thread will stick" {
  aim = Aim { degrees: 10.0, lengths: 12 }
  expected = forecast(zero, aim, zero, [post], Web(zero))
  expect expected.will_stick and expected.marks.size == 8
  expect land(aim, [post], Web(zero)) == some(:new_anchor(expected.marks[7]))
}

test "the forecast sees a thread stick as it swings, once it's all paid out" {
  bough = Limb(2.0, [(0.0, 70.0), (200.0, 70.0)], tip_radius: 2.0)
  aim = Aim { degrees: 0.0, lengths: 3 }
  expect land(aim, [bough], Web(zero)) is some(:new_anchor(_))
  expect forecast(zero, aim, zero, [bough], Web(zero)).will_stick
}

test "in any steady wind, the forecast is green for just the casts that stick" (
  turn: u8,
  lengths: Lengths,
  gust: (i8, i8),
) {
  (aim, wind) = (Aim { degrees: F64(turn) * 1.41, lengths }, point(F64(gust.0), F64(gust.1)))
  silk = one_thread(point(-200.0, 90.0), point(200.0, 90.0))
  (expected, hold) = (forecast(zero, aim, wind, [post], silk), land(aim, [post], silk, wind: wind))
  expect expected.will_stick == (hold is not none)
  if hold is some(:new_anchor(spot)) { expect expected.marks.last() == spot }
}

test "a thread is tied to the end of a strand that's nearer to her, so that it reaches" {
  var thread = Thread { lengths: 6, tip: point(118.0, 2.0), velocity: zero, is_in_the_open: true }
  expect thread.feel_for_hold(point(0.0, 100.0), [], bridge(20)) == some(:old_knot(5))
  expect thread.feel_for_hold(point(300.0, 100.0), [], bridge(20)) == some(:old_knot(6))
}

// Whether a thread could be spun out to its hold in one piece. It's none if the thread misses.
fn stays_whole(aim: Aim, limbs: [Limb], silk: Web) -> Bool? {
  end = match try land(aim, limbs, silk) {
    :new_anchor(spot) => spot
    :old_knot(knot) => silk.position(knot)
  }

  var trial = Web(zero)
  trial.spin(0, Thread(zero, aim).bends(zero, end), :new_anchor(end)).snapped.is_empty()
}

test "a thread that only just brushes a strand isn't tied to a knot that it can't reach" {
  silk = one_thread(point(-50.0, 44.5), point(50.0, 44.5))
  expect stays_whole(Aim { degrees: -90.0, lengths: 1 }, [], silk) != false
}

test "wherever silk lies at the end of its reach, a thread that sticks to it stays whole" {
  lengths: Lengths = each(1, 2, 3, 24)
  for beyond in 0..=10 {
    for shift in 0..20 by 2 {
      middle = point(F64(shift), 40.0 * F64(lengths) + 0.49 * F64(beyond))
      silk = one_thread(middle - point(60.0, 0.0), middle + point(60.0, 0.0))
      outcome = stays_whole(Aim { degrees: -90.0, lengths }, [], silk)
      expect outcome == true or (outcome is none and beyond > 0)
    }
  }
}

test "a thread shares a ring on wood only if theirs would overlap, and it can stretch that far" {
  // The tip meets this bough at (0, 39).
  bough = Limb(2.0, [(-100.0, 46.0), (100.0, 46.0)], tip_radius: 2.0)
  for (lengths, x, is_shared) in [
    (2, 15.0, true), (2, 17.0, false), (1, 5.0, true), (1, 15.0, false),
  ] {
    silk = one_thread(point(x, 42.0), point(x, 142.0))
    hold = land(Aim { degrees: -90.0, lengths }, [bough], silk)
    expect if is_shared { hold == some(:old_knot(0)) } else { hold is some(:new_anchor(_)) }
  }
}

test "on wood, a thread takes the ring that's nearest its tip, be it an anchor or a junction" {
  // Knot 0 is an anchor at (0, 0), and knot 1 is a junction at (20, 0). Knot 2 is only a bend.
  var silk = bridge(20)
  tie(edit silk, 0, 1, 1)
  bough = Limb(20.0, [(-100.0, 0.0), (100.0, 0.0)], tip_radius: 20.0)
  for (x, lengths, ring) in [
    (9.0, 3, some(0)), (11.0, 3, some(1)), (35.0, 3, some(1)), (37.0, 3, none), (11.0, 2, none),
  ] {
    var thread = Thread { lengths, tip: point(x, -1.0), velocity: zero }
    hold = thread.feel_for_hold(point(x, -89.0), [bough], silk)
    expect hold
      == if ring is some(knot) { Hold.old_knot(knot) } else { Hold.new_anchor(thread.tip) }
  }
}

test "a tip floats through wood that's past an edge, and sticks if it drifts back in" {
  low_roof = geometry.Bounds { top_left: point(-500.0, -20.0), bottom_right: point(500.0, 500.0) }
  (aim, silk) = (Aim { degrees: 20.0, lengths: 8 }, Web(zero, bounds: low_roof))
  trunk = Limb(20.0, [(310.0, -400.0), (310.0, 400.0)], tip_radius: 20.0)
  expect land(aim, [trunk], Web(zero)) is some(:new_anchor(spot)) and spot.y < -50.0
  expect land(aim, [trunk], silk, wind: point(0.0, -40.0)) is none
  expect land(aim, [trunk], silk, wind: point(0.0, 20.0)) is some(:new_anchor(back))
    and -20.0 <= back.y < -19.0
}

test "a tip doesn't stick to the floor, but however hard it's thrown it sticks to silk there" {
  lengths: Lengths = each(3..=24)
  for depth in 90..100 {
    (aim, floor) = (Aim { degrees: -90.0, lengths }, F64(depth))
    var silk = Web(point(-100.0, floor), bounds: floor_at(floor))
    expect land(aim, [], silk) is none
    lay(edit silk, 0, point(100.0, floor))
    expect land(aim, [], silk) is some(:old_knot(_))
  }
}

test "a tip that meets wood just past an edge still shares a ring that's beside it" {
  // The tip meets this bough at (0, 39).
  bough = Limb(2.0, [(-100.0, 46.0), (100.0, 46.0)], tip_radius: 2.0)
  for (x, is_shared) in [(12.0, true), (17.0, false)] {
    var silk = Web(point(x, 36.0), bounds: floor_at(36.0))
    lay(edit silk, 0, point(x + 100.0, 36.0))
    hold = land(Aim { degrees: -90.0, lengths: 2 }, [bough], silk)
    expect hold == if is_shared { some(:old_knot(0)) } else { none }
  }
}
