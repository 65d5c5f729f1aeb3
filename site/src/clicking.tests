// A click does what the picture shows at that moment, however long the mouse has been at rest.
import random
import test_tabs { BrowserTab, becomes_true, css, wait }
import ./geometry { degrees_of, distance, point }
import ./page_helpers {
  aim_shown, cast, choose_clearing, click, click_at, far_ring, numbers_in, open_game, point_to,
  points_in, position_of, ring_at, set_sliders, silk_left,
}

with test_tabs

fn lit_ring(tab: BrowserTab) -> Int? {
  for place in 0..tab.count(css(".ring")) {
    if tab.count(css(".ready :nth-child({place + 1} of .ring).lit")) == 1 { return place }
  }

  none
}

type Outcome = walked | cast | nothing

// Reads the picture, clicks, and expects just what it showed. She mustn't be walking.
fn click_as_shown(tab: BrowserTab) -> Outcome {
  (left, lit) = (silk_left(tab), lit_ring(tab))
  if tab.count(css(".forecast")) == 0 {
    click(tab)
    expect silk_left(tab) == left
    place = lit else return :nothing
    wait(2s)
    expect distance(position_of(tab, ".spider"), ring_at(tab, place)) < 0.2
    return :walked
  }

  (lengths, course) = (numbers_in(tab, ".forecast text")[0], points_in(tab, ".course"))
  degrees = F64(aim_shown(tab).0)
  click(tab)
  expect lit is none and silk_left(tab) == left - lengths

  // In one frame, the wind can turn even the shortest thread by no more than 4°.
  wait(100ms)
  if tab.count(css(".floating")) == 1 {
    flown = degrees_of(position_of(tab, ".floating + .glue") - course[0])
    expect ((flown - degrees + 180.0).floor_mod(360.0) - 180.0).abs() < 4.0
  }

  :cast
}

test "after a key has walked her to another ring, a click makes the cast that shows from there" {
  tab = open_game()
  cast(tab, 2, 14)
  point_to(tab, 330.0, 90.0)
  tab.press("n")
  wait(2s)
  expect click_as_shown(tab) == :cast
}

test "after keys have changed the lengths, a click spends those" {
  tab = open_game()
  point_to(tab, 860.0, 235.0)
  expect numbers_in(tab, ".forecast text")[0] == 14
  for _ in 0..2 { tab.press("down") }
  expect numbers_in(tab, ".forecast text")[0] == 12
  expect click_as_shown(tab) == :cast and silk_left(tab) == 98
}

// The second ring is a junction, which sways a long way.
fn open_swaying_web(pause: Duration) -> BrowserTab {
  tab = open_game()
  choose_clearing(tab, "Pine Ridge")
  wait(pause)
  cast(tab, 20, 24)
  cast(tab, -10, 10)
  expect silk_left(tab) == 76 and tab.count(css(".ring")) == 3
  tab
}

test "a click walks to a lit ring that has swayed away, and casts from it as shown" {
  set_time_limit(120s)
  tab = open_swaying_web(1s * each(0, 3, 6, 9))
  junction = ring_at(tab, 1)
  point_to(tab, junction.x, junction.y)
  wait(1.5s)
  expect click_as_shown(tab) == :walked and silk_left(tab) == 76

  point_to(tab, 870.0, 410.0)
  wait(2s)
  expect click_as_shown(tab) == :cast
}

test "a ring that has been clicked stays lit, and a second click there doesn't cast" {
  tab = open_game()
  cast(tab, 2, 14)
  far = far_ring(tab)
  click_at(tab, far.x, far.y)
  wait(3s)
  expect tab.count(css(".forecast")) == 0
  expect click_as_shown(tab) == :walked and silk_left(tab) == 96
}

test "a mouse that slips as it's clicked casts what showed, and one that's dragged aims afresh" {
  (slips, expected) =
    each(([0.0, 0.0], 98), ([2.0, -3.0], 98), ([2.0, 12.0], 96), ([12.0, 1.0], 96))
  tab = open_game()
  point_to(tab, 860.0, 235.0)
  for _ in 0..2 { tab.press("down") }
  point_to(tab, 860.0, 235.0)
  tab.pointer_down()
  for slip in slips { point_to(tab, 860.0 + slip, 235.0) }
  tab.pointer_up()
  expect silk_left(tab) == expected
}

test "a finger aims where it lands, whatever was lit, and leaves no ring lit" {
  tab = open_game()
  for (x, expected, is_lit) in [(320.0, 110, true), (500.0, 105, false)] {
    point_to(tab, 321.0, 235.0)
    tab.finger_down(css(".board"), x, 235.0)
    expect (lit_ring(tab) is not none) == is_lit
    tab.finger_up()
    expect silk_left(tab) == expected and tab.count(css(".lit")) == 0
  }
}

test "C casts the sliders' aim while a ring is lit, and puts the ring out" {
  tab = open_game()
  cast(tab, 2, 14)
  set_sliders(tab, 90, 6)
  far = far_ring(tab)
  point_to(tab, far.x, far.y)
  expect lit_ring(tab) == 1 and tab.count(css(".forecast")) == 0

  tab.press("c")
  wait(4s)
  expect lit_ring(tab) is none and position_of(tab, ".spider") == point(320.0, 235.0)
  expect silk_left(tab) == 90 and tab.count(css(".ring")) == 3
}

test "Escape or a key that aims puts a lit ring out, and brings back the dotted line" {
  (key, aim) = each(("escape", (-43, 10)), ("up", (-43, 11)), ("left", (-41, 10)))
  tab = open_game()
  cast(tab, 2, 14)
  point_to(tab, 600.0, 500.0)
  expect aim_shown(tab) == (-43, 10)
  far = far_ring(tab)
  point_to(tab, far.x, far.y)
  expect lit_ring(tab) == 1 and tab.count(css(".forecast")) == 0

  tab.press(key)
  expect lit_ring(tab) is none and tab.count(css(".forecast")) == 1
  expect aim_shown(tab) == aim and silk_left(tab) == 96
}

// Whatever a player might do between two clicks.
fn fidget(tab: BrowserTab, edit rng: random.Rng) {
  match rng.below(10) {
    0 => point_to(tab, 20.0 + 1060.0 * rng.float(), 20.0 + 620.0 * rng.float())
    1..=4 => {
      ring = ring_at(tab, rng.below(tab.count(css(".ring"))))
      point_to(tab, ring.x, ring.y)
    }
    5 | 6 => tab.press(["left", "right", "up", "down"][rng.below(4)])
    7 => {
      tab.press(["n", "p", "escape"][rng.below(3)])
      wait(2s)
    }
    8 => for _ in 0..2 { tab.press("r") }
    else => wait(100ms * rng.below(20))
  }
}

test "whatever the pointer, the keys and the wind have done, a click does what's shown" {
  set_time_limit(300s)
  var rng = random.new(1), outcomes = List<Outcome>()
  for _ in 0..5 {
    tab = open_swaying_web(100ms * rng.below(100))
    tab.focus("Cast")
    point_to(tab, 600.0, 300.0)
    for _ in 0..8 {
      if silk_left(tab) == 0 { break }
      for _ in 0..rng.below(4) { fidget(tab, edit rng) }

      // Any sooner would make a double click.
      wait(600ms)
      outcomes.push(click_as_shown(tab))
      expect becomes_true(3s, () => tab.count(css(".floating")) == 0)
    }

    tab.close()
  }

  expect outcomes.count(it => it == :walked) >= 8 and outcomes.count(it => it == :cast) >= 8
}
