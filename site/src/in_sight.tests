// The web at the edges of the picture, which is 1100 by 660, as the page shows it.
import test_tabs { BrowserTab, css, wait }
import ./geometry { Point }
import ./page_helpers {
  cast, choose_clearing, click_at, far_ring, open_game, pieces_in, point_to, points_in, position_of,
  ring_at, rings_of, silk_left, text_of,
}

with test_tabs

// A ring is 16 across, and its line adds a little.
fn shows_whole(ring: Point) -> Bool { 9.2 <= ring.x <= 1090.8 and 9.2 <= ring.y <= 650.8 }

// How far down the lowest silk is drawn.
fn lowest_silk(tab: BrowserTab) -> F64 {
  points_in(tab, ".silk.easy").map(spot => spot.y).max() else panic("there's no silk")
}

test "a cast at wood that's above or below the picture is forecast to miss, and misses" {
  degrees = each(24, -34)
  tab = open_game()
  tab.type("Aim", "{degrees}")
  tab.type("Pay out", "24")
  expect tab.count(css(".forecast")) == 1 and tab.count(css(".forecast.sticks")) == 0

  cast(tab, degrees, 24)
  expect text_of(tab, ".message") == "Missed. The wind took 24 lengths of silk."
  expect silk_left(tab) == 86 and tab.count(css(".ring")) == 1
}

test "a tip that drifts back into the picture sticks at its top, where the ring can be picked" {
  tab = open_game()
  cast(tab, 24, 18)
  ring = far_ring(tab)
  expect shows_whole(ring) and ring.y < 11.0

  click_at(tab, ring.x, 2.0)
  wait(2s)
  expect position_of(tab, ".spider") == ring and silk_left(tab) == 92
}

test "a slack thread lies on the floor, where another sticks to it and she walks to their ring" {
  set_time_limit(120s)
  tab = open_game()
  choose_clearing(tab, "Pine Ridge")
  cast(tab, -10, 20)
  wait(5s)
  expect far_ring(tab).x > 750.0
  expect lowest_silk(tab) == 650.0

  cast(tab, -40, 14)
  expect text_of(tab, ".message") == "Stuck to the silk. That junction is a place to cast from."
  expect silk_left(tab) == 76 and tab.count(css(".ring")) == 3

  wait(4s)
  expect rings_of(tab).map(shows_whole) == [true, true, true]

  junction = ring_at(tab, 1)
  click_at(tab, junction.x, junction.y)
  for _ in 0..20 {
    wait(100ms)
    expect shows_whole(position_of(tab, ".spider"))
  }

  expect position_of(tab, ".spider") == ring_at(tab, 1)
  expect position_of(tab, ".spider").y > 600.0 and silk_left(tab) == 76
}

test "undergrowth is drawn right across the picture, with its bank where the silk lies" {
  tab = open_game()
  expect tab.attribute(css(".undergrowth .bank"), "d") == "M0 650H1100V660H0Z"
  expect pieces_in(tab, ".undergrowth .leaves") > 100
}

// What's clipped from view is also hidden from the pointer, and a phone's corners are the roundest.
test "no corner of the picture is cut off where a ring could be" {
  tab = open_game()
  tab.resize(340, 700)
  for (x, y, degrees) in [
    (3.0, 3.0, 144), (1097.0, 3.0, 17), (3.0, 657.0, -127), (1097.0, 657.0, -29),
  ] {
    point_to(tab, x, y)
    expect text_of(tab, ".degrees") == "{degrees}°"
  }
}
