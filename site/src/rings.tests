// Where threads leave rings, and the order that she goes round them in, as the page shows it.
import test_tabs { css, wait }
import ./geometry { Point, point }
import ./page_helpers {
  cast, far_ring, open_game, pieces_in, position_of, silk_left, strands_shown, text_of,
}

with test_tabs

test "a thread that lands on wood behind a junction is tied to it, so nothing would be cut off" {
  set_time_limit(120s)
  tab = open_game()
  wait(1s * each(0, 3, 7))
  cast(tab, 124, 9)
  cast(tab, 180, 2)
  tab.press("p")
  wait(2s)
  cast(tab, -70, 6)
  expect silk_left(tab) == 93 and tab.count(css(".ring")) == 3

  tab.click("Rework")
  var strands = 0
  for _ in 0..4 {
    tab.click("Next span")
    strands += pieces_in(tab, ".picked")
    expect tab.count(css(".caution")) == 0
  }

  expect strands == strands_shown(tab)
}

test "Next ring goes to a junction before the older ring at the end of its thread" {
  tab = open_game()
  cast(tab, 2, 18)
  far = far_ring(tab)
  cast(tab, -22, 8)
  expect text_of(tab, ".message").starts_with("Stuck to the silk.")

  var stops = List<Point>()
  for _ in 0..3 {
    tab.press("n")
    wait(2s)
    stops.push(position_of(tab, ".spider"))
  }

  perch = point(320.0, 235.0)
  expect perch.x < stops[0].x < far.x and stops[1..] == [far, perch]
}
