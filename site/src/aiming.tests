import test_tabs { css, wait }
import ./page_helpers {
  click_at, far_ring, open_game, pieces_in, point_to, position_of, silk_left, text_of,
}

with test_tabs

// In these tests, the perch is at (320, 235), and a length is 40.

test "the forecast shows what a click will cost, and a miss costs it all the same" {
  tab = open_game()
  point_to(tab, 500.0, 235.0)
  expect text_of(tab, ".forecast text") == "5" and pieces_in(tab, ".beads") == 5

  click_at(tab, 500.0, 235.0)
  expect silk_left(tab) == 105 and tab.count(css(".floating")) == 1

  // A second click, while the thread is in the air, is free.
  click_at(tab, 500.0, 235.0)
  wait(4s)
  expect text_of(tab, ".message") == "Missed. The wind took 5 lengths of silk."
  expect tab.count(css(".lost")) == 1
  expect silk_left(tab) == 105 and pieces_in(tab, ".silk.easy") == 0
}

test "a click on a ring walks there, and a drag from one walks and casts" {
  tab = open_game()
  click_at(tab, 860.0, 220.0)
  wait(3s)
  expect pieces_in(tab, ".silk.easy") == 27 and tab.count(css(".ring")) == 2

  far = far_ring(tab)
  click_at(tab, far.x + 5.0, far.y)
  wait(2s)
  expect position_of(tab, ".spider") == far and silk_left(tab) == 96

  point_to(tab, 320.0, 235.0)
  tab.pointer_down()
  point_to(tab, 320.0, 50.0)
  tab.pointer_up()
  wait(3s)
  expect position_of(tab, ".spider") == point(320.0, 235.0)
  expect silk_left(tab) == 91 and tab.count(css(".ring")) == 3
}

test "a drag to another ring doesn't light it, and casts at it" {
  tab = open_game()
  page_helpers.cast(tab, 2, 14)
  far = far_ring(tab)
  point_to(tab, 600.0, 450.0)
  tab.pointer_down()
  point_to(tab, far.x, far.y)
  expect tab.count(css(".lit")) == 0
  tab.pointer_up()
  wait(4s)
  expect position_of(tab, ".spider") == point(320.0, 235.0) and silk_left(tab) == 82
}

test "a right click spends nothing, and nor does a press that's let go after leaving the tab" {
  tab = open_game()
  tab.right_click(css(".board"))
  expect silk_left(tab) == 110

  // Any sooner would make a double click, which wouldn't cast anyway.
  wait(1s)
  point_to(tab, 600.0, 300.0)
  tab.pointer_down()
  tab.hide()
  tab.show()
  tab.pointer_up()
  expect silk_left(tab) == 110
}

test "a cast is called off by Escape, or by letting go on the spider or outside the picture" {
  tab = open_game()
  for way in ["escape", "spider", "outside"] {
    point_to(tab, 600.0, 300.0)
    tab.pointer_down()
    match way {
      "escape" => tab.press("escape")
      "spider" => point_to(tab, 322.0, 236.0)
      else => point_to(tab, 600.0, -15.0)
    }

    tab.pointer_up()
    expect silk_left(tab) == 110
  }
}

test "an interrupted touch costs nothing, and a second finger doesn't take over the aim" {
  tab = open_game()
  (near, far) = (point(420.0, 235.0), point(900.0, 400.0))
  tab.finger_down(css(".board"), far.x, far.y)
  tab.cancel_touch()
  tab.finger_down(css(".board"), near.x, near.y)
  tab.finger_down(css(".board"), far.x, far.y, finger: 2)
  tab.finger_up(finger: 2)
  expect silk_left(tab) == 110
  tab.finger_up()
  expect silk_left(tab) == 107
}
