// Picking a span, as the page shows it. The perch is at (320, 235).
import test_tabs { css, wait }
import ./page_helpers {
  cast, choose_clearing, click_at, is_reworking, launch, open_game, pieces_in, point_to, points_in,
  position_of, silk_left, text_of,
}

with test_tabs

test "while reworking is on nothing is cast and no forecast shows, and picking costs nothing" {
  tab = open_game()
  tab.click("Rework")
  expect text_of(tab, ".summary") == "There's no silk that she can get to."
  tab.click("Next span")
  tab.click("Rework")
  expect tab.count(css(".forecast")) == 1
  cast(tab, 2, 14)
  cast(tab, 90, 6)

  tab.press("r")
  expect is_reworking(tab) and tab.count(css(".forecast")) == 0
  expect text_of(tab, ".summary") == "Click or tap a span to pick it."
  for (strands, lengths) in [(27, 6), (9, 2), (27, 6)] {
    for key in ["c", "s"] { tab.press(key) }
    expect pieces_in(tab, ".picked") == strands and text_of(tab, ".gain") == "{lengths} lengths"
    expect text_of(tab, ".summary") == "{strands} strands, {lengths} lengths"
  }

  tab.press("r")
  expect tab.count(css(".picked")) == 0 and tab.count(css(".forecast")) == 1
  expect silk_left(tab) == 90
}

test "a click picks the nearest span within reach, and neither walks nor casts" {
  tab = open_game()
  cast(tab, 2, 14)
  cast(tab, 90, 6)
  tab.click("Rework")
  for (x, y, label) in [
    (580.0, 300.0, "6 lengths"), (332.0, 160.0, "2 lengths"), (580.0, 450.0, ""),
    (840.0, 250.0, "6 lengths"),
  ] {
    click_at(tab, x, y)
    wait(1s)
    expect text_of(tab, ".gain") == label
  }

  expect silk_left(tab) == 90 and position_of(tab, ".spider").x == 320.0
}

test "a cast that's being dragged is called off by reworking, even if that's turned off again" {
  tab = open_game()
  point_to(tab, 600.0, 300.0)
  tab.pointer_down()
  for _ in 0..2 { tab.press("r") }
  tab.pointer_up()
  expect silk_left(tab) == 110
}

test "dusk and a new stay turn reworking off, and a held R turns it on just once" {
  tab = open_game()
  launch(tab, 2, 14)
  tab.key_down("r")
  tab.key_repeat("r")
  tab.key_up("r")
  tab.click("Wait for dusk")
  expect is_reworking(tab)
  wait(3s)
  tab.press("r")
  expect not is_reworking(tab)

  for _ in 0..2 {
    choose_clearing(tab, "Birch Ride")
    expect not is_reworking(tab)
    tab.click("Rework")
    expect is_reworking(tab)
  }
}

test "on a screen of any size, a tap near the middle of a span picks it" {
  set_time_limit(120s)
  (across, down) = each((1280, 800), (390, 800), (1280, 640), (360, 640))
  tab = open_game()
  tab.resize(across, down)
  cast(tab, 2, 14)
  tab.tap("Rework")

  // The finger lands 12 pixels under the silk.
  scale = tab.bounding_box(css(".board")).width / 1100.0
  middle = points_in(tab, ".silk.easy")[27]
  tab.finger_down(css(".board"), middle.x, middle.y + 12.0 / scale)
  tab.finger_up()
  expect pieces_in(tab, ".picked") == 27 and silk_left(tab) == 96
}
