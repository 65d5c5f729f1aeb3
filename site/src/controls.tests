import test_tabs { css, wait }
import ./geometry { point }
import ./page_helpers {
  aim_shown, cast, choose_clearing, far_ring, open_game, pieces_in, position_of, ring_at,
  set_sliders, silk_left, sit_out_dusk, text_of,
}

with test_tabs

test "the keys aim, cast and walk" {
  tab = open_game()
  for key in ["left", "left", "right", "up", "up", "down"] { tab.press(key) }
  expect text_of(tab, ".degrees") == "4°" and text_of(tab, ".lengths") == "15 lengths"

  tab.press("c")
  tab.press("c")
  wait(4s)
  expect silk_left(tab) == 95 and pieces_in(tab, ".silk.easy") == 27

  tab.press("n")
  wait(2s)
  expect position_of(tab, ".spider") == far_ring(tab)
  tab.press("p")
  wait(2s)
  expect position_of(tab, ".spider") == point(320.0, 235.0)
}

test "with three rings, next and previous go opposite ways round" {
  tab = open_game()
  cast(tab, 2, 14)
  cast(tab, 90, 6)
  tab.focus("Cast")
  tab.press("p")
  wait(2s)
  expect tab.count(css(".ring")) == 3 and position_of(tab, ".spider") == ring_at(tab, 2)
  tab.press("n")
  wait(2s)
  expect position_of(tab, ".spider") == point(320.0, 235.0)
}

test "the aim comes round past 180, and a cast is never less than one length" {
  tab = open_game()
  tab.type("Aim", "180")
  tab.type("Pay out", "1")
  tab.focus("Cast")
  tab.press("left")
  tab.press("down")
  expect text_of(tab, ".degrees") == "-178°" and text_of(tab, ".lengths") == "1 length"
}

test "an arrow key on one slider leaves the other alone" {
  tab = open_game()
  tab.press_in("Pay out", "left")
  expect text_of(tab, ".degrees") == "2°"
}

test "she can't pay out more than she has, and dusk falls if her last length leaves her nothing" {
  tab = open_game()
  for _ in 0..4 { cast(tab, 48, 24) }
  expect silk_left(tab) == 14 and text_of(tab, ".lengths") == "14 lengths"
  expect tab.value("Pay out") == "14"

  tab.click("Cast")
  wait(3s)
  expect silk_left(tab) == 0 and tab.is_disabled("Cast")
  expect text_of(tab, ".message") == "The light is going, and here they come."
}

test "the sliders keep what she asked for, through a short spool and into a new stay" {
  set_time_limit(120s)
  tab = open_game()
  for _ in 0..4 { cast(tab, 48, 24) }
  expect aim_shown(tab) == (48, 14)
  sit_out_dusk(tab)
  tab.click("Next day")
  expect silk_left(tab) == 24 and aim_shown(tab) == (48, 24) and tab.value("Pay out") == "24"

  set_sliders(tab, 90, 6)
  choose_clearing(tab, "Birch Ride")
  expect silk_left(tab) == 120 and aim_shown(tab) == (90, 6)
}

test "the forecast says whether a cast will stick, and how much of it is spare" {
  // The bough above the perch is between three and four lengths away.
  tab = open_game()
  tab.type("Aim", "90")
  tab.type("Pay out", "3")
  expect text_of(tab, ".forecast text") == "3" and tab.count(css(".forecast.sticks")) == 0
  tab.type("Pay out", "6")
  expect text_of(tab, ".forecast.sticks text") == "6 (2 spare)"
}

test "holding C casts one thread" {
  tab = open_game()
  tab.key_down("c")
  wait(3s)
  tab.key_repeat("c")
  expect silk_left(tab) == 96
}

test "whichever key is held, its repeats may move the aim but spend no silk or afternoon" {
  command = each(commands)
  key = command.keys.replace("shift+", "")
  tab = open_game()
  if key != command.keys { tab.key_down("shift") }
  tab.key_down(key)
  wait(3s)

  (left, aim) = (silk_left(tab), text_of(tab, ".sliders b"))
  tab.key_repeat(key)
  expect silk_left(tab) == left
  expect (text_of(tab, ".sliders b") != aim) == (command.id is :turn(_) | :pay_out(_))

  choose_clearing(tab, "Birch Ride")
  tab.key_repeat(key)
  expect silk_left(tab) == 120 and not tab.is_disabled("Cast")
}
