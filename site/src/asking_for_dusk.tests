// "Wait for dusk" while a thread is out, as the page shows it.
import test_tabs { BrowserTab, css, wait }
import ./page_helpers {
  cast, choose_clearing, launch, open_game, position_of, silk_left, text_of, wait_for_count,
}

with test_tabs

const promise = "Dusk will fall when this thread is down."
const dusk_falls = "The light is going, and here they come."

fn is_afternoon(tab: BrowserTab) -> Bool { not tab.is_disabled("Cast") }

test "dusk that's asked for while a thread floats falls once it has stuck, and only that day" {
  set_time_limit(120s)
  tab = open_game()
  launch(tab, 2, 14)
  wait(500ms)
  tab.click("Wait for dusk")
  expect text_of(tab, ".message") == promise and is_afternoon(tab)

  wait(2s)
  expect tab.count(css(".ring")) == 2 and silk_left(tab) == 96
  expect text_of(tab, ".message") == dusk_falls and not is_afternoon(tab)

  wait_for_count(tab)
  tab.click("Next day")
  wait(30s)
  expect is_afternoon(tab) and text_of(tab, ".evening") == "2 of 3"
}

test "a second request changes nothing, and a cast while the thread is out isn't kept" {
  tab = open_game()
  launch(tab, 48, 24)
  wait(500ms)
  for key in ["shift+d", "shift+d", "c"] {
    tab.press(key)
    expect text_of(tab, ".message") == promise
  }

  wait(3s)
  expect silk_left(tab) == 86 and tab.count(css(".lost")) == 1
  expect text_of(tab, ".message") == dusk_falls and not is_afternoon(tab)
}

test "dusk waits for a thread that's waiting for her to reach its ring" {
  tab = open_game()
  cast(tab, 2, 14)
  tab.click("Next ring")
  wait(200ms)
  launch(tab, 2, 3)
  tab.click("Wait for dusk")
  expect position_of(tab, ".spider").x < 700.0

  while tab.count(css(".floating")) == 1 {
    expect text_of(tab, ".message") == promise and is_afternoon(tab)
    wait(100ms)
  }

  expect position_of(tab, ".spider").x > 750.0 and silk_left(tab) == 93
  expect text_of(tab, ".message") == dusk_falls and not is_afternoon(tab)
}

test "a request for dusk doesn't follow her to a new stay" {
  tab = open_game()
  launch(tab, 48, 24)
  tab.click("Wait for dusk")
  expect text_of(tab, ".message") == promise
  choose_clearing(tab, "Birch Ride")
  expect text_of(tab, ".message") != promise

  cast(tab, 90, 5)
  wait(6s)
  expect is_afternoon(tab) and text_of(tab, ".evening") == "1 of 3"
  expect silk_left(tab) == 115
}

test "her last thread promises dusk only if it's asked for, and then there's still just one" {
  set_time_limit(120s)
  tab = open_game()
  for _ in 0..4 { cast(tab, 48, 24) }
  launch(tab, 48, 14)
  wait(500ms)
  expect text_of(tab, ".message") == "Missed. The wind took 24 lengths of silk."
  tab.press_in("Pay out", "shift+d")
  expect text_of(tab, ".message") == promise

  wait_for_count(tab)
  tab.click("Next day")
  wait(2s)
  expect is_afternoon(tab) and silk_left(tab) == 10
}

test "Shift+D that's held down is one request, and doesn't end the next day too" {
  set_time_limit(120s)
  tab = open_game()
  for key in ["shift", "d"] { tab.key_down(key) }
  wait_for_count(tab)
  tab.click("Next day")
  tab.key_repeat("d")
  expect is_afternoon(tab) and text_of(tab, ".evening") == "2 of 3"
}
