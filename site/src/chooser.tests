import test_tabs { css, role, wait }
import ./geometry { point }
import ./page_helpers {
  cast, choose_clearing, numbers_in, open_game, pieces_in, position_of, silk_left, sit_out_dusk,
  text_of,
}

with test_tabs

test "closing the chooser keeps the web, and choosing a clearing in mid-dusk starts afresh" {
  tab = open_game()
  cast(tab, 2, 14)
  tab.click("Clearings")
  tab.press("c")
  tab.click("Stay here")
  expect silk_left(tab) == 96 and pieces_in(tab, ".silk.easy") == 27

  tab.click("Wait for dusk")
  wait(4s)
  choose_clearing(tab, "Birch Ride")
  expect silk_left(tab) == 120 and pieces_in(tab, ".silk.easy") == 0
  expect tab.count(css(".visitor")) == 0 and position_of(tab, ".spider") == point(260.0, 150.0)
  expect text_of(tab, ".wind") == "Fresh"
}

test "a finished stay is recorded if it's the best so far, and the record outlasts a reload" {
  set_time_limit(180s)
  earlier = each(1, 55)
  tab = open_game()
  tab.store(:local, "records", "\{\"best\":\{\"hazel\":{earlier},\"pine\":80}}")
  cast(tab, 2, 14)
  for evening in 1..=3 {
    sit_out_dusk(tab)
    if evening < 3 { tab.click("Next day") }
  }

  supper = numbers_in(tab, ".supper")[0]
  expect 1 < supper < 55 and numbers_in(tab, ".ending p")[0] == supper
  tab.click("Another clearing")
  expect tab.is_visible("Pine Ridge")

  tab.reload()
  tab.click("Clearings")
  expect text_of(tab, ".best") == "Best: {max(earlier, supper)}|No record yet|Best: 80"
  expect tab.is_visible(role(:img, "3 of 3 stars")) and tab.count(css("#about-pine .earned")) == 3
}

test "a stay is only recorded once it's over, and only for its own clearing" {
  set_time_limit(180s)
  tab = open_game()
  choose_clearing(tab, "Birch Ride")
  for evening in 1..=3 {
    sit_out_dusk(tab)
    tab.click("Clearings")
    birch = if evening < 3 { "No record yet" } else { "Best: 0" }
    expect text_of(tab, ".best") == "No record yet|{birch}|No record yet"
    tab.click("Stay here")
    if evening < 3 { tab.click("Next day") }
  }
}

test "the browser asks before a stay is lost, from its first cast until it's over" {
  set_time_limit(180s)
  (casts, evenings, questions) = each((0, 0, 0), (1, 0, 1), (1, 1, 1), (1, 3, 0))
  tab = open_game()
  for _ in 0..casts { cast(tab, 2, 14) }
  for evening in 0..evenings {
    if evening > 0 { tab.click("Next day") }
    sit_out_dusk(tab)
  }

  tab.reload()
  expect tab.browser_messages().count(message => message == "Leave site?") == questions
}
