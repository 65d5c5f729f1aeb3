// Where threads leave rings, as the page shows it.
import test_tabs { css, wait }
import ./page_helpers { cast, open_game, pieces_in, silk_left, strands_shown }

with test_tabs

test "a thread that lands on wood behind a junction is tied to it, so nothing would be cut off" {
  set_time_limit(120s)
  tab = open_game()
  wait(1s * each(0, 3, 7))
  cast(tab, 124, 9)
  cast(tab, 180, 2)
  tab.press("p")
  wait(2s)
  cast(tab, -70, 6)
  expect silk_left(tab) == 93 and tab.count(css(".ring")) == 3

  tab.click("Rework")
  var strands = 0
  for _ in 0..4 {
    tab.click("Next span")
    strands += pieces_in(tab, ".picked")
    expect tab.count(css(".caution")) == 0
  }

  expect strands == strands_shown(tab)
}
