import test_tabs { css, wait }
import ./page_helpers { launch, open_game, text_of }

with test_tabs

test "the game stands still while its tab is hidden, and doesn't leap ahead afterward" {
  tab = open_game()
  launch(tab, 48, 24)
  wait(500ms)
  tab.hide()
  wait(1m)
  tab.show()
  wait(500ms)
  expect tab.count(css(".floating")) == 1
  wait(3s)
  expect text_of(tab, ".message") == "Missed. The wind took 24 lengths of silk."
}
