import test_tabs { becomes_true, css }
import ./geometry { distance }
import ./page_helpers { cast, open_game, position_of, text_of }

test "a moth is caught in its swarm's circle, and then shown as supper" with test_tabs {
  tab = open_game()
  cast(tab, 2, 14)
  tab.click("Wait for dusk")
  expect becomes_true(20s, () => tab.count(css(".visitor.stuck")) == 1)
  expect distance(position_of(tab, ".visitor.moth.stuck"), point(530.0, 310.0)) < 140.0
  expect becomes_true(5s, () => text_of(tab, ".morsel") == "+1" and text_of(tab, ".supper") == "1")
}
