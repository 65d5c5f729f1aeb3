import test_tabs { becomes_true, css }
import ./geometry { distance }
import ./page_helpers { cast, click_at, open_game, position_of, silk_left, text_of }

test "a moth is caught in its swarm's circle, and then shown as supper" with test_tabs {
  tab = open_game()
  cast(tab, 2, 14)
  tab.click("Wait for dusk")
  expect becomes_true(20s, () => tab.count(css(".visitor.stuck")) == 1)
  expect distance(position_of(tab, ".visitor.moth.stuck"), point(530.0, 310.0)) < 140.0
  expect becomes_true(5s, () => text_of(tab, ".morsel") == "+1" and text_of(tab, ".supper") == "1")
}

test "the swarms' labels are drawn over silk and rings, and a click goes through" with test_tabs {
  tab = open_game()
  cast(tab, 2, 14)
  expect tab.count(css(".silk ~ .ring ~ .swarm-label")) == 2
  expect tab.count(css(".swarm-label ~ :is(.silk, .ring)")) == 0

  // "26 moths" is here, which is between five and six lengths from the perch.
  click_at(tab, 530.0, 178.0)
  expect silk_left(tab) == 90
}
