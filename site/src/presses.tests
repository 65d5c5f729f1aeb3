import test_tabs { css }
import ./page_helpers { open_game, sit_out_dusk, text_of }

with test_tabs

test "a double click on Next day leaves the morning's silk on the spool" {
  set_time_limit(120s)
  tab = open_game()
  sit_out_dusk(tab)
  expect tab.bounding_box("Next day").overlaps(tab.bounding_box(css(".board")))
  tab.double_click("Next day")
  expect text_of(tab, ".evening") == "2 of 3" and text_of(tab, ".silk-left") == "110"
}
