import test_tabs { css, role }
import ./geometry { distance, point }
import ./page_helpers {
  cast, choose_clearing, numbers_in, open_game, pieces_in, position_of, silk_left, sit_out_dusk,
  strands_shown, text_of,
}

with test_tabs

test "a stay with no web ends hungry after three evenings, and can be played again" {
  set_time_limit(120s)
  tab = open_game()
  expect text_of(tab, ".swarm-label") == "26 moths|2 beetles"
  expect position_of(tab, ".haunt.moth") == point(530.0, 310.0)
  cast(tab, 48, 13)

  sit_out_dusk(tab)
  expect text_of(tab, ".catch dt") == "Moths, 0 of 26|Beetles, 0 of 2|Supper tonight"
  expect text_of(tab, ".overnight") == "Overnight she makes 10 lengths of silk."
  tab.click("Next day")
  expect text_of(tab, ".evening") == "2 of 3" and silk_left(tab) == 107
  expect text_of(tab, ".swarm-label") == "26 moths|3 luna moths|3 beetles"

  sit_out_dusk(tab)
  expect text_of(tab, ".overnight") == "Overnight she makes 3 lengths of silk."
  tab.click("Next day")
  sit_out_dusk(tab)
  expect tab.is_visible("A hungry stay") and tab.is_visible(role(:img, "0 of 3 stars"))
  expect text_of(tab, ".ending p") == "Supper in all: 0. The next star is at 20."

  tab.click("Spin again")
  expect text_of(tab, ".evening") == "1 of 3" and tab.count(css(".report")) == 0
}

test "the count adds up, agrees with the picture, and becomes the next day's silk" {
  set_time_limit(120s)
  tab = open_game()
  for (degrees, lengths) in [(2, 14), (-15, 14), (-25, 14), (-10, 15), (48, 24)] {
    cast(tab, degrees, lengths)
  }

  strands_before = strands_shown(tab)
  sit_out_dusk(tab)

  [moths, 26, beetles, 2] = numbers_in(tab, ".catch dt") else panic("the rows have changed")
  supper = moths + 5 * beetles
  expect moths > 0 and numbers_in(tab, ".catch dd") == [moths, 5 * beetles, supper]
  expect numbers_in(tab, ".supper") == [supper]

  [snapped, fallen, stranded] = numbers_in(tab, ".damage dd") else panic("the rows have changed")
  expect strands_shown(tab) == strands_before - snapped - fallen
  expect tab.count(css(".visitor.stuck")) == stranded

  tab.click("Next day")
  expect silk_left(tab) == 29 + 10 + 2 * supper
  expect numbers_in(tab, ".supper") == [supper] and tab.count(css(".visitor")) == 0
}

test "a web that's torn by beetles is counted as it's drawn" {
  set_time_limit(120s)
  tab = open_game()
  choose_clearing(tab, "Birch Ride")
  for degrees in [-8, -14, -20] { cast(tab, degrees, 21) }

  strands_before = strands_shown(tab)
  sit_out_dusk(tab)
  [snapped, fallen, stranded] = numbers_in(tab, ".damage dd") else panic("the rows have changed")
  expect snapped > 0
  expect strands_shown(tab) == strands_before - snapped - fallen
  expect tab.count(css(".visitor.stuck")) == stranded
}

test "a piece that falls is counted apart from the strands that snapped" {
  set_time_limit(120s)
  tab = open_game()
  choose_clearing(tab, "Birch Ride")
  cast(tab, -17, 21)
  sit_out_dusk(tab)
  tab.click("Next day")

  // The second evening's beetles cross this thread.
  strands_before = strands_shown(tab)
  sit_out_dusk(tab)
  [snapped, fallen, _] = numbers_in(tab, ".damage dd") else panic("the rows have changed")
  expect snapped >= 2 and fallen > 0
  expect strands_shown(tab) == strands_before - snapped - fallen
}

test "a beetle cuts her only bridge, and the morning says how to win the far end back" {
  set_time_limit(120s)
  tab = open_game()
  choose_clearing(tab, "Birch Ride")
  cast(tab, -8, 21)
  sit_out_dusk(tab)
  tab.click("Next day")
  expect pieces_in(tab, ".silk.cut_off") > 0 and tab.count(css(".ring")) == 1
  expect text_of(tab, ".message").starts_with("The faint silk is cut off")
}
