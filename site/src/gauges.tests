import test_tabs { BrowserTab, css }
import ./page_helpers { cast, open_game, text_of }

with test_tabs

// Reads the number from a style such as "width: 80%;".
fn styled_number(tab: BrowserTab, selector: Str, unit: Str) -> Int {
  style = tab.attribute(css(selector), "style") else panic("it has no style")
  style.cut_text(unit).0.cut(':').1?.trim().to_int() else panic("its style has another form")
}

test "the spool shows what's left, and the vane points downwind" {
  tab = open_game()
  cast(tab, 48, 22)
  expect styled_number(tab, ".wound", "%") == 80

  // After four seconds the wind is 25 to the right and 8 down, which is 17° clockwise.
  expect 15 <= styled_number(tab, ".vane", "deg") <= 19 and text_of(tab, ".wind") == "Light"
}
