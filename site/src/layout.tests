// Where things go in windows of each size. All that it takes to play shows without scrolling.
import test_tabs { BrowserTab, css }
import ./page_helpers {
  cast, do_job, open_game, pick_first_span, sit_out_dusk, text_of, walk_to_next_ring,
}

with test_tabs

fn expect_all_in_view(tab: BrowserTab, width: Int, height: Int) {
  tab.resize(width, height)
  picture = tab.bounding_box(css(".board"))
  expect (picture.width / picture.height).is_near(1100.0 / 660.0, 0.01)
  expect picture.width >= F64(width) / 2.0

  parts = tab.bounding_boxes(
    css(".board, h1, .gauges > div, .message, .summary > *, button, fieldset label")
  )

  for place, part in parts {
    expect part.x >= 0.0 and part.x + part.width <= F64(width)
    expect part.y >= 0.0 and part.y + part.height <= F64(height)
    expect not parts[..place].any(other => other.overlaps(part))
  }

  expect tab.bounding_box(css("main")).height <= F64(height)
  for box in ["html", "fieldset", "header", ".gauges"] {
    expect not tab.overflows_horizontally(css(box))
  }
}

// She's reworking, and the picked span has a warning.
fn pick_with_warning(tab: BrowserTab) {
  cast(tab, 2, 14)
  walk_to_next_ring(tab)
  cast(tab, 90, 4)
  pick_first_span(tab)
  expect tab.is_visible(css(".caution"))
}

test "a new game all shows on a narrow phone, a phone on its side and a small laptop" {
  tab = open_game()
  for (width, height) in [(340, 700), (844, 390), (1280, 640)] {
    expect_all_in_view(tab, width, height)
    expect tab.bounding_box(css(".board")).height < F64(height)
  }
}

const buttons = [
  "Rework", "Next span", "Take up", "Tighten", "Undo", "Cast", "Next ring", "Wait for dusk",
]

test "reworking doesn't move its own button, and every button shows without scrolling" {
  set_time_limit(120s)
  (width, height) = each((1280, 800), (390, 800), (1280, 640), (360, 640))
  tab = open_game()
  tab.resize(width, height)
  cast(tab, 2, 14)
  toggle = tab.bounding_box("Rework")
  pick_first_span(tab)
  expect tab.bounding_box("Rework") == toggle
  expect_all_in_view(tab, width, height)

  // On an upright phone they're finger-sized, and reach to the bottom of the screen.
  boxes = buttons.map(label => tab.bounding_box(label))
  if width < height {
    expect boxes.all(box => box.width >= 44.0 and box.height >= 44.0)
    expect boxes.any(box => box.y + box.height > F64(height) - 20.0)
  }
}

test "a phone on its side shows the picture, the silk, the line and the controls together" {
  set_time_limit(120s)
  (width, height) = each((800, 390), (667, 375))
  tab = open_game()
  expect_all_in_view(tab, width, height)
  for label in ["Aim", "Pay out", "Cast", "Next ring", "Rework", "Wait for dusk"] {
    expect tab.is_visible(label)
  }

  pick_with_warning(tab)
  expect_all_in_view(tab, width, height)
  for label in ["Rework", "Next span", "Take up", "Tighten", "Undo"] {
    expect tab.is_visible(label)
  }
}

test "it all shows in any window from a small phone's up, even with a long line and a warning" {
  set_time_limit(300s)
  tab = open_game()
  pick_with_warning(tab)
  tab.press("r")
  walk_to_next_ring(tab)
  walk_to_next_ring(tab)
  for lengths in [24, 24, 24, 20] { cast(tab, 48, lengths) }
  pick_first_span(tab)
  do_job(tab, "Tighten")
  expect text_of(tab, ".message").size > 110 and tab.is_visible(css(".caution"))

  for _ in 0..2 {
    for width in [568, 640, 740, 844, 932] {
      for height in [320, 360, 430, 560, 600] {
        if height < width { expect_all_in_view(tab, width, height) }
      }
    }

    for (width, height) in [(390, 800), (360, 640), (768, 1024), (1024, 768), (1280, 800)] {
      expect_all_in_view(tab, width, height)
    }

    tab.press("r")
  }
}

test "the count covers none of the picture, and both show without scrolling" {
  set_time_limit(120s)
  tab = open_game()
  sit_out_dusk(tab)
  for (width, height) in [(1280, 800), (390, 800), (1920, 1080), (900, 640), (768, 1024)] {
    tab.resize(width, height)
    (count, picture) = (tab.bounding_box(css(".report")), tab.bounding_box(css(".board")))
    expect not count.overlaps(picture) and not tab.overflows_horizontally(css("html"))
    for box in [count, picture] {
      expect box.x >= 0.0 and box.y >= 0.0 and box.y + box.height <= F64(height)
    }
  }
}

test "on a phone on its side the count covers none of the picture, and the next day all shows" {
  set_time_limit(120s)
  tab = open_game()
  tab.resize(667, 375)
  sit_out_dusk(tab)
  expect not tab.bounding_box(css(".report")).overlaps(tab.bounding_box(css(".board")))
  expect not tab.overflows_horizontally(css("html"))
  tab.click("Next day")
  expect_all_in_view(tab, 667, 375)
}

const page_sheet: Str = embed "../style.css"
const controls_sheet: Str = embed "controls.css"
const gauges_sheet: Str = embed "gauges.css"
const report_sheet: Str = embed "report.css"

// The media conditions in a style sheet that ask which way up the window is.
fn conditions_in(sheet: Str) -> List<Text> {
  var found = List<Text>()
  for line in sheet.lines() {
    query = line.strip_prefix("@media ") else continue
    for condition in query.cut('{').0.split(',') {
      if condition.contains("orientation") { found.push(condition.trim()) }
    }
  }

  found
}

test "the style sheets agree on what an upright phone is, and one on its side" {
  upright: Text = "(max-width: 54rem) and (orientation: portrait)"
  on_its_side: Text = "(max-height: 36rem) and (orientation: landscape)"
  expect conditions_in(page_sheet).has(upright) and conditions_in(page_sheet).has(on_its_side)
  expect Set.of(conditions_in(controls_sheet)) == Set.of([upright, on_its_side])
  expect conditions_in(gauges_sheet) == [on_its_side] and conditions_in(report_sheet) == [upright]
}
