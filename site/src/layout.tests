// In the afternoon, all that it takes to play shows together, without scrolling.
import test_tabs { BrowserTab, css }
import ./page_helpers {
  cast, do_job, open_game, pick_first_span, sit_out_dusk, text_of, walk_to_next_ring,
}

with test_tabs

fn expect_all_in_view(tab: BrowserTab, width: Int, height: Int) {
  tab.resize(width, height)
  picture = tab.bounding_box(css(".board"))
  expect (picture.width / picture.height).is_near(1100.0 / 660.0, 0.01)
  expect picture.width >= F64(width) / 2.0

  parts = tab.bounding_boxes(
    css(".board, h1, .gauges > div, .message, .summary > *, button, fieldset label")
  )

  for place, part in parts {
    expect part.x >= 0.0 and part.x + part.width <= F64(width)
    expect part.y >= 0.0 and part.y + part.height <= F64(height)
    expect not parts[..place].any(other => other.overlaps(part))
  }

  expect tab.bounding_box(css("main")).height <= F64(height)
  for box in ["html", "fieldset", "header", ".gauges"] {
    expect not tab.overflows_horizontally(css(box))
  }
}

// She's reworking, and the picked span has a warning.
fn pick_with_warning(tab: BrowserTab) {
  cast(tab, 2, 14)
  walk_to_next_ring(tab)
  cast(tab, 90, 4)
  pick_first_span(tab)
  expect tab.is_visible(css(".caution"))
}

test "a phone on its side shows the picture, the silk, the line and the controls together" {
  set_time_limit(120s)
  (width, height) = each((800, 390), (667, 375))
  tab = open_game()
  expect_all_in_view(tab, width, height)
  for label in ["Aim", "Pay out", "Cast", "Next ring", "Rework", "Wait for dusk"] {
    expect tab.is_visible(label)
  }

  pick_with_warning(tab)
  expect_all_in_view(tab, width, height)
  for label in ["Rework", "Next span", "Take up", "Tighten", "Undo"] {
    expect tab.is_visible(label)
  }
}

test "it all shows in any window from a small phone's up, even with a long line and a warning" {
  set_time_limit(300s)
  tab = open_game()
  pick_with_warning(tab)
  tab.press("r")
  walk_to_next_ring(tab)
  walk_to_next_ring(tab)
  for lengths in [24, 24, 24, 20] { cast(tab, 48, lengths) }
  pick_first_span(tab)
  do_job(tab, "Tighten")
  expect text_of(tab, ".message").size > 110 and tab.is_visible(css(".caution"))

  for _ in 0..2 {
    for width in [568, 640, 740, 844, 932] {
      for height in [320, 360, 430, 560, 600] {
        if height < width { expect_all_in_view(tab, width, height) }
      }
    }

    for (width, height) in [(390, 800), (360, 640), (768, 1024), (1024, 768), (1280, 800)] {
      expect_all_in_view(tab, width, height)
    }

    tab.press("r")
  }
}

test "on a phone on its side the count covers none of the picture, and the next day all shows" {
  set_time_limit(120s)
  tab = open_game()
  tab.resize(667, 375)
  sit_out_dusk(tab)
  expect not tab.bounding_box(css(".report")).overlaps(tab.bounding_box(css(".board")))
  expect not tab.overflows_horizontally(css("html"))
  tab.click("Next day")
  expect_all_in_view(tab, 667, 375)
}
