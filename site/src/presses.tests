import test_tabs { BrowserTab, css, open_tab, role, wait }
import ./geometry { Point, point }
import ./page_helpers {
  cast, click_at, open_game, pick_first_span, pieces_in, point_to, sit_out_dusk, strands_shown,
  text_of,
}

with test_tabs

test "a double click on Next day leaves the morning's silk on the spool" {
  set_time_limit(120s)
  tab = open_game()
  sit_out_dusk(tab)
  button = tab.bounding_box("Next day")
  tab.double_click("Next day")

  // The picture has moved back to where the second click landed.
  board = tab.bounding_box(css(".board"))
  expect button.overlaps(board) and button.x + button.width / 2.0 < board.x + board.width
  expect text_of(tab, ".evening") == "2 of 3" and text_of(tab, ".silk-left") == "110"
}

// Both presses are at one place on the screen, whatever the first of them puts there.
fn press_twice(tab: BrowserTab, target: Str, is_touch: Bool) {
  if not is_touch {
    tab.double_click(target)
    wait(700ms)
    return
  }

  tab.hover(target)
  box = tab.bounding_box(target)
  for pause in [150ms, 700ms] {
    surface = css(if tab.count(css("dialog")) == 0 { "html" } else { "dialog" })
    corner = tab.bounding_box(surface)
    (x, y) = (box.x + box.width / 2.0, box.y + box.height / 2.0)
    tab.finger_down(surface, x - corner.x, y - corner.y)
    tab.finger_up()
    wait(pause)
  }
}

// What lies under a button depends on the size of the window.
test "no double click or double tap on a dialog's buttons costs silk, or the web" {
  set_time_limit(300s)
  ((width, height), is_touch) = (each((1280, 800), (340, 600), (844, 390)), each(false, true))
  tab = open_game()
  tab.resize(width, height)
  tab.click("Clearings")
  press_twice(tab, "Birch Ride", is_touch)
  expect text_of(tab, ".silk-left") == "120"

  cast(tab, 90, 5)
  for (opener, closer) in [("How to play", "Back to the web"), ("Clearings", "Stay here")] {
    press_twice(tab, role(:button, opener), is_touch)
    expect text_of(tab, ".silk-left") == "115"

    // A second press that lands outside the dialog closes it again.
    if tab.count(css("dialog")) == 0 { tab.click(role(:button, opener)) }
    press_twice(tab, closer, is_touch)
    expect text_of(tab, ".silk-left") == "115"
  }
}

test "a double click on the picture casts once, even if the thread sticks between the clicks" {
  tab = open_game()
  for (pause, silk_left) in [(200ms, "102"), (700ms, "102"), (200ms, "94")] {
    click_at(tab, 20.0, 290.0)
    wait(pause)
    expect text_of(tab, ".silk-left") == silk_left and tab.count(css(".floating")) == 0
  }
}

test "a drag from a ring still casts, just after a click on it" {
  tab = open_game()
  click_at(tab, 320.0, 235.0)
  tab.pointer_down()
  point_to(tab, 500.0, 235.0)
  tab.pointer_up()
  expect text_of(tab, ".silk-left") == "105"
}

test "a double tap on Next day doesn't press Cast, which takes its place on a phone" {
  set_time_limit(120s)
  tab = open_game()
  tab.resize(390, 800)
  sit_out_dusk(tab)
  button = tab.bounding_box("Next day")
  for pause in [150ms, 700ms] {
    tab.finger_down(css("html"), button.x + 60.0, button.y + button.height - 5.0)
    tab.finger_up()
    wait(pause)
  }

  expect button.y + button.height - 5.0 > tab.bounding_box("Cast").y
  expect text_of(tab, ".evening") == "2 of 3" and text_of(tab, ".silk-left") == "110"
}

// Presses `x` pixels from the left edge of "Cast".
fn press_cast(tab: BrowserTab, x: F64, is_touch: Bool) {
  if is_touch {
    tab.finger_down("Cast", x, 15.0)
    tab.finger_up()
  } else {
    tab.point_at("Cast", x, 15.0)
    tab.pointer_down()
    tab.pointer_up()
  }
}

test "two presses on Cast a quarter of a second apart cast once, and a second apart cast twice" {
  set_time_limit(120s)
  (is_touch, (pause, silk_left)) = (each(false, true), each((250ms, "96"), (1s, "82")))
  tab = open_tab("/")
  if is_touch { tab.resize(390, 800) }
  tab.type("Aim", "90")
  for _ in 0..2 {
    press_cast(tab, 25.0, is_touch)
    wait(pause)
  }

  expect text_of(tab, ".silk-left") == silk_left and tab.count(css(".floating")) == 0

  // With just one span, the next is the same again.
  pick_first_span(tab)
  tab.press("s")
  if silk_left == "96" { expect pieces_in(tab, ".picked") == strands_shown(tab) > 0 }
}

test "Enter still casts just after a double click on Cast, and other buttons take both halves" {
  tab = open_game()
  tab.type("Aim", "90")
  tab.double_click("Cast")
  wait(400ms)
  tab.press("enter")
  expect text_of(tab, ".silk-left") == "82"

  wait(1s)
  tab.double_click("Rework")
  expect tab.attribute("Rework", "aria-pressed") == "false"
}

// Presses a spot in the window, whatever is there.
fn press_at(tab: BrowserTab, spot: Point, is_touch: Bool) {
  if is_touch {
    tab.finger_down(css("html"), spot.x, spot.y)
    tab.finger_up()
  } else {
    tab.point_at(css("html"), spot.x, spot.y)
    tab.pointer_down()
    tab.pointer_up()
  }
}

test "no double click casts twice, on the picture or any control, however slow or unsteady" {
  set_time_limit(300s)
  ((width, height), is_touch) = each(((1280, 800), false), ((390, 800), true))
  tab = open_game()
  tab.resize(width, height)

  // Each pair is where the two halves land. On the picture, that's the bough above the perch.
  board = tab.bounding_box(css(".board"))
  bough = point(board.x + 0.3 * board.width, board.y + 0.1 * board.height)
  var pairs: List<(Point, Point)> = [(bough, bough + point(5.0, 0.0))], casting = 0
  for box in tab.bounding_boxes(css("fieldset button, fieldset input")) {
    left = point(box.x + 5.0, box.y + box.height / 2.0)
    pairs.push((left, left + point(box.width - 10.0, 0.0)))
  }

  for (first, second) in pairs {
    for pause in [300ms, 450ms] {
      tab.reload()
      tab.type("Aim", "90")
      press_at(tab, first, is_touch)
      left = text_of(tab, ".silk-left")
      wait(pause)
      press_at(tab, second, is_touch)
      expect text_of(tab, ".silk-left") == left
      if left != "110" { casting += 1 }
    }
  }

  expect casting == 4
}
