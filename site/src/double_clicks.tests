import test_tabs { BrowserTab, css, open_tab, role, wait }
import ./geometry { Point, point }
import ./page_helpers {
  cast, click, click_at, open_game, pick_first_span, pieces_in, point_to, silk_left, sit_out_dusk,
  strands_shown, text_of,
}

with test_tabs

type Pointer = mouse | finger

// Presses whatever is at `spot`, which is in pixels from the top left of `target`.
fn press(tab: BrowserTab, target: Str, spot: Point, pointer: Pointer) {
  match pointer {
    :mouse => {
      tab.point_at(target, spot.x, spot.y)
      click(tab)
    }
    :finger => {
      tab.finger_down(target, spot.x, spot.y)
      tab.finger_up()
    }
  }
}

// Both presses are at one place on the screen, whatever the first of them puts there. The browser
// has a step of its own for a mouse's double click, but none for a double tap.
fn press_twice(tab: BrowserTab, target: Str, pointer: Pointer) {
  if pointer == :mouse {
    tab.double_click(target)
    wait(700ms)
    return
  }

  tab.hover(target)
  box = tab.bounding_box(target)
  for pause in [150ms, 700ms] {
    surface = css(if tab.count(css("dialog")) == 0 { "html" } else { "dialog" })
    corner = tab.bounding_box(surface)
    middle = point(box.x + box.width / 2.0, box.y + box.height / 2.0)
    press(tab, surface, middle - point(corner.x, corner.y), pointer)
    wait(pause)
  }
}

test "a double click on Next day leaves the morning's silk on the spool" {
  set_time_limit(120s)
  tab = open_game()
  sit_out_dusk(tab)
  button = tab.bounding_box("Next day")
  tab.double_click("Next day")

  // The picture has moved back to where the second click landed.
  board = tab.bounding_box(css(".board"))
  expect button.overlaps(board) and button.x + button.width / 2.0 < board.x + board.width
  expect text_of(tab, ".evening") == "2 of 3" and silk_left(tab) == 110
}

// What lies under a button depends on the size of the window.
test "no double click or double tap on a dialog's buttons costs silk, or the web" {
  set_time_limit(300s)
  ((width, height), pointer) = (each((1280, 800), (340, 600), (844, 390)), each(Pointer.all))
  tab = open_game()
  tab.resize(width, height)
  tab.click("Clearings")
  press_twice(tab, "Birch Ride", pointer)
  expect silk_left(tab) == 120

  cast(tab, 90, 5)
  for (opener, closer) in [("How to play", "Back to the web"), ("Clearings", "Stay here")] {
    press_twice(tab, role(:button, opener), pointer)
    expect silk_left(tab) == 115

    // A second press that lands outside the dialog closes it again.
    if tab.count(css("dialog")) == 0 { tab.click(role(:button, opener)) }
    press_twice(tab, closer, pointer)
    expect silk_left(tab) == 115
  }
}

test "a double click on the picture casts once, even if the thread sticks between the clicks" {
  tab = open_game()
  for (pause, left) in [(200ms, 102), (700ms, 102), (200ms, 94)] {
    click_at(tab, 20.0, 290.0)
    wait(pause)
    expect silk_left(tab) == left and tab.count(css(".floating")) == 0
  }
}

test "a drag from a ring still casts, just after a click on it" {
  tab = open_game()
  click_at(tab, 320.0, 235.0)
  tab.pointer_down()
  point_to(tab, 500.0, 235.0)
  tab.pointer_up()
  expect silk_left(tab) == 105
}

test "a double tap on Next day doesn't press Cast, which takes its place on a phone" {
  set_time_limit(120s)
  tab = open_game()
  tab.resize(390, 800)
  sit_out_dusk(tab)
  button = tab.bounding_box("Next day")
  for pause in [150ms, 700ms] {
    press(tab, css("html"), point(button.x + 60.0, button.y + button.height - 5.0), :finger)
    wait(pause)
  }

  expect button.y + button.height - 5.0 > tab.bounding_box("Cast").y
  expect text_of(tab, ".evening") == "2 of 3" and silk_left(tab) == 110
}

test "two presses on Cast a quarter of a second apart cast once, and a second apart cast twice" {
  set_time_limit(120s)
  (pointer, (pause, left)) = (each(Pointer.all), each((250ms, 96), (1s, 82)))
  tab = open_tab("/")
  if pointer == :finger { tab.resize(390, 800) }
  tab.type("Aim", "90")
  for _ in 0..2 {
    press(tab, "Cast", point(25.0, 15.0), pointer)
    wait(pause)
  }

  expect silk_left(tab) == left and tab.count(css(".floating")) == 0

  // With just one span, the next is the same again.
  pick_first_span(tab)
  tab.press("s")
  if left == 96 { expect pieces_in(tab, ".picked") == strands_shown(tab) > 0 }
}

test "Enter still casts just after a double click on Cast, and other buttons take both halves" {
  tab = open_game()
  tab.type("Aim", "90")
  tab.double_click("Cast")
  wait(400ms)
  tab.press("enter")
  expect silk_left(tab) == 82

  wait(1s)
  tab.double_click("Rework")
  expect tab.attribute("Rework", "aria-pressed") == "false"
}

test "no double click casts twice, on the picture or any control, however slow or unsteady" {
  set_time_limit(300s)
  ((width, height), pointer) = each(((1280, 800), Pointer.mouse), ((390, 800), Pointer.finger))
  tab = open_game()
  tab.resize(width, height)

  // Each pair is where the two halves land. On the picture, that's the bough above the perch.
  board = tab.bounding_box(css(".board"))
  bough = point(board.x + 0.3 * board.width, board.y + 0.1 * board.height)
  var pairs: List<(Point, Point)> = [(bough, bough + point(5.0, 0.0))], casting = 0
  for box in tab.bounding_boxes(css("fieldset button, fieldset input")) {
    left = point(box.x + 5.0, box.y + box.height / 2.0)
    pairs.push((left, left + point(box.width - 10.0, 0.0)))
  }

  for (first, second) in pairs {
    for pause in [300ms, 450ms] {
      tab.reload()
      tab.type("Aim", "90")
      press(tab, css("html"), first, pointer)
      left = silk_left(tab)
      wait(pause)
      press(tab, css("html"), second, pointer)
      expect silk_left(tab) == left
      if left != 110 { casting += 1 }
    }
  }

  expect casting == 4
}
