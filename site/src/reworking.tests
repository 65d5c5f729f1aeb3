// The jobs, as the page shows them.
import test_tabs { BrowserTab, css, wait }
import ./geometry { distance, point }
import ./page_helpers {
  cast, choose_clearing, click_at, do_job, far_ring, is_reworking, numbers_in, open_game,
  pick_first_span, pieces_in, points_in, position_of, rings_of, silk_left, sit_out_dusk,
  strands_shown, text_of, wait_for_count,
}

with test_tabs

test "taking up a span gives what it showed, and its odd strands count toward the next" {
  tab = open_game()
  cast(tab, 2, 14)
  expect silk_left(tab) == 96 and strands_shown(tab) == 27
  pick_first_span(tab)
  expect text_of(tab, ".gain") == "6 lengths"
  do_job(tab, "Take up")
  expect silk_left(tab) == 102 and strands_shown(tab) == 0
  expect text_of(tab, ".message") == "Took up 27 strands: 6 lengths back, and 3 strands over."
  expect tab.count(css(".picked")) == 0 and tab.count(css(".ring")) == 1

  tab.click("Rework")
  cast(tab, 90, 6)
  expect silk_left(tab) == 96 and strands_shown(tab) == 9
  pick_first_span(tab)
  expect text_of(tab, ".gain") == "3 lengths"
  do_job(tab, "Take up")
  expect silk_left(tab) == 99
  expect text_of(tab, ".message") == "Took up 9 strands: 3 lengths back."
}

test "odd strands don't follow her to a new stay" {
  tab = open_game()
  cast(tab, 2, 14)
  pick_first_span(tab)
  do_job(tab, "Take up")
  choose_clearing(tab, "Hazel Gap")
  cast(tab, 90, 6)
  pick_first_span(tab)
  expect text_of(tab, ".summary") == "9 strands, 2 lengths"
}

// Whether the picked span comes within `radius` of the middle of the moths' circle, whose own
// is 120.
fn nears_moths(tab: BrowserTab, radius: F64) -> Bool {
  points_in(tab, ".picked").any(knot => distance(knot, point(530.0, 310.0)) < radius)
}

test "tightening lifts a drooping span into the moths' circle, and moves and snaps nothing" {
  tab = open_game()
  cast(tab, 2, 24)
  wait(4s)
  pick_first_span(tab)
  expect silk_left(tab) == 86 and strands_shown(tab) == 36

  // It passes under the circle, which it only brushes.
  expect not nears_moths(tab, 115.0) and points_in(tab, ".picked").any(knot => knot.y > 450.0)

  rings = rings_of(tab)
  for strands in [34, 32, 30, 28, 26] {
    do_job(tab, "Tighten")
    expect pieces_in(tab, ".picked") == strands
  }

  wait(10s)
  expect strands_shown(tab) == 26 and nears_moths(tab, 60.0) and rings_of(tab) == rings
  expect silk_left(tab) == 88
  expect text_of(tab, ".message") == "Tightened by 2 strands: 0 lengths back, and 2 strands over."
}

test "a span that can spare one strand gives that, and then the line says that it has none" {
  tab = open_game()
  cast(tab, 2, 14)
  pick_first_span(tab)
  do_job(tab, "Tighten")
  expect strands_shown(tab) == 26 and silk_left(tab) == 96

  // She doesn't walk to it for nothing.
  tab.click("Next ring")
  wait(2s)
  do_job(tab, "Tighten")
  expect text_of(tab, ".message") == "She can't tighten that span. It has no strand to spare."
  expect pieces_in(tab, ".picked") == 26 and silk_left(tab) == 96
  expect position_of(tab, ".spider") == far_ring(tab)

  do_job(tab, "Take up")
  expect silk_left(tab) == 102
}

test "a torn end can't be tightened, but can be taken up" {
  set_time_limit(120s)
  tab = open_game()
  choose_clearing(tab, "Birch Ride")
  cast(tab, -10, 21)
  sit_out_dusk(tab)
  tab.click("Next day")
  pick_first_span(tab)
  before = strands_shown(tab)
  do_job(tab, "Tighten")
  expect text_of(tab, ".message") == "She can't tighten a span that has a loose end."
  expect strands_shown(tab) == before > pieces_in(tab, ".silk.cut_off")

  do_job(tab, "Take up")
  expect strands_shown(tab) == pieces_in(tab, ".silk.cut_off") > 0
}

test "dusk waits for a job and a cast doesn't, and what the job cuts off can't be picked" {
  set_time_limit(120s)
  tab = open_game()
  cast(tab, 2, 14)
  tab.click("Next ring")
  wait(2s)
  cast(tab, 90, 4)
  pick_first_span(tab)
  expect silk_left(tab) == 92
  expect pieces_in(tab, ".stranded") == 7 and pieces_in(tab, ".falling") == 0
  expect text_of(tab, ".summary") == "27 strands, 6 lengths 7 strands would be cut off"

  tab.click("Take up")
  wait(200ms)
  tab.click("Rework")
  tab.press("c")
  tab.click("Wait for dusk")
  expect text_of(tab, ".message") == "Dusk will fall when she has finished."
  expect tab.count(css(".floating")) == 0 and silk_left(tab) == 92

  wait(1s)
  expect position_of(tab, ".spider") == point(320.0, 235.0) and silk_left(tab) == 98
  expect text_of(tab, ".message")
    == "Took up 27 strands: 6 lengths back, and 3 strands over. The light is going, and here they come."

  wait_for_count(tab)
  tab.click("Next day")
  pick_first_span(tab)
  faint = points_in(tab, ".silk.cut_off")[6]
  expect tab.count(css(".picked")) == 0
  click_at(tab, faint.x, faint.y)
  expect tab.count(css(".picked")) == 0
  expect pieces_in(tab, ".silk.cut_off") == 7 and strands_shown(tab) == 7
}

test "with a full spool, a span shows no lengths and gives none" {
  set_time_limit(120s)
  tab = open_game()
  cast(tab, 90, 6)
  sit_out_dusk(tab)
  tab.click("Next day")
  pick_first_span(tab)
  expect silk_left(tab) == 110 and text_of(tab, ".gain") == "0 lengths"
  do_job(tab, "Take up")
  expect silk_left(tab) == 110 and strands_shown(tab) == 0
  expect text_of(tab, ".message")
    == "Took up 9 strands: 0 lengths back, and 1 strand over. The spool had no room for 2 more."
}

test "the keys do both jobs, but only while reworking, and a held key does one" {
  tab = open_game()
  cast(tab, 2, 24)
  cast(tab, 90, 6)
  for key in ["s", "t", "u", "r", "s"] { tab.press(key) }
  for (key, strands) in [("t", 43), ("u", 9)] {
    tab.key_down(key)
    wait(1s)
    if key == "u" { tab.click("Next span") }
    tab.key_repeat(key)
    tab.key_up(key)
    wait(1s)
    expect strands_shown(tab) == strands
  }
}

const spool_is_empty = "The spool is empty. Take up some silk, or wait for dusk."

test "with an empty spool the afternoon goes on, until there's nothing to take up or undo" {
  set_time_limit(120s)
  tab = open_game()
  cast(tab, 2, 14)
  for _ in 0..4 { cast(tab, 48, 24) }
  expect text_of(tab, ".message") == spool_is_empty and silk_left(tab) == 0
  tab.click("Cast")
  expect tab.count(css(".forecast, .floating")) == 0
  wait(30s)
  expect text_of(tab, ".message") == spool_is_empty and not tab.is_disabled("Rework")

  pick_first_span(tab)
  do_job(tab, "Take up")
  expect silk_left(tab) == 6 and not tab.is_disabled("Rework")
  expect text_of(tab, ".message") == "Took up 27 strands: 6 lengths back, and 3 strands over."
  tab.click("Rework")
  cast(tab, 48, 6)
  expect text_of(tab, ".message") == "The light is going, and here they come."
  expect tab.is_disabled("Rework")
}

test "when the thread that empties the spool sticks, the line only speaks of the spool" {
  set_time_limit(120s)
  tab = open_game()
  for (degrees, lengths) in [(2, 14), (48, 24), (48, 24), (48, 24), (48, 18), (90, 6)] {
    cast(tab, degrees, lengths)
  }

  expect silk_left(tab) == 0 and tab.count(css(".ring")) == 3
  for is_on in [false, true] {
    expect is_reworking(tab) == is_on and text_of(tab, ".message") == spool_is_empty
    tab.click("Rework")
  }
}

test "with an empty spool the line still says how a job went, and dusk can be asked for" {
  tab = open_game()
  cast(tab, 2, 14)
  for _ in 0..4 { cast(tab, 48, 24) }
  pick_first_span(tab)
  for news in [
    "Tightened by 1 strand: 0 lengths back, and 1 strand over.",
    "She can't tighten that span. It has no strand to spare.",
  ] {
    do_job(tab, "Tighten")
    expect text_of(tab, ".message") == "{news} {spool_is_empty}"
  }

  tab.click("Wait for dusk")
  expect text_of(tab, ".message") == "The light is going, and here they come."
}

// Asking for the layout moves this to Chromium, where a button that's disabled loses the focus.
test "the keys still work after reworking has disabled the button that had the focus" {
  tab = open_game()
  expect tab.bounding_box("Cast").width > 0.0
  cast(tab, 2, 14)
  for key in ["r", "s"] { tab.press(key) }
  do_job(tab, "Take up")
  expect tab.is_disabled("Take up")
  for key in ["r", "c"] { tab.press(key) }
  expect silk_left(tab) == 88
}

test "silk that would fall is marked and counted, falls and gives nothing, and is back on an undo" {
  // Two threads from the perch make two junctions on a slack bridge.
  tab = open_game()
  for (degrees, lengths) in [(2, 18), (-22, 8), (-8, 12)] { cast(tab, degrees, lengths) }
  expect tab.count(css(".ring")) == 4
  tab.click("Rework")

  // This takes up those two, and the bridge's far end.
  for _ in 0..3 {
    for _ in 0..3 { tab.press("s") }
    do_job(tab, "Take up")
  }

  tab.press("s")
  (picked, falling) = (pieces_in(tab, ".picked"), pieces_in(tab, ".falling"))
  expect falling > 0 and picked + falling == strands_shown(tab) and pieces_in(tab, ".stranded") == 0
  expect text_of(tab, ".summary").ends_with(" {falling} strands would fall")

  left = silk_left(tab) + numbers_in(tab, ".gain")[0]
  do_job(tab, "Take up")
  expect strands_shown(tab) == 0 and tab.count(css(".lost")) == falling
  expect silk_left(tab) == left

  tab.click("Undo")
  expect strands_shown(tab) == picked + falling and tab.count(css(".lost")) == 0
  expect pieces_in(tab, ".falling") == falling
}
