// Undoing a job, as the page shows it.
import test_tabs { BrowserTab, css, wait }
import ./geometry { point }
import ./page_helpers {
  cast, choose_clearing, do_job, open_game, pick_first_span, pieces_in, position_of, rings_of,
  silk_left, sit_out_dusk, strands_shown, text_of, walk_to_next_ring,
}

with test_tabs

const perch = point(320.0, 235.0)

fn strands_and_silk(tab: BrowserTab) -> (Int, Int) { (strands_shown(tab), silk_left(tab)) }

test "undoing puts a span back and takes its lengths off the spool, however often" {
  tab = open_game()
  cast(tab, 2, 14)
  rings = rings_of(tab)
  pick_first_span(tab)
  expect tab.is_disabled("Undo") and text_of(tab, ".message") == "Stuck fast." and rings.size == 2
  for _ in 0..11 {
    do_job(tab, "Take up")
    expect strands_and_silk(tab) == (0, 102)
    tab.click("Undo")
    expect text_of(tab, ".message") == "She has put it back." and tab.is_disabled("Undo")
    expect strands_and_silk(tab) == (27, 96) and rings_of(tab) == rings
    expect pieces_in(tab, ".picked") == 27 and text_of(tab, ".gain") == "6 lengths"
  }
}

test "only the last job is undone, and only once" {
  tab = open_game()
  cast(tab, 2, 24)
  expect strands_and_silk(tab) == (36, 86)
  pick_first_span(tab)
  for _ in 0..2 { do_job(tab, "Tighten") }
  expect strands_and_silk(tab) == (32, 87)
  tab.click("Undo")
  expect strands_and_silk(tab) == (34, 86)
  tab.press("z")
  expect strands_and_silk(tab) == (34, 86)
  do_job(tab, "Tighten")
  expect strands_and_silk(tab) == (32, 87)
}

test "a job that she refuses isn't the last, and an undone job's strands no longer count" {
  tab = open_game()
  cast(tab, 2, 14)
  pick_first_span(tab)
  for _ in 0..2 { do_job(tab, "Tighten") }
  expect text_of(tab, ".message") == "She can't tighten that span. It has no strand to spare."
  expect strands_shown(tab) == 26
  tab.click("Undo")
  expect strands_shown(tab) == 27
  do_job(tab, "Take up")
  expect text_of(tab, ".message") == "Took up 27 strands: 6 lengths back, and 3 strands over."
  expect silk_left(tab) == 102
}

test "Z only works while reworking is on, and wins back the silk that the job cut off" {
  tab = open_game()
  cast(tab, 2, 14)
  tab.click("Next ring")
  wait(2s)
  cast(tab, 90, 4)
  expect strands_and_silk(tab) == (34, 92)
  pick_first_span(tab)
  do_job(tab, "Take up")
  for key in ["r", "z"] { tab.press(key) }
  expect strands_and_silk(tab) == (7, 98) and pieces_in(tab, ".silk.cut_off") == 7

  for key in ["r", "z"] { tab.press(key) }
  expect strands_and_silk(tab) == (34, 92) and pieces_in(tab, ".silk.cut_off") == 0
  rings = rings_of(tab)
  expect rings.size == 3 and position_of(tab, ".spider") == perch
  for ring in rings[1..] {
    walk_to_next_ring(tab)
    expect position_of(tab, ".spider") == ring
  }
}

test "an undo that empties the spool says so, and the afternoon goes on" {
  set_time_limit(120s)
  tab = open_game()
  cast(tab, 2, 14)
  for _ in 0..4 { cast(tab, 48, 24) }
  pick_first_span(tab)
  do_job(tab, "Take up")
  expect strands_and_silk(tab) == (0, 6)
  tab.click("Undo")
  for _ in 0..2 {
    expect strands_and_silk(tab) == (27, 0) and not tab.is_disabled("Rework")
    expect text_of(tab, ".message")
      == "She has put it back. The spool is empty. Take up some silk, or wait for dusk."
    wait(30s)
  }
}

test "lengths that didn't fit on the spool don't come off it, and dusk ends the chance" {
  set_time_limit(120s)
  tab = open_game()
  cast(tab, 90, 6)
  sit_out_dusk(tab)
  tab.click("Next day")
  pick_first_span(tab)
  do_job(tab, "Take up")
  expect strands_and_silk(tab) == (0, 110)
  tab.click("Undo")
  expect strands_and_silk(tab) == (9, 110)

  do_job(tab, "Take up")
  sit_out_dusk(tab)
  tab.click("Next day")
  for key in ["r", "z"] { tab.press(key) }
  expect tab.is_disabled("Undo") and strands_shown(tab) == 0
}

test "a new stay ends the chance, and so does a thread that sticks" {
  is_new_stay = each(true, false)
  tab = open_game()
  cast(tab, 2, 14)
  pick_first_span(tab)
  do_job(tab, "Take up")
  if is_new_stay {
    choose_clearing(tab, "Hazel Gap")
  } else {
    tab.click("Rework")
    cast(tab, 90, 6)
  }

  for key in ["r", "z"] { tab.press(key) }
  expect tab.is_disabled("Undo")
  expect strands_and_silk(tab) == if is_new_stay { (0, 110) } else { (9, 96) }
}

test "a held Z doesn't undo a job that ends while it's held" {
  tab = open_game()
  cast(tab, 2, 14)
  pick_first_span(tab)
  tab.key_down("z")
  do_job(tab, "Take up")
  tab.key_repeat("z")
  tab.key_up("z")
  expect strands_and_silk(tab) == (0, 102)
}

// Asking for the layout moves this to Chromium, where a button that's disabled loses the focus.
test "the keys still work after Undo has disabled itself" {
  tab = open_game()
  expect tab.bounding_box("Cast").width > 0.0
  cast(tab, 2, 14)
  pick_first_span(tab)
  do_job(tab, "Take up")
  tab.click("Undo")
  tab.press("t")
  wait(1s)
  expect strands_shown(tab) == 26
  tab.press("z")
  expect strands_shown(tab) == 27
}

const undo_or_wait = "The spool is empty. Undo her last job, or wait for dusk."

test "dusk waits while the job that took her last silk can be undone, unless it's asked for" {
  set_time_limit(120s)
  tab = open_game()
  cast(tab, -158, 1)
  walk_to_next_ring(tab)
  cast(tab, 2, 15)
  walk_to_next_ring(tab)
  walk_to_next_ring(tab)
  wait(2s)
  for lengths in [24, 24, 24, 22] { cast(tab, 48, lengths) }
  pick_first_span(tab)
  do_job(tab, "Take up")
  for _ in 0..2 {
    expect text_of(tab, ".message")
      == "Took up 2 strands: 0 lengths back, and 2 strands over. {undo_or_wait}"
    wait(30s)
  }

  tab.click("Undo")
  expect tab.count(css(".ring")) == 3 and pieces_in(tab, ".silk.cut_off") == 0
  expect silk_left(tab) == 0
  do_job(tab, "Take up")
  tab.click("Wait for dusk")
  expect text_of(tab, ".message") == "The light is going, and here they come."
}

test "dusk waits if a miss then empties the spool, and leaves her the job to undo" {
  set_time_limit(120s)
  tab = open_game()
  cast(tab, -158, 1)
  pick_first_span(tab)
  do_job(tab, "Take up")
  tab.click("Rework")
  for lengths in [24, 24, 24, 24, 13] { cast(tab, 48, lengths) }
  expect text_of(tab, ".message") == undo_or_wait
  for key in ["r", "z"] { tab.press(key) }
  expect strands_and_silk(tab) == (2, 0)
}
