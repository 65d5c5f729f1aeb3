// What the line shows when. Its news of jobs, undos and dusk is tested along with those.
import test_tabs { BrowserTab, wait }
import ./page_helpers {
  cast, do_job, is_reworking, launch, open_game, pick_first_span, sit_out_dusk, text_of,
}

with test_tabs

// The line says `news` alone while reworking is on, and `advice` too once that's turned off.
fn expect_advice_withheld(tab: BrowserTab, news: Str, advice: Str) {
  if not is_reworking(tab) { tab.press("r") }
  expect text_of(tab, ".message") == news
  tab.press("r")
  expect text_of(tab, ".message") == "{news} {advice}".trim()
}

test "the line gives no advice on casting while reworking is on" {
  tab = open_game()
  expect_advice_withheld(
    tab,
    "",
    "Point just past a twig on the far tree, and click or tap to cast your first thread.",
  )

  cast(tab, 2, 18)
  expect_advice_withheld(
    tab,
    "Stuck fast.",
    "Pick any ring to cast from, and fill the dotted circles with silk before dusk.",
  )

  // This one sticks while reworking is on.
  launch(tab, -22, 8)
  tab.press("r")
  wait(4s)
  expect_advice_withheld(tab, "Stuck to the silk.", "That junction is a place to cast from.")
}

test "nor does it in the morning, whether or not silk is cut off" {
  set_time_limit(120s)
  tab = open_game()
  sit_out_dusk(tab)
  tab.click("Next day")
  expect_advice_withheld(
    tab,
    "A new day, and the swarms have moved.",
    "Mend the web, or reach out to them.",
  )

  // Only the thread from the far ring is left.
  cast(tab, 2, 14)
  tab.click("Next ring")
  cast(tab, 90, 4)
  pick_first_span(tab)
  do_job(tab, "Take up")
  sit_out_dusk(tab)
  tab.click("Next day")
  expect_advice_withheld(
    tab,
    "The faint silk is cut off from her perch.",
    "Land a thread on it to win it back.",
  )
}
