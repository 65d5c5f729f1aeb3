import test_tabs { css, open_tab, wait }
import ./page_helpers {
  cast, far_ring, numbers_in, open_game, position_of, ring_at, silk_left, sit_out_dusk,
  strands_shown, text_of, walk_to_next_ring,
}

with test_tabs

// The wind depends on how long the player takes over each step.
test "README's first afternoon goes as it says" {
  set_time_limit(120s)
  pause = 1s * each(0, 2, 5, 11)
  tab = open_game()
  expect silk_left(tab) == 110
  wait(pause)
  cast(tab, 2, 14)
  expect text_of(tab, ".message").starts_with("Stuck fast.") and silk_left(tab) == 96
  expect far_ring(tab).x > 750.0

  for (degrees, left) in [(-20, 81), (-28, 66)] {
    wait(pause)
    cast(tab, degrees, 15)
    expect text_of(tab, ".message").starts_with("Stuck") and silk_left(tab) == left
  }

  walk_to_next_ring(tab)
  expect position_of(tab, ".spider") == ring_at(tab, 1)
  wait(pause)
  cast(tab, -150, 8)
  expect text_of(tab, ".message").starts_with("Stuck") and silk_left(tab) == 58

  sit_out_dusk(tab)
  (supper, strands) = (numbers_in(tab, ".supper")[0], strands_shown(tab))
  tab.click("Next day")
  expect supper > 0 and silk_left(tab) == 68 + 2 * supper and strands_shown(tab) == strands
}

test "every limb that silk can stick to is drawn" {
  expect open_tab("/").count(css(".limbs path")) == 11
}

test "the help says what each insect is worth, and Escape closes it" {
  tab = open_tab("/")
  tab.click("How to play")
  expect tab.texts(css(".specimen b")) == ["Supper: 1", "Supper: 3", "Supper: 5"]
  tab.press("escape")
  expect tab.count(css(".specimen")) == 0
}

test "sound is off until it's asked for" {
  tab = open_tab("/")
  expect tab.attribute("Sound", "aria-pressed") == "false"
  tab.click("Sound")
  tab.click("Wait for dusk")
  expect tab.attribute("Sound", "aria-pressed") == "true"
}

test "random presses don't break the page" {
  set_time_limit(120s)
  tab = open_tab("/")
  tab.set_frame_rate(10)
  tab.run_random_steps(60)
}

test "the help explains reworking, and lists its keys" {
  tab = open_tab("/")
  tab.click("How to play")
  expect tab.has_text(css("dialog"), "every four strands put a length on the spool")
  expect tab.has_text(css("dialog"), "“Undo” takes back her last job")
  for job in [
    "Turn reworking on or off",
    "Pick the next span",
    "Take up the span",
    "Tighten the span",
    "Undo her last job",
  ] {
    expect tab.has_text(css("dl.shortcuts"), job)
  }
}
