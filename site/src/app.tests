import test_tabs { css, open_tab }

with test_tabs

test "every limb that silk can stick to is drawn" {
  expect open_tab("/").count(css(".limbs path")) == 11
}

test "the help says what each insect is worth, and Escape closes it" {
  tab = open_tab("/")
  tab.click("How to play")
  expect tab.texts(css(".specimen b")) == ["Supper: 1", "Supper: 3", "Supper: 5"]
  tab.press("escape")
  expect tab.count(css(".specimen")) == 0
}

test "sound is off until it's asked for" {
  tab = open_tab("/")
  expect tab.attribute("Sound", "aria-pressed") == "false"
  tab.click("Sound")
  tab.click("Wait for dusk")
  expect tab.attribute("Sound", "aria-pressed") == "true"
}

test "random presses don't break the page" {
  set_time_limit(120s)
  tab = open_tab("/")
  tab.set_frame_rate(10)
  tab.run_random_steps(60)
}

test "the help explains reworking, and lists its keys" {
  tab = open_tab("/")
  tab.click("How to play")
  expect tab.has_text(css("dialog"), "every four strands put a length on the spool")
  expect tab.has_text(css("dialog"), "“Undo” takes back her last job")
  for job in [
    "Turn reworking on or off",
    "Pick the next span",
    "Take up the span",
    "Tighten the span",
    "Undo her last job",
  ] {
    expect tab.has_text(css("dl.shortcuts"), job)
  }
}
