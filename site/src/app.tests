import test_tabs { browser_only, css, open_tab }

with test_tabs

test "every limb that silk can stick to is drawn" {
  expect open_tab("/").count(css(".limbs path")) == 11
}

test "the help says what each insect is worth, and Escape closes it" {
  tab = open_tab("/")
  tab.click("How to play")
  expect tab.texts(css(".specimen b")) == ["Supper: 1", "Supper: 3", "Supper: 5"]
  tab.press("escape")
  expect tab.count(css(".specimen")) == 0
}

test "sound is off until it's asked for" {
  browser_only()
  tab = open_tab("/")
  expect tab.attribute("Sound", "aria-pressed") == "false"
  tab.click("Sound")
  tab.click("Wait for dusk")
  expect tab.attribute("Sound", "aria-pressed") == "true"
}
