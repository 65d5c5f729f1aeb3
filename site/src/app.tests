import test_tabs { css, open_tab }

with test_tabs

test "every limb that silk can stick to is drawn" {
  expect open_tab("/").count(css(".limbs path")) == 11
}
