import test_tabs { css, open_tab }

with test_tabs

test "the first donkey stands between two empty stacks" {
  tab = open_tab("/")
  expect tab.attribute(css(".scene"), "aria-label")
    == "Clover, with ears straight up. Left stack: nothing. Right stack: nothing."
  expect tab.count(css(".donkey.ears-level")) == 1
}
