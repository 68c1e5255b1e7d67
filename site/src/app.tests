import test_tabs { css, open_tab }

test "the page shows a hand of nine cards" with test_tabs {
  expect open_tab("/").count(css(".face")) == 9
}
