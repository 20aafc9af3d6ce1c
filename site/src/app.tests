import test_tabs { css, open_tab }

test "the plate is drawn with its ground and each coat" with test_tabs {
  expect open_tab("/").count(css("#plate .glazed path")) == 7
}
