import test_tabs { css, open_tab }

test "the first mosaic has three numbered gaps that want red" with test_tabs {
  tab = open_tab("/")
  expect tab.texts(css("#mosaic .tag")) == ["1", "2", "3"]
  expect tab.count(css(".wash[fill='#c6372f']")) == 3
}
