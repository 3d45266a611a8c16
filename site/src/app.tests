import test_tabs { css, open_tab }

with test_tabs

test "the page opens on the village" {
  tab = open_tab("/")
  expect tab.texts(css("h1")) == ["Where the Cows Lie Down"]
  expect (tab.count(css(".cow")), tab.count(css(".cart"))) == (8, 3)
}
