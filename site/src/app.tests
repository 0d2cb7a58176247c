import test_tabs { css, open_tab }

with test_tabs

test "the page opens on twelve chefs of four raccoons each" {
  tab = open_tab("/")
  expect tab.count(css(".chef")) == 12 and tab.count(css(".chef .raccoon")) == 48
  expect tab.texts(css("#chef-10 .sign text")) == ["1", "Tall Paul's", "54 points"]
}
