import test_tabs { css }
import ./helpers { open_window }

with test_tabs

test "the page opens on twelve chefs of four raccoons each" {
  tab = open_window()
  expect tab.count(css(".chef")) == 12 and tab.count(css(".chef .raccoon")) == 48
  expect tab.texts(css("#chef-10 .sign text")) == ["1", "Tall Paul's", "54 points"]
}

test "random use breaks nothing and loses no raccoon" {
  set_time_limit(2m)
  tab = open_window()
  tab.run_random_steps(120)
  expect tab.count(css(".chef .raccoon")) == 48
}
