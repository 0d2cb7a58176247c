import test_tabs { css }
import ./helpers { open_window }

with test_tabs

test "the opening title gives way to the iris, and to the next scene" {
  tab = open_window()
  expect tab.count(css(".opening")) == 1
  tab.hover("Loose Lid")
  expect tab.count(css(".opening")) == 0
  tab.click("Next")
  expect tab.count(css(".opening")) == 0
}

test "only the guide's last example has fallen" {
  tab = open_window()
  expect tab.count(css(".guide .hat")) == 4
    and tab.count(css(".guide article:last-child .hat")) == 4
}
