import test_tabs { css }
import ./helpers { open_window }

with test_tabs

test "the flicker has a switch, and starts off for someone who wants less motion" {
  is_reduced = each(false, true)
  tab = open_window(has_less_motion: is_reduced)
  expect (tab.count(css(".flicker")) == 0) == is_reduced
  tab.click("Flicker")
  expect (tab.count(css(".flicker")) == 1) == is_reduced
}
