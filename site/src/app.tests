import test_tabs { css, wait }
import ./helpers { open_window, play_out }

with test_tabs

test "the page opens on twelve chefs of four raccoons each" {
  tab = open_window()
  expect tab.count(css(".chef")) == 12 and tab.count(css(".chef .raccoon")) == 48
  expect tab.texts(css("#chef-10 .sign text")) == ["1", "Tall Paul's", "54 points"]
}

test "the opening title gives way to the iris, and to the next scene" {
  tab = open_window()
  expect tab.count(css(".opening")) == 1
  tab.hover("Loose Lid")
  expect tab.count(css(".opening")) == 0
  tab.click("Next")
  expect tab.count(css(".opening")) == 0
}

test "only the guide's last example has fallen" {
  tab = open_window()
  expect tab.count(css(".guide .hat")) == 4
    and tab.count(css(".guide article:last-child .hat")) == 4
}

test "the best chef still standing gets a rosette, at the end and not before" {
  tab = open_window()
  play_out(tab, "The Bins")
  expect tab.count(css(".rosette")) == 0
  tab.click("Next")
  wait(5s)
  expect tab.count(css(".rosette")) == 1 and tab.count(css("#chef-9 .rosette")) == 1
}

test "the flicker has a switch, and starts off for someone who wants less motion" {
  is_reduced = each(false, true)
  tab = open_window(has_less_motion: is_reduced)
  expect (tab.count(css(".flicker")) == 0) == is_reduced
  tab.click("Flicker")
  expect (tab.count(css(".flicker")) == 1) == is_reduced
}

test "random use breaks nothing and loses no raccoon" {
  set_time_limit(2m)
  tab = open_window()
  tab.run_random_steps(120)
  expect tab.count(css(".chef .raccoon")) == 48
}
