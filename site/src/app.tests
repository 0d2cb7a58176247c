import test_tabs { css }
import ./helpers { news, open_window, play_out }

with test_tabs

test "the page opens on twelve chefs of four raccoons each" {
  tab = open_window()
  expect tab.count(css(".chef")) == 12 and tab.count(css(".chef .raccoon")) == 48
  expect tab.texts(css("#chef-10 .sign text")) == ["1", "Tall Paul's", "54 points"]
}

test "random use breaks nothing and loses no raccoon" {
  set_time_limit(2m)
  tab = open_window()
  tab.run_random_steps(120)
  expect tab.count(css(".chef .raccoon")) == 48
}

test "nothing is kept after a reload" {
  tab = open_window(1440, 900)
  for button in ["The Pantry", "Loose Lid", "Give Clatter a bun"] { tab.click(button) }
  for button in [css(".title-card .head [aria-pressed]"), "Peril", "Flicker"] { tab.click(button) }
  expect tab.count(css(".confiscate, .name-tag")) == 2 and not tab.is_checked("Flicker")
  tab.reload()
  expect tab.texts(css(".sorter [aria-pressed=true]")) == ["Points"]
  expect tab.count(css(".confiscate, .name-tag")) == 0 and tab.is_checked("Flicker")
  expect tab.texts(css(".stops li, .file h3")) == ["The Door", "The file on Al's Alibi"]
  expect news(tab) == "Tall Paul's leads with 54 points."
}

test "the example in README.md reads as it's shown" {
  tab = open_window(1440, 900)
  play_out(tab, "The Icebox")
  expect news(tab) == "Sudden hats at Al's Alibi! Tall Paul's leads with 75 points."
  tab.hover("Al's Alibi")
  expect tab.texts(css(".title-card .knees p"))
    == ["Hamlet 20 points, stole 24 oz →", "“The knees had found a ham.”"]
}
