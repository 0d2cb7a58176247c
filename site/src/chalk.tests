import test_tabs { css }
import ./helpers { open_window, play_out, verdict }

with test_tabs

test "the plumb line and the card show whose shoulders a fallen stack went past" {
  tab = open_window()
  play_out(tab, "The Pantry")
  tab.hover("Loose Lid")
  expect verdict(tab) == "Toppled: 3.0 steps too far on the shoulders of the belly."
  expect tab.attribute(css("#chef-6 .plumb"), "transform") == "translate(0 -168)"
  expect tab.attribute(css("#chef-6 .plumb path"), "transform") == "translate(-27 0)"
}

test "the plumb line of a standing chef hangs inside the shoulders, on the side that it leans to" {
  tab = open_window()
  play_out(tab, "The Pie Case")
  tab.hover("Al's Alibi")

  // On the feet, which have 17 points: (184 × 24 + 172 × 12 + 166 × 18) / 522 = 18.14.
  expect tab.attribute(css("#chef-0 .plumb"), "transform") == "translate(0 -68)"
  expect tab.attribute(css("#chef-0 .plumb path"), "transform") == "translate(18.2 0)"
}
