import test_tabs { css }
import ./helpers { is_between_edges, is_clear_of_card, open_window }

with test_tabs

test "a raccoon that's picked in the notebook isn't left behind another chef's card" {
  tab = open_window(1280, 900, has_less_motion: true)
  tab.click("Tall Paul's")
  tab.click("Follow Clatter")
  expect is_between_edges(tab, ".halo") and is_clear_of_card(tab, ".halo")
}

test "a followed chef doesn't fade, which would show the one in the iris through its tag" {
  tab = open_window()
  tab.click("Follow Clatter")
  tab.click("Tall Paul's")
  expect tab.count(css("#chef-6.upstaged")) == 0 and tab.count(css(".upstaged")) == 10
  tab.click("Follow Clatter")
  expect tab.count(css(".upstaged")) == 11
}

test "following another raccoon moves the tag, and following it again takes the tag off" {
  tab = open_window()
  tab.click("Follow Clatter")
  tab.click("Tall Paul's")
  tab.click(css(".title-card .knees [aria-pressed]"))
  expect tab.texts(css(".name-tag")) == ["Ladder"]
  tab.click(css(".title-card .knees [aria-pressed]"))
  expect tab.count(css(".name-tag")) == 0
}
