import test_tabs { css, open_tab }

with test_tabs

test "an arrow key moves by one scene, wherever the focus is" {
  tab = open_tab("/")
  tab.click(each("Peril", "The Door", "Loose Lid"))
  for key in ["right", "right", "right", "left"] { tab.press(key) }
  expect tab.texts(css("[role=tab][aria-selected=true]")) == ["The Pantry"]
}

test "P plays and pauses, but not in the search box" {
  tab = open_tab("/")
  tab.press("p")
  expect tab.is_visible("Pause")
  tab.press("p")
  tab.press_in("Search the notebook", "p")
  expect tab.is_visible("Play")
}
