import test_tabs { open_tab, wait }
import ./helpers { scene_shown }

with test_tabs

test "an arrow key moves by one scene, wherever the focus is" {
  tab = open_tab("/")
  tab.click(each("Peril", "The Door", "Loose Lid"))
  for key in ["right", "right", "right", "left"] { tab.press(key) }
  expect scene_shown(tab) == "The Pantry"
}

test "P plays and pauses, but not in the search box" {
  tab = open_tab("/")
  tab.press("p")
  expect tab.is_visible("Pause")
  tab.press("p")
  tab.press_in("Search the notebook", "p")
  expect tab.is_visible("Play")
}

test "the right arrow goes on from the scene that's showing, after the film has left the focused one" {
  tab = open_tab("/")
  tab.click("The Door")
  tab.press("p")
  wait(16s)
  expect scene_shown(tab) == "The Griddle"
  tab.press("right")
  expect scene_shown(tab) == "The Pie Case"
}

test "holding P down starts the film once" {
  tab = open_tab("/")
  tab.key_down("p")
  for _ in 0..9 { tab.key_repeat("p") }
  tab.key_up("p")
  expect scene_shown(tab) == "The Sink" and tab.is_visible("Pause")
}
