import test_tabs { css, open_tab, wait }
import ./helpers { scene_shown }

with test_tabs

test "Next and Back step through the inspection, and stop at its ends" {
  tab = open_tab("/")
  expect tab.is_disabled("Back")
  for _ in 0..7 { tab.click("Next") }
  expect tab.is_disabled("Next")
  expect tab.texts(css(".caption p")) == [
    "“What a small, cold hand. Do have a mint.”",
    "Sudden hats at Tall Paul's! Ringtail Room wins with 94 points.",
  ]
  tab.click("Back")
  expect scene_shown(tab) == "The Bins"
}

test "the film plays to its end and stops, and can be replayed" {
  tab = open_tab("/")
  tab.click("Play")
  expect scene_shown(tab) == "The Sink"
  wait(5s)
  expect scene_shown(tab) == "The Pantry"
  wait(40s)
  expect scene_shown(tab) == "The Handshake"
  tab.click("Replay")
  expect scene_shown(tab) == "The Door" and tab.is_visible("Pause")
}

test "pausing or choosing a scene stops the projector" {
  (button, scene) = each(
    ("Pause", "The Sink"),
    ("Next", "The Pantry"),
    ("The Bins", "The Bins"),
    ("The Sink", "The Sink"),
  )
  tab = open_tab("/")
  tab.click("Play")
  tab.click(button)
  wait(20s)
  expect scene_shown(tab) == scene and tab.is_visible("Play")
}

test "a sign gives the rank and the figure for the chosen order" {
  tab = open_tab("/")
  tab.click("The Handshake")
  sign = css("#chef-9 .sign text")
  expect tab.texts(sign) == ["3", "Ringtail Room", "94 points"]
  tab.click("Food stolen")
  expect tab.texts(sign) == ["2", "Ringtail Room", "66 oz stolen"]
  tab.click("Peril")
  expect tab.texts(sign) == ["5", "Ringtail Room", "0.2 oz to spare"]
  tab.click("Longest knees")
  expect tab.texts(sign) == ["5", "Ringtail Room", "23 in the knees"]
  tab.click("A to Z")
  expect tab.texts(sign) == ["Ringtail Room", "94 points"]
}
