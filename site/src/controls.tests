import test_tabs { css, wait }
import ./helpers { boxes, ids_from_the_left, open_window, play_out, scene_shown }
import ./ranking { Order }

with test_tabs

test "Next and Back step through the inspection, and stop at its ends" {
  tab = open_window()
  expect tab.is_disabled("Back")
  for _ in 0..7 { tab.click("Next") }
  expect tab.is_disabled("Next")
  wait(5s)
  expect tab.texts(css(".caption p")) == [
    "“What a small, cold hand. Do have a mint.”",
    "Sudden hats at Tall Paul's! Ringtail Room wins with 94 points.",
  ]
  tab.click("Back")
  expect scene_shown(tab) == "The Bins"
}

test "the film plays to its end and stops, and can be replayed" {
  set_time_limit(2m)
  tab = open_window()
  tab.click("Play")
  expect scene_shown(tab) == "The Sink"
  wait(5s)
  expect scene_shown(tab) == "The Pantry"
  wait(40s)
  expect scene_shown(tab) == "The Handshake"
  tab.click("Replay")
  expect scene_shown(tab) == "The Door" and tab.is_visible("Pause")
}

test "pausing or choosing a scene stops the projector" {
  (button, scene) = each(
    ("Pause", "The Sink"),
    ("Next", "The Pantry"),
    ("The Bins", "The Bins"),
    ("The Sink", "The Sink"),
  )
  tab = open_window()
  tab.click("Play")
  tab.click(button)
  wait(20s)
  expect scene_shown(tab) == scene and tab.is_visible("Play")
}

test "a sign gives the rank and the figure for the chosen order" {
  tab = open_window()
  play_out(tab, "The Handshake")
  sign = css("#chef-9 .sign text")
  expect tab.texts(sign) == ["3", "Ringtail Room", "94 points"]
  tab.click("Food stolen")
  expect tab.texts(sign) == ["2", "Ringtail Room", "66 oz stolen"]
  tab.click("Peril")
  expect tab.texts(sign) == ["5", "Ringtail Room", "0.2 steps to spare"]
  tab.click("Longest knees")
  expect tab.texts(sign) == ["5", "Ringtail Room", "23 in the knees"]
  tab.click("A to Z")
  expect tab.texts(sign) == ["Ringtail Room", "94 points"]
}

test "the words fit inside every sign, in every order, on a small screen or a large one" {
  set_time_limit(2m)
  tab = open_window(each(390, 1280, 1920), 1000, has_less_motion: true)
  tab.click("The Handshake")
  tab.click("Peril")
  wait(100ms)
  figures = ids_from_the_left(tab).flat_map(id => tab.texts(css("#chef-{id} .figure")))
  expect figures[0] == "4.4 steps too far" and figures[11] == "23.0 steps to spare"
  for order in Order.all {
    tab.click(css(".sorter button", text: order.label))
    wait(100ms)
    frames = boxes(tab, ".sign rect")
    for at, words in boxes(tab, ".sign .figure") {
      expect frames[at].x + 2.0 < words.x
      expect words.x + words.width < frames[at].x + frames[at].width - 2.0
    }
  }
}
