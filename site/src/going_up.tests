// Follow in the notebook, and a mark in the race, take the reader up to the chart.
import random
import test_tabs { BoundingBox, BrowserTab, css, wait }
import ./cast
import ./helpers {
  held_card_title, is_in_window, news, open_window, scene_shown, scroll_page, search_notebook,
  top_of,
}
import ./scenes { Scene }

with test_tabs

fn follow_from_notebook(tab: BrowserTab, name: Str, is_touch: Bool = false) {
  search_notebook(tab, name)
  button = css(".notebook [aria-label='Follow {name}']")
  if is_touch { tab.tap(button) } else { tab.click(button) }
}

test "Odette is in the window from The Door to her win" {
  set_time_limit(3m)
  (width, height, is_touch) = each((1440, 900, false), (390, 844, true))
  tab = open_window(width, height)
  follow_from_notebook(tab, "Odette", is_touch: is_touch)
  if is_touch { tab.tap("Play") } else { tab.click("Play") }
  for _ in 0..35 {
    expect is_in_window(tab, ".name-tag", width, height)
    wait(1s)
  }

  expect news(tab) == "Sudden hats at Tall Paul's! Ringtail Room wins with 94 points."
  expect is_in_window(tab, ".news", width, height)
  expect is_in_window(tab, "#chef-9 .rosette", width, height)
}

test "on a phone's side, Follow shows the chart's whole height, though the caption doesn't fit" {
  tab = open_window(844, 390)
  follow_from_notebook(tab, "Odette", is_touch: true)
  expect is_in_window(tab, ".scroller", 844, 390) and top_of(tab, ".caption") < 0.0
}

test "Follow in the notebook goes up to a chef that's held, and on its card moves nothing" {
  tab = open_window(1440, 900)
  tab.click("Al's Alibi")
  follow_from_notebook(tab, "Alphonse")
  expect is_in_window(tab, ".caption, .chart", 1440, 900)
  expect held_card_title(tab) == "Al's Alibi"
  scroll_page(tab, 150.0)
  top = top_of(tab, "html")
  tab.click(css(".title-card [aria-label='Follow Hamlet']"))
  expect tab.texts(css(".name-tag")) == ["Hamlet"] and top_of(tab, "html") == top
}

test "taking a tag off in the notebook doesn't move the page" {
  tab = open_window(1440, 900)
  tab.click("Follow Hamlet")
  scroll_page(tab, top_of(tab, ".notebook"))
  top = top_of(tab, "html")
  tab.click("Follow Hamlet")
  expect tab.count(css(".name-tag")) == 0 and top_of(tab, "html") == top
}

// How much of an element's height is in the window.
fn height_shown(box: BoundingBox, window_height: Int) -> F64 {
  min(box.y + box.height, F64(window_height)) - max(box.y, 0.0)
}

test "in any window, Follow in the notebook shows the raccoon, and all that fits of the rest" {
  set_time_limit(4m)
  tab = open_window(1280, 800, has_less_motion: true)
  var rng = random.new(2)
  for round in 0..36 {
    (width, height) =
      (320 + rng.below(1300), 220 + rng.below(if round % 2 == 0 { 250 } else { 700 }))
    tab.resize(width, height)
    tab.press_in(Scene.all[rng.below(8)].title, "enter")
    wait(100ms)
    row = ".notebook tbody tr:nth-child({1 + rng.below(25)})"
    diner = tab.texts(css("{row} td"))[1]
    held = [none, some(diner), some(cast.diners[rng.below(12)].name)][round % 3]
    if held is some(name) {
      tab.press_in(css(".picture [aria-label=\"{name}\"]"), "enter")
    }

    tab.scroll_by(css(".scroller"), F64(rng.below(1200) - 600), 0.0)
    tab.press_in(css("{row} button"), "enter")

    expect is_in_window(tab, ".name-tag", width, height)
    [panel, chart] =
      tab.bounding_boxes(css("[role=tabpanel], .chart")) else panic("there's no chart")
    with_caption = BoundingBox { ..panel, height: chart.y + chart.height - panel.y }
    for box in [chart, with_caption] {
      expect height_shown(box, height) > min(box.height, F64(height)) - 1.0
    }

    expect held_card_title(tab) == if held == diner { diner } else { "" }
    tab.press("enter")
    tab.press("escape")
  }
}

fn held_and_open(tab: BrowserTab) -> List<Text> {
  tab.texts(css(".title-card.held h2, .race .open .finish"))
}

test "a mark goes to its scene, pauses, holds the chef and brings it into view" {
  set_time_limit(2m)
  (width, height) = each((1280, 800), (390, 800), (844, 390))
  tab = open_window(width, height)
  for button in ["The Handshake", "Replay", "Tall Paul's at The Bins, rank 1"] { tab.click(button) }
  expect is_in_window(tab, "#chef-10", width, height)
  wait(6s)
  expect scene_shown(tab) == "The Bins" and tab.is_visible("Play")
  expect held_and_open(tab) == ["Tall Paul's", "Tall Paul's"]
  expect is_in_window(tab, "#chef-10", width, height)

  // A chef that's held already stays held, and its file opens again.
  tab.click("The file on Loose Lid")
  tab.click("Tall Paul's at The Handshake, rank 1, as hats")
  expect held_and_open(tab) == ["Tall Paul's", "Tall Paul's"]
  expect is_in_window(tab, "#chef-10", width, height) and tab.is_focused("Close")

  // This one is at the far end of the chart.
  tab.click("Honest Human at The Door, rank 10")
  wait(5s)
  expect is_in_window(tab, "#chef-5", width, height)
}
