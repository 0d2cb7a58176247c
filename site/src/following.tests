// Whoever is held or followed has to stay in sight.
import random
import test_tabs { BoundingBox, BrowserTab, css, wait }
import ./cast
import ./helpers {
  bars_of, held_card_title, ids_from_the_back, ids_from_the_left, is_between_edges,
  is_clear_of_card, is_in_window, news, open_window, scroll_page, top_of,
}
import ./ranking { Order }
import ./scenes { Scene }

with test_tabs

test "on a phone, a held chef doesn't walk out of the picture" {
  tab = open_window(390, 900)
  tab.tap("Tall Paul's")
  tab.tap("A to Z")
  for _ in 0..10 {
    wait(250ms)
    expect is_between_edges(tab, bars_of(10)) and is_clear_of_card(tab, bars_of(10))
  }
}

test "a raccoon that's picked in the notebook isn't left behind another chef's card" {
  tab = open_window(1280, 900, has_less_motion: true)
  tab.click("Tall Paul's")
  tab.click("Follow Clatter")
  expect is_between_edges(tab, ".halo") and is_clear_of_card(tab, ".halo")
}

test "whoever was last held or followed is lit and in sight, in each scene and order" {
  set_time_limit(3m)
  tab = open_window(each(320, 768, 1280), 900, has_less_motion: true)
  for id, diner in cast.diners {
    // Each is picked while the one before is still held or followed.
    if id % 2 == 0 {
      tab.press_in(css("#question-{id}"), "enter")
    } else {
      name = diner.crew[id / 2 % 4].name
      tab.type("Search the notebook", name)
      wait(1s)
      tab.press_in("Follow {name}", "enter")
    }

    for button in [Scene.all[(id + 1) % 8].title, Order.all[(id + 1) % 5].label] {
      tab.press_in(css(".strip button, .sorter button", text: button), "enter")
      wait(100ms)
      expect is_between_edges(tab, bars_of(id)) and is_clear_of_card(tab, bars_of(id))
      expect tab.count(css("#chef-{id}.upstaged")) == 0
    }
  }
}

test "Hamlet's chef and its sign are in front in every frame of a shuffle" {
  set_time_limit(2m)
  tab = open_window()
  for button in ["Al's Alibi", css(".title-card .knees [aria-pressed]"), "Close", "A to Z"] {
    tab.click(button)
  }

  for _ in 0..45 {
    expect ids_from_the_back(tab) == [1, 2, 3, 4, 5, 6, 7, 8, 9, 10, 11, 0]
    wait(50ms)
  }

  expect tab.texts(css(".name-tag")) == ["Hamlet"] and ids_from_the_left(tab)[0] == 0
}

test "a followed chef doesn't fade, which would show the one in the iris through its tag" {
  tab = open_window()
  tab.click("Follow Clatter")
  tab.click("Tall Paul's")
  expect tab.count(css("#chef-6.upstaged")) == 0 and tab.count(css(".upstaged")) == 10
  tab.click("Follow Clatter")
  expect tab.count(css(".upstaged")) == 11
}

fn follow_from_notebook(tab: BrowserTab, name: Str, is_touch: Bool = false) {
  tab.type("Search the notebook", name)
  wait(1s)
  button = css(".ledger [aria-label='Follow {name}']")
  if is_touch { tab.tap(button) } else { tab.click(button) }
}

test "Odette is in the window from The Door to her win" {
  set_time_limit(3m)
  (width, height, is_touch) = each((1440, 900, false), (390, 844, true))
  tab = open_window(width, height)
  follow_from_notebook(tab, "Odette", is_touch: is_touch)
  if is_touch { tab.tap("Play") } else { tab.click("Play") }
  for _ in 0..35 {
    expect is_in_window(tab, ".name-tag", width, height)
    wait(1s)
  }

  expect news(tab) == "Sudden hats at Tall Paul's! Ringtail Room wins with 94 points."
  expect is_in_window(tab, ".news", width, height)
  expect is_in_window(tab, "#chef-9 .rosette", width, height)
}

test "on a phone's side, Follow shows the chart's whole height, though the caption doesn't fit" {
  tab = open_window(844, 390)
  follow_from_notebook(tab, "Odette", is_touch: true)
  expect is_in_window(tab, ".scroller", 844, 390) and top_of(tab, ".caption") < 0.0
}

test "Follow in the notebook goes up to a chef that's held, and on its card moves nothing" {
  tab = open_window(1440, 900)
  tab.click("Al's Alibi")
  follow_from_notebook(tab, "Alphonse")
  expect is_in_window(tab, ".caption, .chart", 1440, 900)
  expect held_card_title(tab) == "Al's Alibi"
  scroll_page(tab, 150.0)
  top = top_of(tab, "html")
  tab.click(css(".title-card [aria-label='Follow Hamlet']"))
  expect tab.texts(css(".name-tag")) == ["Hamlet"] and top_of(tab, "html") == top
}

test "taking a tag off in the notebook doesn't move the page" {
  tab = open_window(1440, 900)
  tab.click("Follow Hamlet")
  scroll_page(tab, top_of(tab, ".ledger"))
  top = top_of(tab, "html")
  tab.click("Follow Hamlet")
  expect tab.count(css(".name-tag")) == 0 and top_of(tab, "html") == top
}

// How much of an element's height is in the window.
fn height_shown(box: BoundingBox, window_height: Int) -> F64 {
  min(box.y + box.height, F64(window_height)) - max(box.y, 0.0)
}

test "in any window, Follow in the notebook shows the raccoon, and all that fits of the rest" {
  set_time_limit(4m)
  tab = open_window(1280, 800, has_less_motion: true)
  var rng = random.new(2)
  for round in 0..36 {
    (width, height) =
      (320 + rng.below(1300), 220 + rng.below(if round % 2 == 0 { 250 } else { 700 }))
    tab.resize(width, height)
    tab.press_in(Scene.all[rng.below(8)].title, "enter")
    wait(100ms)
    row = ".ledger tbody tr:nth-child({1 + rng.below(25)})"
    diner = tab.texts(css("{row} td"))[1]
    held = [none, some(diner), some(cast.diners[rng.below(12)].name)][round % 3]
    if held is some(name) {
      tab.press_in(css(".picture [aria-label=\"{name}\"]"), "enter")
    }

    tab.scroll_by(css(".scroller"), F64(rng.below(1200) - 600), 0.0)
    tab.press_in(css("{row} button"), "enter")

    expect is_in_window(tab, ".name-tag", width, height)
    [panel, chart] =
      tab.bounding_boxes(css("[role=tabpanel], .chart")) else panic("there's no chart")
    with_caption = BoundingBox { ..panel, height: chart.y + chart.height - panel.y }
    for box in [chart, with_caption] {
      expect height_shown(box, height) > min(box.height, F64(height)) - 1.0
    }

    expect held_card_title(tab) == if held == diner { diner } else { "" }
    tab.press("enter")
    tab.press("escape")
  }
}
