// A change of scene leaves the page where it was put, which steady.stet and steady.css see to.
import random
import test_tabs { BrowserTab, css, wait }
import ./helpers { is_in_window, open_window, scene_shown, scroll_page, top_of }
import ./scenes { Scene }

with test_tabs

// Runs the film from The Door to its end, by P or by the right arrow.
fn expect_still_to_the_end(tab: BrowserTab, selector: Str, key: Str) {
  top = top_of(tab, selector)
  for scene in 1..8 {
    if key == "right" or scene == 1 { tab.press(key) }
    expect top_of(tab, selector) == top
    wait(if key == "p" { 5s } else { 100ms })
    expect top_of(tab, selector) == top
  }

  expect scene_shown(tab) == "The Handshake"
}

test "the film doesn't throw the page back down to Hamlet's row in the notebook" {
  set_time_limit(3m)
  tab = open_window(1440, 900)
  tab.click("Follow Hamlet")
  expect is_in_window(tab, ".caption, .chart", 1440, 900)
  expect_still_to_the_end(tab, ".chart", "p")
}

test "nor to the row of any raccoon on the notebook's first page" {
  set_time_limit(2m)
  tab = open_window(1440, 900, has_less_motion: true)
  tab.click(css(".notebook tbody tr:nth-child({each(1..=25)}) button"))
  expect is_in_window(tab, ".caption, .chart", 1440, 900)
  expect_still_to_the_end(tab, ".chart", "right")
}

test "the film doesn't pull a reader of the case files up to the chef that was last held" {
  set_time_limit(3m)
  tab = open_window(1440, 900)
  tab.click("Five Fingers")
  tab.click("Close")
  scroll_page(tab, 1000.0)
  expect_still_to_the_end(tab, "#case-files", each("p", "right"))
  expect tab.is_focused("Five Fingers")
}

// Tab finds everything that can have the focus, including whatever is added later. The case files
// are full from the start, so that they don't grow.
test "whatever has the focus, and wherever the page is, a change of scene leaves it there" {
  set_time_limit(5m)
  (width, height) = each((1440, 900), (390, 844))
  tab = open_window(width, height, has_less_motion: true)
  tab.click("The Handshake")
  tab.focus(css(".sorter button", text: "Points"))

  // The page can't stay at its very foot if the notebook gets shorter.
  lowest = tab.bounding_box(css("html")).height.to_int_clamped() - height - 300
  var rng = random.new(1), presses = 0
  while tab.count(css("main :focus")) == 1 {
    // In these, an arrow doesn't change the scene.
    if tab.count(css(".notebook :is(input, select):focus")) == 0 {
      top = -F64(rng.below(lowest))
      scroll_page(tab, top_of(tab, "html") - top)
      tab.press(if presses / 7 % 2 == 0 { "left" } else { "right" })
      wait(60ms)
      presses += 1
      expect top_of(tab, "html") == top and presses < 200
      expect scene_shown(tab) == Scene.all[(presses % 14 - 7).abs()].title
    }

    tab.press("tab")
  }

  expect presses > 60
}

test "the projector leaves the page wherever it is, however the lists in sight are shuffled" {
  set_time_limit(3m)
  (width, height) = each((1440, 900), (390, 844))
  tab = open_window(width, height, has_less_motion: true)
  tab.click("The Handshake")
  for section in [".chart", ".lines", ".notebook tbody"] {
    tab.click("Replay")
    tab.focus(css(".notebook select"))
    scroll_page(tab, top_of(tab, section) + 100.0)
    top = top_of(tab, "html")
    for _ in 1..8 {
      wait(5s)
      expect top_of(tab, "html") == top
    }
  }
}

test "nor does the chart go sideways to a chef that only has the focus" {
  set_time_limit(2m)
  tab = open_window(390, 844, has_less_motion: true)
  tab.click(css("#question-{each(0..12)}"))
  tab.press("escape")
  tab.scroll_by(css(".scroller"), -2000.0, 0.0)
  left = tab.bounding_box(css(".chart")).x

  // Nobody falls at The Sink.
  for key in ["right", "left"] {
    tab.press(key)
    wait(100ms)
    expect tab.bounding_box(css(".chart")).x == left
  }
}

test "as the case files grow, the notebook stays still for a reader who's among its rows" {
  set_time_limit(2m)
  tab = open_window(1440, 900, has_less_motion: true)
  tab.focus("Follow Hamlet")
  scroll_page(tab, top_of(tab, ".notebook tbody") + 100.0)
  top = top_of(tab, ".notebook")
  for _ in 1..8 {
    tab.press("right")
    wait(100ms)
    expect top_of(tab, ".notebook").is_near(top, 1.0)
  }
}

test "a film that's playing doesn't pull a reader back up from the notebook" {
  tab = open_window()
  tab.click("The Door")
  tab.press("p")
  tab.scroll_by(css(".caption"), 0.0, 900.0)
  wait(6s)
  expect tab.is_focused("The Pantry") and tab.bounding_box(css("html")).y == -900.0
}

test "as the film plays and the open file grows, the notebook stays still for its reader" {
  set_time_limit(2m)
  tab = open_window(each(390, 1280))
  tab.click(each("The Door", "Peril"))
  tab.press("p")
  tab.scroll_by(css(".caption"), 0.0, tab.bounding_box(css(".notebook")).y + 20.0)
  top = tab.bounding_box(css(".notebook")).y
  for _ in 0..3 {
    wait(5s)
    expect tab.bounding_box(css(".notebook")).y.is_near(top, 1.0)
  }
}
