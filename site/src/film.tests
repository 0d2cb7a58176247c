// What waits for a new scene to be acted, and when buns begin to count toward the lanes.
import test_tabs { BrowserTab, css, wait }
import ./helpers { feed, ids_from_the_left, news, open_window, play_out }

with test_tabs

const icebox_news = "Sudden hats at Al's Alibi! Tall Paul's leads with 75 points."

fn by_points() -> Text { css(".sorter button", text: "Points") }
fn is_blank(tab: BrowserTab) -> Bool { news(tab) == "" and tab.count(css(".sign .rank")) == 0 }
fn is_told(tab: BrowserTab) -> Bool { news(tab) != "" and tab.count(css(".sign .rank")) == 12 }

test "the news and the ranks are blank until Al's Alibi is four hats, and don't wait for the walk" {
  set_time_limit(2m)
  tab = open_window()
  play_out(tab, "The Pantry")
  lanes = ids_from_the_left(tab)
  tab.click(each("Next", "Play", "The Icebox"))
  expect tab.texts(css(".remark")) == ["“My list says that there should be a ham here.”"]
  expect tab.count(css(".file li")) == 4 and tab.count(css(".race .mark text")) == 48
  var glances = 0
  while tab.count(css("#chef-0 .hat")) < 4 {
    expect is_blank(tab) and glances < 60
    wait(50ms)
    glances += 1
  }

  expect news(tab) == icebox_news and tab.texts(css("#chef-0 .rank")) == ["6"]
  expect is_told(tab) and glances > 30 and ids_from_the_left(tab) == lanes
}

test "they wait in a scene where nobody falls, and when the projector changes the scene" {
  tab = open_window()
  expect is_told(tab)
  tab.click("Play")
  expect is_blank(tab)
  wait(4900ms)
  expect is_told(tab)
  wait(200ms)
  expect is_blank(tab)
}

test "a change of order or buns shows them at once, and they stay through the fall" {
  set_time_limit(2m)
  tab = open_window()
  play_out(tab, "The Pantry")
  tab.click("Tall Paul's")
  tab.click("Give Stilts a bun")
  tab.click("Next")
  wait(200ms)
  expect is_blank(tab)
  tab.click(each("Peril", "Give Stilts a bun", "Take a bun back from Stilts", "Confiscate 1 bun"))
  expect news(tab) == icebox_news and is_told(tab) and tab.count(css("#chef-0 .hat")) == 0
  tab.click(by_points())
  wait(1s)
  expect is_told(tab)
}

test "a press that changes nothing neither shows them nor hides them" {
  set_time_limit(2m)
  tab = open_window()
  play_out(tab, "The Pantry")
  tab.click("Tall Paul's")
  feed(tab, "Stilts", 9)
  tab.click("Tall Paul's at The Pantry, rank 1")
  expect is_told(tab)
  tab.click("Next")
  for button in [by_points(), "Give Stilts a bun", "Take a bun back from Ladder"] {
    tab.press_in(button, "enter")
    expect is_blank(tab)
  }
}

test "with less motion, they show as soon as the chefs have cut to their places" {
  set_time_limit(2m)
  tab = open_window()
  play_out(tab, "The Pantry")
  tab.set_reduced_motion(true)
  tab.click("Next")
  expect is_blank(tab) and tab.count(css("#chef-0 .hat")) == 0
  wait(60ms)
  expect news(tab) == icebox_news and is_told(tab) and tab.count(css("#chef-0 .hat")) == 4
}

test "nothing moves up or down as the news goes and comes back" {
  set_time_limit(3m)
  tab = open_window()
  play_out(tab, "The Pantry")
  tab.set_reduced_motion(true)
  for width in [320, 390, 450, 768, 950, 1280] {
    tab.resize(width, 1000)
    tab.click("The Pantry")
    wait(100ms)
    top = tab.bounding_box(css(".chart")).y
    tab.click("Next")

    // The chart may scroll sideways to the fall, inside its scroller.
    waiting = tab.bounding_boxes(css(".remark, .scroller"))
    expect is_blank(tab) and tab.bounding_box(css(".chart")).y == top
    wait(100ms)
    expect is_told(tab) and tab.bounding_boxes(css(".remark, .scroller")) == waiting
    expect tab.bounding_box(css(".chart")).y == top
  }
}

fn crowned(tab: BrowserTab) -> List<Text> { tab.texts(css(".chef:has(.rosette) .name")) }

test "nobody has the rosette until Tall Paul's is four hats, and it comes in the news's frame" {
  set_time_limit(2m)
  tab = open_window(1440, 900)
  play_out(tab, "The Bins")
  tab.click("Next")
  expect tab.texts(css("#chef-10 .figure")) == ["100 points"]
  var glances = 0
  while tab.count(css("#chef-10 .hat")) < 4 {
    expect is_blank(tab) and crowned(tab).is_empty() and glances < 60
    wait(50ms)
    glances += 1
  }

  expect news(tab) == "Sudden hats at Tall Paul's! Ringtail Room wins with 94 points."
  expect crowned(tab) == ["Ringtail Room"] and glances > 5
}

test "a change of order before the fall shows the rosette and the news at once" {
  set_time_limit(2m)
  tab = open_window(1440, 900)
  play_out(tab, "The Bins")
  tab.click("Next")
  tab.click(by_points())
  expect is_blank(tab) and crowned(tab).is_empty()
  tab.click("Peril")
  expect is_told(tab) and crowned(tab) == ["Ringtail Room"] and tab.count(css("#chef-10 .hat")) == 0
}

test "the rosette follows the buns with the news, even to a winner that's still hats" {
  set_time_limit(2m)
  tab = open_window(1440, 900)
  play_out(tab, "The Bins")
  tab.click("Next")
  tab.press_in("Ringtail Room", "enter")
  tab.click("Give Plié a bun")
  expect news(tab).ends_with("Five Fingers wins with 90 points.")
  expect crowned(tab) == ["Five Fingers"]
  wait(5s)
  tab.click("Confiscate 1 bun")
  expect news(tab).ends_with("Ringtail Room wins with 94 points.")
  expect crowned(tab) == ["Ringtail Room"] and tab.count(css("#chef-9 .hat")) == 4
}

test "the news compares a scene with the one before it in the script, however it was reached" {
  set_time_limit(2m)
  tab = open_window(has_less_motion: true)
  tab.click(each("The Door", "The Icebox", "The Pie Case"))
  wait(100ms)
  tab.click("The Griddle")
  wait(100ms)
  expect news(tab)
    == "Sudden hats at Bandit's Rest and One Guy Grill! Tall Paul's leads with 82 points."
}

test "a chef keeps its lane while it's fed, and takes its new one once it's let go" {
  set_time_limit(2m)
  tab = open_window(1440)
  tab.click("Food stolen")
  wait(3s)
  tab.click("Washed Grape")
  before = tab.bounding_box("Give Sudsy a bun")
  feed(tab, "Sudsy", 4)
  wait(4s)
  expect tab.attribute(css("#chef-11"), "transform") == "translate(1430 490)"
  expect tab.bounding_box("Give Sudsy a bun") == before
  tab.click(each("Close", "Washed Grape", "Honest Human"))
  wait(4s)
  expect tab.attribute(css("#chef-11"), "transform") == "translate(154 490)"
}

test "a chef that's still held takes its lane when the scene, the order or all the buns go" {
  tab = open_window()
  tab.click("Food stolen")
  tab.click("Washed Grape")
  feed(tab, "Sudsy", 7)
  tab.click(each("Next", "Play", "Peril"))
  wait(4s)
  expect tab.attribute(css("#chef-11"), "transform") == "translate(154 490)"
  tab.click("The Door")
  tab.click("Confiscate 7 buns")
  wait(4s)
  expect tab.attribute(css("#chef-11"), "transform") == "translate(1430 490)"
}

test "the best chef still standing gets a rosette, at the end and not before" {
  tab = open_window()
  play_out(tab, "The Bins")
  expect tab.count(css(".rosette")) == 0
  tab.click("Next")
  wait(5s)
  expect tab.count(css(".rosette")) == 1 and tab.count(css("#chef-9 .rosette")) == 1
}
