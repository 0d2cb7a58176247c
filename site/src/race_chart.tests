import test_tabs { BrowserTab, css, open_blank_tab, open_tab, wait }
import ./helpers { center, scene_shown }

with test_tabs

// A diner's row in each scene, counting from 1, as the browser has placed its marks.
fn rows(tab: BrowserTab, id: Int) -> List<Int> {
  boxes = tab.bounding_boxes(css(".lines, #line-{id} .mark"))
  boxes[1..].map(
    mark => 1 + ((center(mark).y - boxes[0].y) / boxes[0].height * 12.0).floor().to_int_clamped()
  )
}

fn ranks(tab: BrowserTab, id: Int) -> Text { tab.texts(css("#line-{id} .mark text")).join(" ") }

fn scenes_as_hats(tab: BrowserTab, id: Int) -> List<Text> {
  titles = tab.texts(css(".stops li"))
  List
    .filled_by(titles.size, at => at)
    .filter(at => tab.count(css("#line-{id} > :nth-child({at + 3}) .down")) == 1)
    .map(at => titles[at])
}

test "the race begins with twelve marks, and two that tie have a rank but not a row in common" {
  tab = open_tab("/")
  expect tab.count(css(".race .mark")) == 12 and tab.texts(css(".stops li")) == ["The Door"]
  expect (rows(tab, 3), ranks(tab, 3)) == ([3], "3")
  expect (rows(tab, 6), ranks(tab, 6)) == ([4], "3")
  expect tab.texts(css(".race .name"))[..4]
    == ["Tall Paul's", "Bandit's Rest", "Dave's, Really", "Loose Lid"]
}

test "the race runs to the furthest scene reached, through going back and Replay" {
  tab = open_tab("/")
  tab.click("The Icebox")
  tab.click("The Sink")
  expect tab.count(css(".race .mark")) == 48
  expect tab.texts(css(".stops li")) == ["The Door", "The Sink", "The Pantry", "The Icebox"]
  expect tab.texts(css(".stops [aria-current=true]")) == ["The Sink"]
  tab.click("The Handshake")
  tab.click("Replay")
  expect tab.count(css(".race .mark")) == 96
  expect tab.texts(css(".stops [aria-current=true]")) == ["The Door"]
}

test "the race grows as the film plays" {
  tab = open_tab("/")
  tab.click("Play")
  expect tab.count(css(".race .mark")) == 24
  wait(5s)
  expect tab.count(css(".race .mark")) == 36
}

test "Al's Alibi's line runs through its rows, with two hats" {
  tab = open_tab("/")
  tab.click("The Handshake")
  expect rows(tab, 0) == [6, 7, 7, 6, 6, 6, 7, 7]
  expect tab.attribute(css("#line-0 .thread"), "points") == "-0.5,5 0,5 1,6 2,6 3,5 4,5 5,5 6,6 7,6"
  expect scenes_as_hats(tab, 0) == ["The Icebox", "The Griddle"]
}

test "from A to Z, every line is flat and no mark has a rank" {
  tab = open_tab("/")
  tab.click("The Handshake")
  expect tab.count(css(".race .mark text")) == 96
  tab.click("A to Z")
  for id in 0..12 { expect rows(tab, id) == List.filled(8, id + 1) }
  expect tab.count(css(".race .mark text")) == 0
}

test "a bun changes the race at once, though the chef keeps its lane" {
  tab = open_tab("/")
  for button in ["The Handshake", "Food stolen"] { tab.click(button) }
  tab.press_in("Tall Paul's", "enter")
  expect ranks(tab, 10) == "4 4 3 2 2 3 4 4"
  tab.click("Give Ladder a bun")
  expect (ranks(tab, 10), rows(tab, 10)) == ("2 2 3 1 2 3 4 4", [2, 3, 3, 2, 2, 3, 4, 4])
  expect scenes_as_hats(tab, 10) == ["The Pie Case", "The Bins", "The Handshake"]
}

test "three buns for Dumpling leave Al's Alibi's line with no hats" {
  tab = open_tab("/")
  tab.click("The Pie Case")
  tab.press_in("Al's Alibi", "enter")
  expect scenes_as_hats(tab, 0).size == 2
  for _ in 0..3 { tab.click("Give Dumpling a bun") }
  expect scenes_as_hats(tab, 0).is_empty()
}

test "the open file's line stands out, and so does one that's pointed at" {
  tab = open_tab("/")
  tab.click("The Handshake")
  (open, pointed) = (css(".race .open .name"), css(".race .pointed .name"))
  tab.hover(css("#line-4 > :last-child"))
  expect tab.texts(open) == ["Al's Alibi"] and tab.texts(pointed) == ["Five Fingers"]

  // Tall Paul's line is alone in the top row, halfway from The Pie Case to The Bins.
  race = tab.bounding_box(css(".lines"))
  tab.point_at(css(".lines"), race.width * 6.0 / 8.0, race.height / 24.0)
  expect tab.texts(pointed) == ["Tall Paul's"]
  tab.click("The file on Ringtail Room")
  tab.hover("Replay")
  expect tab.texts(open) == ["Ringtail Room"] and tab.count(pointed) == 0
}

fn is_in_window(tab: BrowserTab, selector: Str, width: Int, height: Int) -> Bool {
  tab.bounding_boxes(css(selector)).all(box => {
    0.0 <= box.x
      and box.x + box.width <= F64(width)
      and 0.0 <= box.y
      and box.y + box.height <= F64(height)
  })
}

test "a mark goes to its scene, pauses, holds the chef and brings it into view" {
  set_time_limit(2m)
  (width, height) = each((1280, 800), (390, 800), (844, 390))
  tab = open_tab("/")
  tab.resize(width, height)
  for button in ["The Handshake", "Replay", "Tall Paul's at The Bins, rank 1"] { tab.click(button) }
  expect is_in_window(tab, "#chef-10", width, height)
  wait(6s)
  expect scene_shown(tab) == "The Bins" and tab.is_visible("Play")
  expect tab.texts(css(".title-card.held h2, .race .open .name")) == ["Tall Paul's", "Tall Paul's"]
  expect is_in_window(tab, "#chef-10", width, height)

  // A chef that's held already stays held, and its file opens again.
  tab.click("The file on Loose Lid")
  tab.click("Tall Paul's at The Handshake, rank 1, as hats")
  expect tab.texts(css(".title-card.held h2, .race .open .name")) == ["Tall Paul's", "Tall Paul's"]
  expect is_in_window(tab, "#chef-10", width, height) and tab.is_focused("Close")

  // This one is at the far end of the chart.
  tab.click("Honest Human at The Door, rank 10")
  wait(5s)
  expect is_in_window(tab, "#chef-5", width, height)
}

test "Tab goes down the names, and along the marks of the open file" {
  tab = open_tab("/")
  tab.click("The Sink")
  tab.focus("The file on Tall Paul's")
  tab.press("tab")
  expect tab.is_focused("The file on Bandit's Rest")
  for key in ["enter", "tab", "tab", "tab"] { tab.press(key) }
  expect tab.is_focused("The file on Dave's, Really")
  for key in ["shift+tab", "shift+tab"] { tab.press(key) }
  expect tab.is_focused("Bandit's Rest at The Door, rank 2")
  tab.press("enter")
  expect scene_shown(tab) == "The Door"
    and tab.texts(css(".title-card.held h2")) == ["Bandit's Rest"]
  expect tab.is_focused("Close") and is_in_window(tab, ".chart", 1280, 800)
}

test "at any width, the case files fit, and no mark or name covers another" {
  set_time_limit(2m)
  tab = open_blank_tab()
  tab.set_reduced_motion(true)
  tab.visit("/")
  tab.click("The Handshake")
  for width in [320, 390, 600, 601, 768, 980, 981, 1100, 1920] {
    tab.resize(width, 800)
    expect not tab.overflows_horizontally(css("html, .file li, .stops span, .race .name"))
    buttons = tab.bounding_boxes(css(".race button"))
    for at, one in buttons {
      expect one.width >= 24.0 and one.height >= 24.0
      expect buttons[..at].all(other => center(one).distance(center(other)) >= 24.0)
    }
  }
}
