import test_tabs { BrowserTab, css, wait }
import ./cast
import ./helpers {
  center, ending, feed, finishers, held_card_title, is_in_window, mark_at, open_window, scene_shown,
}
import ./scenes { Scene }

with test_tabs

// A diner's row in each scene, counting from 1, as the browser has placed its marks.
fn rows(tab: BrowserTab, id: DinerId) -> List<Int> { rows_of(tab, "#line-{id} .mark") }

fn rows_of(tab: BrowserTab, selector: Str) -> List<Int> {
  boxes = tab.bounding_boxes(css(".lines, {selector}"))
  boxes[1..].map(
    mark => 1 + ((center(mark).y - boxes[0].y) / boxes[0].height * 12.0).floor().to_int_clamped()
  )
}

fn ranks(tab: BrowserTab, id: DinerId) -> Text { tab.texts(css("#line-{id} .mark text")).join(" ") }

fn scenes_as_hats(tab: BrowserTab, id: DinerId) -> List<Text> {
  titles = tab.texts(css(".stops li"))
  List
    .filled_by(titles.size, at => at)
    .filter(at => tab.count(css("#line-{id} > {mark_at(Scene.all[at])} .down")) == 1)
    .map(at => titles[at])
}

test "the race begins with twelve marks, and two that tie have a rank but not a row in common" {
  tab = open_window()
  expect tab.count(css(".race .mark")) == 12 and tab.texts(css(".stops li")) == ["The Door"]
  expect (rows(tab, 3), ranks(tab, 3)) == ([3], "3")
  expect (rows(tab, 6), ranks(tab, 6)) == ([4], "3")
  expect tab.texts(css(".race .start"))[..4]
    == ["Tall Paul's", "Bandit's Rest", "Dave's, Really", "Loose Lid"]
}

test "the race runs to the furthest scene reached, through going back and Replay" {
  tab = open_window()
  tab.click("The Icebox")
  tab.click("The Sink")
  expect tab.count(css(".race .mark")) == 48
  expect tab.texts(css(".stops li")) == ["The Door", "The Sink", "The Pantry", "The Icebox"]
  expect tab.texts(css(".stops [aria-current=true]")) == ["The Sink"]
  tab.click("The Handshake")
  tab.click("Replay")
  expect tab.count(css(".race .mark")) == 96
  expect tab.texts(css(".stops [aria-current=true]")) == ["The Door"]
}

test "the race grows as the film plays" {
  tab = open_window()
  tab.click("Play")
  expect tab.count(css(".race .mark")) == 24
  wait(5s)
  expect tab.count(css(".race .mark")) == 36
}

test "Al's Alibi's line runs through its rows, with two hats" {
  tab = open_window()
  tab.click("The Handshake")
  expect rows(tab, 0) == [6, 7, 7, 6, 6, 6, 7, 7]
  expect tab.attribute(css("#line-0 .thread"), "points")
    == "-0.5,5 0,5 1,6 2,6 3,5 4,5 5,5 6,6 7,6 7.5,6"
  expect scenes_as_hats(tab, 0) == ["The Icebox", "The Griddle"]
}

test "from A to Z, every line is flat and no mark has a rank" {
  tab = open_window()
  tab.click("The Handshake")
  expect tab.count(css(".race .mark text")) == 96
  tab.click("A to Z")
  for id in 0..12 { expect rows(tab, id) == List.filled(8, id + 1) }
  expect tab.count(css(".race .mark text")) == 0
}

test "a bun changes the race at once, though the chef keeps its lane" {
  tab = open_window()
  for button in ["The Handshake", "Food stolen"] { tab.click(button) }
  tab.press_in("Tall Paul's", "enter")
  expect ranks(tab, 10) == "4 4 3 2 2 3 4 4"
  tab.click("Give Ladder a bun")
  expect (ranks(tab, 10), rows(tab, 10)) == ("2 2 3 1 2 3 4 4", [2, 3, 3, 2, 2, 3, 4, 4])
  expect scenes_as_hats(tab, 10) == ["The Pie Case", "The Bins", "The Handshake"]
}

test "three buns for Dumpling leave Al's Alibi's line with no hats" {
  tab = open_window()
  tab.click("The Pie Case")
  tab.press_in("Al's Alibi", "enter")
  expect scenes_as_hats(tab, 0).size == 2
  feed(tab, "Dumpling", 3)
  expect scenes_as_hats(tab, 0).is_empty()
}

test "the open file's line stands out, and so does one that's pointed at" {
  tab = open_window()
  tab.click("The Handshake")
  (open, pointed) = (css(".race .open .start"), css(".race .pointed .start"))
  tab.hover("Five Fingers at The Handshake, rank 4")
  expect tab.texts(open) == ["Al's Alibi"] and tab.texts(pointed) == ["Five Fingers"]

  // Tall Paul's line is alone in the top row, halfway from The Pie Case to The Bins.
  race = tab.bounding_box(css(".lines"))
  tab.point_at(css(".lines"), race.width * 6.0 / 8.0, race.height / 24.0)
  expect tab.texts(pointed) == ["Tall Paul's"]
  tab.click("The file on Ringtail Room")
  tab.hover("Replay")
  expect tab.texts(open) == ["Ringtail Room"] and tab.count(pointed) == 0
}

test "Tab goes down the names, and along the marks of the open file" {
  tab = open_window()
  tab.click("The Sink")
  tab.focus("The file on Tall Paul's")
  tab.press("tab")
  expect tab.is_focused("The file on Bandit's Rest")
  for key in ["enter", "tab", "tab", "tab"] { tab.press(key) }
  expect tab.is_focused("The file on Dave's, Really")
  for key in ["shift+tab", "shift+tab"] { tab.press(key) }
  expect tab.is_focused("Bandit's Rest at The Door, rank 2")
  tab.press("enter")
  expect scene_shown(tab) == "The Door" and held_card_title(tab) == "Bandit's Rest"
  expect tab.is_focused("Close") and is_in_window(tab, ".chart", 1280, 800)
}

test "at any width, the case files fit, and no mark or name covers another" {
  set_time_limit(2m)
  tab = open_window(has_less_motion: true)
  tab.click("The Handshake")
  for width in [320, 390, 600, 601, 768, 980, 981, 1100, 1101, 1920] {
    tab.resize(width, 800)
    expect not tab.overflows_horizontally(css("html, .file li, .stops span, .race .name"))
    buttons = tab.bounding_boxes(css(".race button"))
    for at, one in buttons {
      expect one.width >= 24.0 and one.height >= 24.0
      expect buttons[..at].all(other => center(one).distance(center(other)) >= 24.0)
    }
  }
}

const final_lineup: List<Text> = [
  "Tall Paul's",
  "Chez Poubelle",
  "Ringtail Room",
  "Five Fingers",
  "Bandit's Rest",
  "Midnight Oil",
  "Al's Alibi",
  "Dave's, Really",
  "Loose Lid",
  "One Guy Grill",
  "Washed Grape",
  "Honest Human",
]

fn finish_name(name: Str) -> Text { css(".race .finish", text: name) }

// Whose name each of the race's rosettes is beside, and its row, counting from 1.
fn rosettes(tab: BrowserTab) -> List<(Text, Int)> {
  rows = rows_of(tab, ".race .prize")
  names = tab.texts(css(".race .finish:has(.prize)"))
  expect names.size == rows.size
  List.filled_by(rows.size, at => (names[at], rows[at]))
}

test "each line is named at its finish too, and that name opens the file" {
  tab = open_window(1440, 900, has_less_motion: true)
  tab.click("The Handshake")
  expect finishers(tab) == final_lineup and rosettes(tab) == [("Ringtail Room", 3)]
  expect tab.texts(css(".race [aria-description='Won the day']")) == ["Ringtail Room"]
  expect tab.texts(css(".race .start"))[..4]
    == ["Tall Paul's", "Bandit's Rest", "Dave's, Really", "Loose Lid"]
  tab.click(finish_name("Ringtail Room"))
  expect ending(tab) == "Won the day with 94 points."
  tab.click(finish_name("Tall Paul's"))
  expect ending(tab) == "Finished as hats, with 100 points."
  tab.hover(finish_name("Loose Lid"))
  expect tab.texts(css(".race .open .name")) == ["Tall Paul's", "Tall Paul's"]
  expect tab.texts(css(".race .pointed .name")) == ["Loose Lid", "Loose Lid"]
}

test "the names at the finish follow the order, and the buns of a chef that's still held" {
  tab = open_window(1440, 900, has_less_motion: true)
  tab.click("The Handshake")
  tab.click("Food stolen")
  expect finishers(tab)[..4] == ["Five Fingers", "Ringtail Room", "Chez Poubelle", "Tall Paul's"]
  expect rosettes(tab) == [("Ringtail Room", 2)]
  tab.press_in("Tall Paul's", "enter")
  feed(tab, "Ladder", 4)
  expect finishers(tab)[..4] == ["Five Fingers", "Ringtail Room", "Tall Paul's", "Chez Poubelle"]
  tab.click("A to Z")
  expect rosettes(tab) == [("Ringtail Room", 10)]
  expect finishers(tab) == final_lineup.sorted()
    and finishers(tab) == tab.texts(css(".race .start"))
}

test "however far the day has gone, each name at the finish is at the end of its own line" {
  set_time_limit(3m)
  (width, order) = each((320, "Food stolen"), (1440, "Peril"))
  tab = open_window(width, 900, has_less_motion: true)
  tab.click(order)
  for scene in Scene.all {
    tab.click(scene.title)
    tab.click("The Door")
    names = tab.bounding_boxes(css(".race .finish"))
    marks = tab.bounding_boxes(css(".lines li > {mark_at(scene)}"))
    threads = tab.bounding_boxes(css(".race .thread"))
    expect names.size == 12 and tab.count(css(".race .mark")) == 12 * (Int(scene) + 1)
    for at, name in names {
      expect name.y == marks[at].y and name.x >= marks[at].x + marks[at].width - 0.1
      expect name.x.is_near(threads[at].x + threads[at].width, 0.1)
    }

    for id, diner in cast.diners { expect tab.texts(css("#line-{id} .finish")) == [diner.name] }
  }
}

test "a phone has only the names at the finish, each of them whole and clear of the marks" {
  set_time_limit(2m)
  width = each(390, 320)
  tab = open_window(width, has_less_motion: true, has_touch_screen: true)
  tab.click("The Handshake")
  expect finishers(tab) == final_lineup and tab.count(css(".race .name")) == 12
  expect not tab.overflows_horizontally(css("html, .race .name"))
  expect rosettes(tab) == [("Ringtail Room", 3)]
  (prize, winner) = (tab.bounding_box(css(".prize")), tab.bounding_box(css("#line-9 .finish")))
  expect prize.width >= 16.0 and prize.x + prize.width <= winner.x + winner.width
  marks = tab.bounding_boxes(css(".race .mark"))
  for name in tab.bounding_boxes(css(".race .name")) {
    expect name.x + name.width <= F64(width)
    expect marks.all(mark => mark.x + mark.width <= name.x + 0.1)
  }

  // Without a pause, a tap that lands where the last press did counts as a double press.
  wait(1s)
  tab.tap(finish_name("Bandit's Rest"))
  expect ending(tab) == "Finished as hats, with 88 points."
}

test "Tab stops once at each diner, down the leftmost names, and a resize keeps the focus" {
  set_time_limit(2m)
  tab = open_window(1440, 900, has_less_motion: true)
  tab.click("The Handshake")
  starters = tab.texts(css(".race .start"))
  tab.focus("The file on Tall Paul's")
  for (width, names) in [(390, final_lineup), (1440, starters)] {
    tab.resize(width, 900)
    expect tab.count(css(".race .name:focus")) == 1
    tab.focus("The file on Tall Paul's")

    // That's twelve names, and the eight marks of the open file.
    var stops = List<Text>()
    for _ in 0..20 {
      stops += tab.texts(css(".race .name:focus"))
      tab.press("tab")
    }

    expect stops == names and tab.count(css(".race :focus")) == 0
    tab.focus("The file on Loose Lid")
  }
}

test "on a phone, a name keeps the focus as it changes rows" {
  set_time_limit(2m)
  tab = open_window(390)
  name = "The file on {each("Loose Lid", "Five Fingers")}"
  tab.focus(name)
  for _ in 0..7 {
    tab.press("right")
    expect tab.is_focused(name)
  }
}

test "the rosette moves with the buns at once, even from an earlier scene" {
  tab = open_window(1440, 900, has_less_motion: true)
  tab.click("The Handshake")
  tab.click("The Sink")
  tab.press_in("Ringtail Room", "enter")
  tab.click("Give Plié a bun")
  expect rosettes(tab) == [("Five Fingers", 4)]
  tab.click("Confiscate 1 bun")
  expect rosettes(tab) == [("Ringtail Room", 3)] and finishers(tab) == final_lineup
}

test "the names at the start go, and so does their room, at 600 px and not before" {
  tab = open_window(601)
  expect tab.count(css(".race .start")) == 12 and tab.bounding_box(css(".race")).x > 144.0
  tab.resize(600, 800)
  expect tab.count(css(".race .start")) == 0 and tab.bounding_box(css(".race")).x < 10.0
}
