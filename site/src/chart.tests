import test_tabs { BrowserTab, css, wait }
import ./cast { DinerId }
import ./helpers { ids_from_the_left, number, open_window, play_out, position }
import ./scenes { Scene }

with test_tabs

test "the axis has four steps to a point, from the floor that the chefs stand on" {
  tab = open_window()
  expect tab.texts(css(".tick text")) == ["20", "40", "60", "80", "100"]
  expect position(tab, "#chef-0").1 - number(tab, ".tick:nth-of-type(1) line", "y1") == 80.0
  expect position(tab, "#chef-0").1 - number(tab, ".tick:nth-of-type(5) line", "y1") == 400.0
}

test "in every scene, every raccoon is drawn to the script's figures on the same scales" {
  set_time_limit(2m)
  tab = open_window(has_less_motion: true)
  for scene in Scene.all {
    tab.click(scene.title)
    wait(100ms)
    for id, diner in cast.diners {
      is_down = tab.count(css("#chef-{id} .hat")) == 4
      var x = 0.0, top = 0.0
      for level, part in ["feet", "knees", "belly", "head"] {
        height = 4.0 * F64(diner.crew[level].points[..Int(scene) + 1].sum())
        thefts = diner.thefts.filter(it => it.part.name == part and Int(it.scene) <= Int(scene))
        x += F64(thefts.sum(it => it.ounces) * diner.crew[level].side.sign)
        top += height
        place = if is_down { (F64(level * 24 - 36), -height) } else { (x, -top) }
        expect number(tab, "#chef-{id} .raccoon.{part} .fur", "height") == height
        expect position(tab, "#chef-{id} .raccoon.{part}") == place
        if is_down {
          outline = "#chef-{id} .chalk rect:nth-of-type({level + 1})"
          expect (number(tab, outline, "x"), number(tab, outline, "y")) == (x - 24.0, -top)
        }
      }
    }
  }
}

test "Al leans, tumbles into hats, and later gets up again" {
  tab = open_window()
  tab.click("The Icebox")
  wait(500ms)
  expect tab.count(css("#chef-0 .chalk")) == 0
  wait(1s)
  expect tab.count(css("#chef-0 .chalk")) == 1 and tab.count(css("#chef-0 .hat")) == 0
  wait(1s)
  expect tab.count(css("#chef-0 .hat")) == 4
  tab.click("The Pie Case")
  wait(3s)
  expect tab.count(css("#chef-0 .hat, #chef-0 .chalk")) == 0
}

test "a scramble that's interrupted loses nobody, and ends in the last order asked for" {
  tab = open_window()
  expect ids_from_the_left(tab) == [10, 1, 3, 6, 9, 0, 2, 8, 4, 5, 11, 7]
  for button in ["A to Z", "The Bins", "Peril", "The Sink", "The Handshake", "Food stolen"] {
    tab.click(button)
    wait(300ms)
    expect tab.count(css(".chef .raccoon")) == 48
  }

  wait(4s)
  expect ids_from_the_left(tab) == [4, 9, 2, 10, 1, 0, 8, 7, 6, 3, 11, 5]
}

test "a standing chef wears its total, a teetering one sweats, and a thief holds the goods" {
  tab = open_window()
  play_out(tab, "The Handshake")
  expect tab.texts(css(".chef .total")) == ["78", "73", "90", "58", "84", "66", "94", "62"]
  expect tab.count(css(".chef .apron")) == 8 and tab.count(css(".chef .placard")) == 4
  ids = List.filled_by(12, id => Int(id))
  expect ids.filter(id => tab.count(css("#chef-{id} .sweat")) > 0) == [4, 7, 9]
  expect ids.filter(id => tab.count(css("#chef-{id} .loot")) > 0) == [4, 5, 9]
}

test "the shoulders that are drawn reach 24 ounces each way, by the ruler" {
  tab = open_window()
  expect tab.texts(css(".ruler text")) == ["0", "24", "48", "oz of slip"]
  expect tab.attribute(css(".ruler path:last-of-type"), "d") == "M48 -5v10"
  expect number(tab, "#chef-0 .knees .fur", "x") == -24.0
  expect number(tab, "#chef-0 .knees .fur", "width") == 48.0
}

test "the goods are in the paw of the raccoon that took them, on its own side" {
  tab = open_window()

  // Loose Lid's head has slipped 11 ounces to the left, and its top is 47 points up.
  expect tab.attribute(css("#chef-6 .loot"), "transform") == "translate(-11 -162) scale(-1 1)"
}

test "pressing Next during a shuffle doesn't leave one chef standing behind another" {
  tab = open_window()
  for pause in [5s, 2s, 1200ms] {
    tab.click("Next")
    wait(pause)
  }

  marks = ids_from_the_left(tab).map(id => position(tab, "#chef-{id}").0)
  for at in 1..12 { expect marks[at] - marks[at - 1] >= 48.0 }
}

// How far each of a chef's raccoons is turned on the page, in degrees, from the feet up.
fn angles(tab: BrowserTab, id: DinerId) -> List<F64> {
  ["feet", "knees", "belly", "head"].map(part => {
    transform = tab.attribute(css("#chef-{id} .{part} > g"), "transform") else panic("it's missing")
    transform.cut(' ').0.strip_prefix("rotate(")?.to_float() else panic("that isn't a turn")
  })
}

test "as Loose Lid falls, all but its feet turn one somersault, at most 45 degrees at a time" {
  set_time_limit(2m)
  tab = open_window()
  play_out(tab, "The Sink")
  var before = angles(tab, 6), totals = [0.0; 4]
  tab.click("The Pantry")
  for _ in 0..60 {
    wait(50ms)
    now = angles(tab, 6)
    for level in 0..4 {
      turn = (now[level] - before[level]).abs()
      expect turn <= 45.0
      totals[level] += turn
    }

    before = now
  }

  expect tab.count(css("#chef-6 .hat")) == 4
  expect totals[0] == 0.0 and totals[1..].all(total => total.is_near(360.0, 0.001))
}
