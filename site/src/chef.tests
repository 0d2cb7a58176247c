// These measure the bars as a viewer would: on the screen, against the pole and the ruler.
import test_tabs { BoundingBox, BrowserTab, css, wait }
import ./cast { DinerId }
import ./diner { Diner }
import ./helpers { bars_of, boxes, center, feed, feed_crew, ids_from_the_left, open_window }
import ./scenes { Scene }

with test_tabs

// A raccoon by the README's rules, in points and ounces. This shares no code with the page.
data Model { points: F64, top: F64, middle: F64, weight: F64 }

fn model_of(diner: Diner, scene: Scene, buns: [Int]) -> List<Model> {
  var crew = List<Model>(), top = 0.0, middle = 0.0
  for level, raccoon in diner.crew {
    points = F64(raccoon.points[..Int(scene) + 1].sum())
    thefts = diner.thefts.filter(it => Int(it.part) == level and Int(it.scene) <= Int(scene))
    ounces = F64(thefts.sum(it => it.ounces) + 3 * buns[level])
    top += points
    middle += if raccoon.side == :left { -ounces } else { ounces }
    crew.push(Model { points, top, middle, weight: 160.0 + ounces })
  }

  crew
}

fn is_down(crew: [Model]) -> Bool {
  for level, bearer in crew[..3] {
    var weight = 0.0, moment = 0.0
    for above in crew[level + 1..] {
      weight += above.weight
      moment += above.weight * above.middle
    }

    if (moment / weight - bearer.middle).abs() > 24.0 { return true }
  }

  false
}

data Scales { floor: F64, point: F64, ounce: F64 }

fn read_scales(tab: BrowserTab) -> Scales {
  (lines, marks) = (boxes(tab, ".tick line").map(center), boxes(tab, ".ruler text").map(center))
  point = (lines[0].y - lines[4].y) / 80.0
  Scales { floor: lines[0].y + 20.0 * point, point, ounce: (marks[2].x - marks[0].x) / 48.0 }
}

fn Scales.expect_points(self, box: BoundingBox, bottom: F64, top: F64) {
  expect ((@floor - box.y - box.height) / @point).is_near(bottom, 0.05)
  expect ((@floor - box.y) / @point).is_near(top, 0.05)
}

fn Scales.expect_stacked(self, box: BoundingBox, mark: F64, raccoon: Model) {
  @expect_points(box, raccoon.top - raccoon.points, raccoon.top)
  expect ((center(box).x - mark) / @ounce).is_near(raccoon.middle, 0.1)
  expect (box.width / @ounce).is_near(48.0, 0.1)
}

fn expect_honest(tab: BrowserTab, scales: Scales, id: DinerId, crew: [Model]) {
  mark = center(boxes(tab, "#chef-{id} .mark")[0]).x
  furs = boxes(tab, bars_of(id)).reversed()
  if is_down(crew) {
    outlines = boxes(tab, "#chef-{id} .chalk rect")
    crowns = boxes(tab, "#chef-{id} .crown").reversed()
    for level, raccoon in crew {
      scales.expect_stacked(outlines[level], mark, raccoon)
      scales.expect_points(furs[level], 0.0, raccoon.points)
      scales.expect_points(crowns[level], 0.0, raccoon.points)
    }
  } else {
    expect tab.count(css("#chef-{id} .hat, #chef-{id} .chalk")) == 0
    for level, raccoon in crew { scales.expect_stacked(furs[level], mark, raccoon) }
  }
}

// These are by diner, from the feet up. Some topple a chef, some save one, and some cancel out.
const handouts: List<[Int; 4]> = [
  [0, 0, 2, 0],
  [1, 2, 0, 3],
  [2, 0, 0, 0],
  [0, 3, 1, 0],
  [0, 9, 0, 0],
  [0, 0, 0, 8],
  [0, 1, 2, 0],
  [4, 0, 0, 1],
  [0, 0, 0, 4],
  [0, 1, 0, 0],
  [0, 0, 0, 0],
  [1, 2, 3, 4],
]

test "on the screen, each bar, crown and chalk outline measures up, with buns or without" {
  set_time_limit(3m)
  buns = each(List.filled(12, [0, 0, 0, 0]), handouts)
  tab = open_window(has_less_motion: true)
  for id, counts in buns {
    if counts.sum() > 0 { feed_crew(tab, id, counts) }
  }

  scales = read_scales(tab)
  for scene in Scene.all {
    tab.click(scene.title)
    wait(100ms)
    for id, diner in cast.diners {
      expect_honest(tab, scales, id, model_of(diner, scene, buns[id]))
    }
  }
}

// A box leaves out the width of its lines. None of a hat's reaches past the brim, apart from the
// tail's, which might.
const tail_stroke = 2.1

// Checks so many lanes from the left, all of which have to hold hats.
fn expect_groups(tab: BrowserTab, lanes: Int) {
  var last_right = 0.0
  for id in ids_from_the_left(tab)[..lanes] {
    tails = boxes(tab, "#chef-{id} .tail").reversed()
    crowns = boxes(tab, "#chef-{id} .crown").reversed()
    for level, hat in boxes(tab, "#chef-{id} .raccoon").reversed() {
      tail = tails[level]
      gap = min(hat.x, tail.x - tail_stroke) - last_right
      expect if level == 0 { gap >= 16.0 } else { 0.0 < gap < 16.0 }
      last_right = max(hat.x + hat.width, tail.x + tail.width + tail_stroke)

      // Nothing sticks up that could be taken for the top.
      expect hat.y.is_near(crowns[level].y, 0.1)
    }
  }
}

test "four fallen neighbors are four groups of hats, and Tall Paul's add up to 100 points" {
  tab = open_window(has_less_motion: true)
  tab.click("The Handshake")
  tab.click("Peril")
  wait(100ms)
  expect_groups(tab, 4)
  var total = 0.0
  for crown in boxes(tab, "#chef-10 .crown") { total += crown.height }
  expect (total / read_scales(tab).point).is_near(100.0, 0.05)
}

test "with everyone down, the hats are in twelve groups, from the shortest to the tallest" {
  set_time_limit(3m)
  tab = open_window(has_less_motion: true)
  for id, diner in cast.diners {
    tab.press_in(css("#question-{id}"), "enter")
    feed(tab, diner.crew[3].name, 9)
  }

  tab.press("escape")
  for scene in ["The Door", "The Handshake"] {
    tab.click(scene)
    wait(100ms)
    expect_groups(tab, 12)
  }
}
