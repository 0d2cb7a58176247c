import test_tabs { BoundingBox, BrowserTab, css }
import ./buns { max_buns }
import ./cast
import ./diner { Part }
import ./helpers { Handout, center, handed_out, open_window }
import ./layout
import ./scenes { Scene }
import ./stack { stacks_at }

with test_tabs

fn box(tab: BrowserTab, scene: Scene, selector: Str) -> BoundingBox {
  tab.bounding_box(css("#frame-{scene.name} {selector}"))
}

fn stack_height(tab: BrowserTab, scene: Scene) -> F64 {
  feet = box(tab, scene, ".feet .fur")
  feet.y + feet.height - box(tab, scene, ".head .fur").y
}

test "a still has no apron, and hats have their chalk outline" {
  tab = open_window(has_less_motion: true)
  tab.click("The Handshake")
  expect tab.count(css(".still .raccoon")) == 32 and tab.count(css(".still .apron")) == 0
  expect tab.texts(css(".file li:has(.hat) h4")) == ["The Icebox", "The Griddle"]
  expect tab.texts(css(".file li:has(.chalk) h4")) == ["The Icebox", "The Griddle"]
}

test "Hamlet is marked in all eight stills, and in none of another diner's" {
  set_time_limit(2m)
  tab = open_window(each(390, 1280), has_less_motion: true)
  tab.click("The Handshake")
  expect tab.count(css(".ring")) == 0
  tab.click("Follow Hamlet")
  for scene in Scene.all {
    expect center(box(tab, scene, ".ring")).distance(center(box(tab, scene, ".knees .fur"))) < 0.1
  }

  expect tab.name_of(css("#frame-icebox .still"))
    == "Four hats and a chalk outline, with Hamlet marked"
  (hamlet, gumshoe) = (box(tab, :pies, ".knees .fur"), box(tab, :pies, ".feet .fur"))
  expect (hamlet.height / (hamlet.x - gumshoe.x)).is_near(3.5, 0.01)

  als_height = stack_height(tab, :bins)
  tab.click("Replay")
  tab.click("Tall Paul's at The Bins, rank 1")
  expect tab.count(css(".ring")) == 0
  expect (stack_height(tab, :bins) / als_height).is_near(97.0 / 76.0, 0.001)
}

test "every still of every diner has one scale, which doesn't change as the day goes on" {
  set_time_limit(3m)
  tab = open_window(each(390, 768, 1280))
  point = stack_height(tab, :door) / 45.0
  tab.click("The Handshake")
  for diner in cast.diners {
    tab.click("The file on {diner.name}")
    for at, fur in tab.bounding_boxes(css(".still .fur")) {
      expect (fur.height / point).is_near(
        F64(diner.crew[3 - at % 4].points[..at / 4 + 1].sum()),
        0.02,
      )
    }
  }
}

const tail_length = 19
const ear_height = 9

test "no stack leans or stretches out of its still, with all the buns that can push it one way" {
  for id, diner in cast.diners {
    for side in [-1, 1] {
      pushers = Part.all.filter(part => diner.crew[part.level].side.sign == side)
      buns = handed_out(pushers.map(part => Handout { diner: id, part, count: max_buns }))
      for scene in Scene.all {
        for bar in layout.shape_of(stacks_at(scene, buns: buns)[id]).stacked() {
          expect max(-bar.left(), bar.right()) + tail_length <= reach
          expect bar.top() + ear_height <= headroom
        }
      }
    }
  }
}
