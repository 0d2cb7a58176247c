// These watch the page frame by frame.
import test_tabs { BrowserTab, css, wait }
import ./cast { DinerId }
import ./helpers {
  Handout, Point, boxes, center, feed, glance, handed_out, ids_from_the_back, ids_from_the_left,
  open_window, position, verdict,
}
import ./pose { pose_of }
import ./ranking { Order }
import ./scenes { Scene }
import ./stack { stacks_at }

with test_tabs

// The middle of each raccoon on the page, by diner and then from the head down.
fn seen_middles(tab: BrowserTab) -> List<Point> {
  (ids, furs) = (ids_from_the_back(tab), boxes(tab, ".fur"))
  expect furs.size == 48
  List.filled_by(48, at => {
    layer = ids.find(at / 4) else panic("a chef is missing")
    center(furs[layer * 4 + at % 4])
  })
}

fn shows(middles: [Point], frame: [Actor]) -> Bool {
  for at, seen in middles {
    chef = frame[at / 4]
    pose = pose_of(chef, 3 - at % 4)
    wanted = Point { x: F64(chef.x) + pose.x, y: F64(stage.floor) + pose.y + pose.height / 2.0 }
    if seen.distance(wanted) > 0.1 { return false }
  }

  true
}

// A button, what the page should head for once it's clicked, and how long to watch.
data Click { button: Text, scene: Scene, order: Order, clatters_buns: Int, glances: Int }

fn Click.new(
  button: Str,
  scene: Scene,
  order: Order,
  clatters_buns: Int = 0,
  glances: Int = 15,
) -> Click {
  Click { button, scene, order, clatters_buns, glances }
}

// The page has to show every frame that `next_frame` gives, in turn and on time, and no others.
fn expect_proved_frames(tab: BrowserTab, clicks: [Click]) {
  var frame = stage.cues(stacks_at(:door), :points).map(cue => Actor(cue))
  for click in clicks {
    buns = handed_out([Handout { diner: 6, part: :head, count: click.clatters_buns }])
    goals = stage.cues(stacks_at(click.scene, buns: buns), click.order)
    tab.click(click.button)
    expect shows(seen_middles(tab), frame)

    var is_due = false
    for _ in 0..click.glances {
      wait(glance)
      (middles, next) = (seen_middles(tab), actor.next_frame(frame, goals))
      if shows(middles, next) {
        frame = next
        is_due = false
      } else {
        expect shows(middles, frame) and not is_due
        is_due = true
      }
    }
  }
}

test "the chefs shuffle into a new order by the steps that are proved" {
  set_time_limit(2m)
  tab = open_window()
  expect_proved_frames(tab, [Click("A to Z", :door, :alphabet, glances: 45)])
  expect ids_from_the_left(tab) == [0, 1, 2, 3, 4, 5, 6, 7, 8, 9, 10, 11]
}

test "the page keeps to those steps, whichever control interrupts it" {
  set_time_limit(3m)
  tab = open_window()
  tab.click("Loose Lid")
  expect_proved_frames(tab, [
    Click("Give Clatter a bun", :door, :points, clatters_buns: 1, glances: 2),
    Click("Give Clatter a bun", :door, :points, clatters_buns: 2, glances: 2),
    Click("Next", :sink, :points, clatters_buns: 2),
    Click("Take a bun back from Clatter", :sink, :points, clatters_buns: 1, glances: 5),
    Click("Play", :pantry, :points, clatters_buns: 1),
    Click("Confiscate 1 bun", :pantry, :points, glances: 5),
    Click("Back", :sink, :points, glances: 25),
    Click("A to Z", :sink, :alphabet, glances: 3),
    Click("The Handshake", :handshake, :alphabet, glances: 60),
  ])
  expect tab.count(css(".chef .hat")) == 16
}

fn expect_hats_throughout(tab: BrowserTab, id: DinerId, scene: Str) {
  tab.click(scene)
  for _ in 0..70 {
    expect tab.count(css("#chef-{id} .hat")) == 4
    wait(glance)
  }
}

test "Ringtail Room stays four hats from The Icebox to The Bins and back, until a bun is taken" {
  set_time_limit(3m)
  tab = open_window()
  tab.click("The Icebox")
  tab.click("Ringtail Room")
  feed(tab, "Plié", 2)
  wait(5s)
  expect_hats_throughout(tab, 9, "The Bins")
  expect verdict(tab) == "Toppled: 0.8 steps too far on the shoulders of the feet."
  expect_hats_throughout(tab, 9, "The Icebox")
  expect_hats_throughout(tab, 9, "The Bins")
  tab.click("Take a bun back from Plié")
  wait(3s)
  expect tab.count(css("#chef-9 :is(.hat, .chalk)")) == 0
  expect verdict(tab) == "Teetering: 2.2 steps to spare on the shoulders of the feet."
}

test "Five Fingers stays four hats while its weight crosses from left to right" {
  set_time_limit(2m)
  tab = open_window()
  tab.click("The Icebox")
  tab.click("Five Fingers")
  feed(tab, "Pockets", 2)
  feed(tab, "Magpie", 2)
  wait(5s)
  expect verdict(tab) == "Toppled: 2.0 steps too far on the shoulders of the knees."
  expect position(tab, "#chef-4 .plumb path").0 == -26.0
  expect_hats_throughout(tab, 4, "The Handshake")
  expect verdict(tab) == "Toppled: 0.6 steps too far on the shoulders of the feet."
  expect position(tab, "#chef-4 .plumb path").0 == 24.6
}
