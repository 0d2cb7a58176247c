// These watch the page frame by frame.
import test_tabs { BrowserTab, css, wait }
import ./helpers { Handout, Point, boxes, center, feed, handed_out, ids_from_the_back, ids_from_the_left, open_window, play_out, position, verdict }
import ./pose { pose_of }
import ./ranking { Order }
import ./scenes { Scene }
import ./stack { stacks_at }

with test_tabs

// This is a little less than a frame, so that none is missed.
const glance = 50ms

// The middle of each raccoon on the page, by diner and then from the head down.
fn seen_middles(tab: BrowserTab) -> List<Point> {
  (ids, furs) = (ids_from_the_back(tab), boxes(tab, ".fur"))
  expect furs.size == 48
  List.filled_by(48, at => {
    layer = ids.find(at / 4) else panic("a chef is missing")
    center(furs[layer * 4 + at % 4])
  })
}

fn shows(middles: [Point], frame: [Actor]) -> Bool {
  for at, seen in middles {
    chef = frame[at / 4]
    pose = pose_of(chef, 3 - at % 4)
    wanted = Point { x: F64(chef.x) + pose.x, y: F64(stage.floor) + pose.y + pose.height / 2.0 }
    if seen.distance(wanted) > 0.1 { return false }
  }

  true
}

// A button, what the page should head for once it's clicked, and how long to watch.
data Click { button: Text, scene: Scene, order: Order, clatters_buns: Int, glances: Int }

fn Click.new(
  button: Str,
  scene: Scene,
  order: Order,
  clatters_buns: Int = 0,
  glances: Int = 15,
) -> Click {
  Click { button, scene, order, clatters_buns, glances }
}

// The page has to show every frame that `next_frame` gives, in turn and on time, and no others.
fn expect_proved_frames(tab: BrowserTab, clicks: [Click]) {
  var frame = stage.cues(stacks_at(:door), :points).map(cue => Actor(cue))
  for click in clicks {
    extras = handed_out([Handout { diner: 6, part: :head, count: click.clatters_buns }])
    goals = stage.cues(stacks_at(click.scene, extras: extras), click.order)
    tab.click(click.button)
    expect shows(seen_middles(tab), frame)

    var is_due = false
    for _ in 0..click.glances {
      wait(glance)
      (middles, next) = (seen_middles(tab), actor.next_frame(frame, goals))
      if shows(middles, next) {
        frame = next
        is_due = false
      } else {
        expect shows(middles, frame) and not is_due
        is_due = true
      }
    }
  }
}

test "the chefs shuffle into a new order by the steps that are proved" {
  set_time_limit(2m)
  tab = open_window()
  expect_proved_frames(tab, [Click("A to Z", :door, :alphabet, glances: 45)])
  expect ids_from_the_left(tab) == [0, 1, 2, 3, 4, 5, 6, 7, 8, 9, 10, 11]
}

test "the page keeps to those steps, whichever control interrupts it" {
  set_time_limit(3m)
  tab = open_window()
  tab.click("Loose Lid")
  expect_proved_frames(tab, [
    Click("Give Clatter a bun", :door, :points, clatters_buns: 1, glances: 2),
    Click("Give Clatter a bun", :door, :points, clatters_buns: 2, glances: 2),
    Click("Next", :sink, :points, clatters_buns: 2),
    Click("Take a bun back from Clatter", :sink, :points, clatters_buns: 1, glances: 5),
    Click("Play", :pantry, :points, clatters_buns: 1),
    Click("Confiscate 1 bun", :pantry, :points, glances: 5),
    Click("Back", :sink, :points, glances: 25),
    Click("A to Z", :sink, :alphabet, glances: 3),
    Click("The Handshake", :handshake, :alphabet, glances: 60),
  ])
  expect tab.count(css(".chef .hat")) == 16
}

test "hats are drawn in front of standing chefs, and raccoons in midair in front of both" {
  set_time_limit(2m)
  (standing, hats) = (".chef:not(:has(.chalk))", ".chef:has(.hat)")
  midair = ".chef:has(.chalk):not(:has(.hat))"
  tab = open_window()
  play_out(tab, "The Pantry")
  tab.click("The Griddle")
  var has_seen_all_three = false
  for _ in 0..50 {
    wait(glance)
    expect tab.count(css("{hats} ~ {standing}, {midair} ~ {standing}, {midair} ~ {hats}")) == 0
    if tab.count(css("{standing} ~ {hats} ~ {midair}")) > 0 { has_seen_all_three = true }
  }

  expect has_seen_all_three
}

test "a followed chef is in front in every frame, and the others keep their order" {
  set_time_limit(2m)

  // The first of these stands throughout, the second falls, and the third is already a hat.
  (name, followed) = each(("Pockets", 4), ("Fats", 1), ("Clatter", 6))
  tab = open_window()
  play_out(tab, "The Pantry")
  tab.click("Follow {name}")
  tab.click("The Griddle")
  var has_seen_all_three = false
  for _ in 0..50 {
    wait(glance)
    layers = [":not(:has(.chalk))", ":has(.placard)", ":has(.chalk):not(:has(.placard))"].map(
      kind => tab.texts(css(".chef:not(#chef-{followed}){kind} .name")).sorted()
    )
    expect ids_from_the_back(tab).last() == followed
    expect tab.texts(css(".chef .name"))[..11] == layers[0] + layers[1] + layers[2]
    if layers.all(layer => not layer.is_empty()) { has_seen_all_three = true }
  }

  expect has_seen_all_three
}

test "the name tag is on its raccoon in every frame of a tumble, a shuffle and getting up" {
  set_time_limit(8m)
  (name, part) = each(("Hamlet", "knees"), ("Alphonse", "head"))
  tab = open_window()
  tab.click("Al's Alibi")
  tab.click(css(".title-card .{part} [aria-pressed]"))
  for (button, hats) in [("The Icebox", 4), ("A to Z", 4), ("The Pie Case", 0)] {
    tab.click(button)
    for _ in 0..45 {
      wait(glance)
      [fur, halo, label] =
        boxes(tab, "#chef-0 .{part} .fur, .halo, .name-tag text") else panic("the tag is missing")
      expect center(halo).distance(center(fur)) < 0.1
      expect fur.width < halo.width < fur.width + 15.0
        and fur.height < halo.height < fur.height + 15.0
      expect center(label).distance(center(fur)) < 85.0
    }

    expect tab.count(css("#chef-0 .hat")) == hats
    expect tab.texts(css(".name-tag")) == [name] and tab.count(css(".name-tag ~ .chef")) == 0
  }

  expect ids_from_the_left(tab)[0] == 0
}

fn expect_hats_throughout(tab: BrowserTab, id: Int, scene: Str) {
  tab.click(scene)
  for _ in 0..70 {
    expect tab.count(css("#chef-{id} .hat")) == 4
    wait(glance)
  }
}

test "Ringtail Room stays four hats from The Icebox to The Bins and back, until a bun is taken" {
  set_time_limit(3m)
  tab = open_window()
  tab.click("The Icebox")
  tab.click("Ringtail Room")
  feed(tab, "Plié", 2)
  wait(5s)
  expect_hats_throughout(tab, 9, "The Bins")
  expect verdict(tab) == "Toppled: 0.8 steps too far on the shoulders of the feet."
  expect_hats_throughout(tab, 9, "The Icebox")
  expect_hats_throughout(tab, 9, "The Bins")
  tab.click("Take a bun back from Plié")
  wait(3s)
  expect tab.count(css("#chef-9 :is(.hat, .chalk)")) == 0
  expect verdict(tab) == "Teetering: 2.2 steps to spare on the shoulders of the feet."
}

test "Five Fingers stays four hats while its weight crosses from left to right" {
  set_time_limit(2m)
  tab = open_window()
  tab.click("The Icebox")
  tab.click("Five Fingers")
  feed(tab, "Pockets", 2)
  feed(tab, "Magpie", 2)
  wait(5s)
  expect verdict(tab) == "Toppled: 2.0 steps too far on the shoulders of the knees."
  expect position(tab, "#chef-4 .plumb path").0 == -26.0
  expect_hats_throughout(tab, 4, "The Handshake")
  expect verdict(tab) == "Toppled: 0.6 steps too far on the shoulders of the feet."
  expect position(tab, "#chef-4 .plumb path").0 == 24.6
}
