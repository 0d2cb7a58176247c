import test_tabs { BrowserTab, css, wait }
import ./cast
import ./helpers {
  bars_of, boxes, card_title, center, feed_crew, held_card_title, ids_from_the_back, open_window,
}

with test_tabs

// Points just inside each side of each match.
fn expect_card_for(tab: BrowserTab, selector: Str, name: Str) {
  picture = tab.bounding_box(css(".picture"))
  for box in tab.bounding_boxes(css(selector)) {
    for x in [box.x + 2.0, box.x + box.width - 2.0] {
      tab.point_at(css(".picture"), x - picture.x, box.y + box.height / 2.0 - picture.y)
      expect card_title(tab) == name
    }
  }
}

test "pointing at feet that have slipped into the next lane questions their own chef" {
  tab = open_window(has_less_motion: true)
  tab.click("The Bins")
  tab.click("A to Z")
  feed_crew(tab, 10, [9])
  expect_card_for(tab, "#chef-10 .feet .fur", "Tall Paul's")
}

test "pointing at any raccoon questions its own chef, standing or fallen" {
  set_time_limit(3m)
  tab = open_window(has_less_motion: true)
  tab.click("The Bins")
  for id, diner in cast.diners {
    feed_crew(tab, id, [9])
    expect_card_for(tab, bars_of(id), diner.name)
    tab.click("Confiscate 9 buns")
  }
}

test "where two chefs lean into each other, a click holds the one in front" {
  set_time_limit(2m)
  tab = open_window(has_less_motion: true)
  tab.click("Food stolen")
  feed_crew(tab, 6, [9, 0, 9])
  feed_crew(tab, 0, [9, 0, 8])
  tab.set_reduced_motion(false)
  expect_card_for(tab, "#chef-6 .belly .fur", "Loose Lid")
  tab.pointer_down()
  wait(300ms)
  tab.pointer_up()
  expect held_card_title(tab) == "Loose Lid"
}

fn toggle_tag(tab: BrowserTab, id: DinerId, part: Str) {
  tab.press_in(css("#question-{id}"), "enter")
  tab.click(css(".title-card .{part} [aria-pressed]"))
  tab.click("Close")
}

test "Jelly is in front of Bubbles, to see and to point at, for as long as it's followed" {
  set_time_limit(2m)
  tab = open_window(has_less_motion: true)
  tab.click("The Sink")
  feed_crew(tab, 6, [9, 0, 9])
  feed_crew(tab, 11, [9, 0, 8])
  toggle_tag(tab, 6, "belly")
  (jelly, bubbles) = ("#chef-6 .belly .fur", "#chef-11 .belly .fur")
  (left, right) = (boxes(tab, jelly)[0], boxes(tab, bubbles)[0])
  expect tab.count(css(".chef .hat")) == 0 and (left.x + left.width - right.x).is_near(37.0, 0.1)
  expect ids_from_the_back(tab).last() == 6
  expect_card_for(tab, jelly, "Loose Lid")
  toggle_tag(tab, 6, "belly")
  expect ids_from_the_back(tab).last() == 11
  expect_card_for(tab, bubbles, "Washed Grape")
}

test "the iris is centered on each chef, and the card never covers it" {
  set_time_limit(2m)
  tab = open_window(each(1024, 1440), has_less_motion: true)
  tab.click("The Handshake")
  wait(1s)
  for id in 0..12 {
    tab.hover(css("#question-{id}"))
    (chef, circle) =
      (tab.bounding_box(css("#chef-{id} .sign rect")), tab.bounding_box(css(".iris")))
    expect (circle.x + circle.width / 2.0).is_near(chef.x + chef.width / 2.0, 1.0)
    expect not tab.bounding_box(css(".title-card")).overlaps(tab.bounding_box(css("#chef-{id}")))
  }
}

test "the iris takes in the whole chef, and closes to little more than that" {
  set_time_limit(2m)
  tab = open_window(has_less_motion: true)
  tab.click(each("The Door", "The Handshake"))
  wait(1s)
  for id in 0..12 {
    tab.hover(css("#question-{id}"))
    iris = tab.bounding_box(css(".iris"))
    expect iris.height.is_near(iris.width, 1.0)
    expect iris.height < 1.4 * tab.bounding_box(css("#chef-{id}")).height
    for box in tab.bounding_boxes(css("#chef-{id} :is(.fur, .linen, .chalk rect, .sign rect)")) {
      across = (center(box).x - center(iris).x).abs() + box.width / 2.0
      down = (center(box).y - center(iris).y).abs() + box.height / 2.0
      expect across.hypot(down) < iris.width / 2.0
    }
  }
}
