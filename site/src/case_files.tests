import test_tabs { BrowserTab, css, wait }
import ./cast
import ./helpers { center, feed, finishers, ids_from_the_left, mark_at, open_window }
import ./ranking { Order }
import ./scenes { Scene }

with test_tabs

// The first is saved, the second falls early, and the third arrives as hats.
const handouts = [(0, "Dumpling", 3), (10, "Ladder", 1), (5, "Hugh", 9)]

fn hand_out_buns(tab: BrowserTab) {
  for (id, name, count) in handouts {
    tab.press_in(css("#question-{id}"), "enter")
    feed(tab, name, count)
  }

  tab.press("escape")
}

fn paired<T: Copy + Owned>(names: [Text], values: [T]) -> List<(Text, T)> {
  expect names.size == 12 and values.size == 12
  List.filled_by(12, at => (names[at], values[at]))
}

test "in every scene and order, the race has the chart's lanes, ranks and hats" {
  set_time_limit(3m)
  order = Order.all[each(0..5)]
  tab = open_window(has_less_motion: true)
  tab.click("The Handshake")
  hand_out_buns(tab)
  tab.click(css(".sorter button", text: order.label))
  for scene in Scene.all {
    tab.click(scene.title)
    wait(100ms)
    mark = mark_at(scene)
    signs = if order == :alphabet { List.filled(12, Text()) } else { tab.texts(css(".sign .rank")) }
    names = tab.texts(css(".race .start"))
    heights =
      tab.bounding_boxes(css(".lines li > {mark}")).map(box => center(box).y.to_int_clamped())
    from_the_top = paired(names, heights).sorted_by(pair => pair.1).map(pair => pair.0)
    expect from_the_top == ids_from_the_left(tab).map(id => cast.diners[id].name)
    if scene == :handshake { expect finishers(tab) == from_the_top }
    expect paired(names, tab.texts(css(".lines li > {mark}"))).sorted()
      == paired(tab.texts(css(".sign .name")), signs).sorted()
    expect tab.texts(css(".lines li:has(> {mark} .down) .start")).sorted()
      == tab.texts(css(".chef:has(.hat) .name")).sorted()
  }
}

test "in every scene, each frame has the title card's figures and the chart's hats" {
  set_time_limit(3m)
  scenes = each(Scene.all[..4], Scene.all[4..])
  tab = open_window(has_less_motion: true)
  tab.click("The Handshake")
  hand_out_buns(tab)
  for scene in scenes {
    tab.click(scene.title)
    wait(100ms)
    for id in 0..12 {
      tab.press_in(css("#question-{id}"), "enter")
      frame = "#frame-{scene.name}"
      totals = tab.texts(css("{frame} .totals p")).map(total => total.cut_text(" (").0)
      expect tab.texts(css(".billing"))[0].ends_with(" · {totals.join(", ")}")
      expect tab.texts(css("{frame} .balance")) == tab.texts(css(".verdict"))
      expect tab.count(css("{frame} .hat")) == tab.count(css("#chef-{id} .hat"))
    }
  }
}

test "the case files don't mention a scene until it's reached" {
  tab = open_window()
  for scene in Scene.all[1..] {
    expect not tab.has_text(css(".case-files"), scene.title)
    tab.click("Next")
    expect tab.has_text(css(".case-files"), scene.title)
  }
}
