// What the tests share: ways to open the page, to use it, and to read it back.
import test_tabs { BoundingBox, BrowserTab, css, open_blank_tab, wait }
import ./buns { Buns, Count }
import ./cast { DinerId, RaccoonId }
import ./diner { Part }
import ./scenes { Scene }
import ./stage

pub fn open_window(
  width: Int = 1280,
  height: Int = 800,
  has_less_motion: Bool = false,
  has_touch_screen: Bool = false,
) -> BrowserTab {
  tab = open_blank_tab()
  tab.set_reduced_motion(has_less_motion)
  if has_touch_screen { tab.add_touch_screen() }
  tab.resize(width, height)
  tab.visit("/")
  tab
}

// This is a little less than a frame, so that none is missed.
pub const glance = 50ms

// Goes to a scene, and waits for as long as the longest scramble.
pub fn play_out(tab: BrowserTab, scene: Str) {
  tab.click(scene)
  wait(5s)
}

pub fn search_notebook(tab: BrowserTab, words: Str) {
  tab.type("Search the notebook", words)
  wait(1s)
}

// The raccoon's chef has to be held.
pub fn feed(tab: BrowserTab, raccoon: Str, count: Int) {
  for _ in 0..count { tab.click("Give {raccoon} a bun") }
}

// Holds a chef, feeds its raccoons from the feet up, and lets it go.
pub fn feed_crew(tab: BrowserTab, id: DinerId, counts: [Int]) {
  tab.press_in(css("#question-{id}"), "enter")
  for level, count in counts { feed(tab, cast.diners[id].crew[level].name, count) }
  tab.press("escape")
  wait(100ms)
}

// How far down the window an element begins.
pub fn top_of(tab: BrowserTab, selector: Str) -> F64 { tab.bounding_box(css(selector)).y }

pub fn scroll_page(tab: BrowserTab, down: F64) { tab.scroll_by(css("html"), 0.0, down) }

pub fn is_in_window(tab: BrowserTab, selector: Str, width: Int, height: Int) -> Bool {
  found = tab.bounding_boxes(css(selector))
  not found.is_empty() and found.all(box => {
    0.0 <= box.x
      and box.x + box.width <= F64(width)
      and 0.0 <= box.y
      and box.y + box.height <= F64(height)
  })
}

// There's a match, and every one is within the part of the chart's width that shows.
pub fn is_between_edges(tab: BrowserTab, selector: Str) -> Bool {
  found = tab.bounding_boxes(css(".scroller, {selector}"))
  (left, right) = (found[0].x, found[0].x + found[0].width)
  found.size > 1 and found[1..].all(box => left <= box.x and box.x + box.width <= right)
}

pub fn is_clear_of_card(tab: BrowserTab, selector: Str) -> Bool {
  if tab.count(css(".title-card")) == 0 { return true }
  card = tab.bounding_box(css(".title-card"))
  not tab.bounding_boxes(css(selector)).any(box => card.overlaps(box))
}

// These are selectors: a chef's four bars, and each line's mark for one scene of the race.
pub fn bars_of(id: DinerId) -> Text { "#chef-{id} .fur" }
pub fn mark_at(scene: Scene) -> Text { ":nth-child({Int(scene) + 1} of .mark)" }

// Each of these is empty while the page doesn't show it.
pub fn scene_shown(tab: BrowserTab) -> Text { text_of(tab, "[role=tab][aria-selected=true]") }
pub fn news(tab: BrowserTab) -> Text { text_of(tab, ".news") }
pub fn card_title(tab: BrowserTab) -> Text { text_of(tab, ".title-card h2") }
pub fn held_card_title(tab: BrowserTab) -> Text { text_of(tab, ".title-card.held h2") }
pub fn verdict(tab: BrowserTab) -> Text { text_of(tab, ".verdict") }
pub fn ending(tab: BrowserTab) -> Text { text_of(tab, ".file h3 + .ending") }

fn text_of(tab: BrowserTab, selector: Str) -> Text {
  found = tab.texts(css(selector))
  expect found.size <= 1
  found.join("")
}

pub fn number(tab: BrowserTab, selector: Str, name: Str) -> F64 {
  tab.attribute(css(selector), name)?.to_float() else panic("that isn't a number")
}

pub fn position(tab: BrowserTab, selector: Str) -> (F64, F64) {
  transform = tab.attribute(css(selector), "transform") else panic("that isn't placed")
  numbers = transform
    .replace("translate(", "")
    .replace(")", "")
    .words()
    .list()
    .filter_map(word => word.to_float())
  (numbers[0], numbers[1])
}

pub fn ids_from_the_left(tab: BrowserTab) -> List<DinerId> {
  ids: List<DinerId> = List.filled_by(12, id => id)
  ids.sorted_by(id => position(tab, "#chef-{id}").0.to_int_clamped())
}

// Where the browser has really put each match, after all transforms and styles, in the chart's
// units.
pub fn boxes(tab: BrowserTab, selector: Str) -> List<BoundingBox> {
  found = tab.bounding_boxes(css(".chart, .chart :is({selector})"))
  chart = found[0]
  scale = F64(stage.width) / chart.width
  found[1..].map(box => BoundingBox {
    x: (box.x - chart.x) * scale,
    y: (box.y - chart.y) * scale,
    width: box.width * scale,
    height: box.height * scale,
  })
}

pub data Point { x: F64, y: F64 }

pub fn center(box: BoundingBox) -> Point {
  Point { x: box.x + box.width / 2.0, y: box.y + box.height / 2.0 }
}

pub fn Point.distance(self, other: Point) -> F64 { (@x - other.x).hypot(@y - other.y) }

// This is the order of the chefs in the page, and so in what `boxes` returns.
pub fn ids_from_the_back(tab: BrowserTab) -> List<DinerId> {
  names = cast.diners.map(diner => diner.name)
  tab.texts(css(".chef .sign .name")).map(name => names.find(name) else panic("that isn't a diner"))
}

// The names at the race's finish from the top, as the browser has placed them.
pub fn finishers(tab: BrowserTab) -> List<Text> {
  names = tab.texts(css(".race .finish"))
  tops = tab.bounding_boxes(css(".race .finish")).map(box => box.y.to_int_clamped())
  List.filled_by(names.size, at => at).sorted_by(at => tops[at]).map(at => names[at])
}

// Buns for the tests that have no page.
pub data Handout { diner: DinerId, part: Part, count: Count }

// The counts go from the feet up.
pub fn to_crew(diner: DinerId, counts: [Count; 4]) -> List<Handout> {
  Part.all.map(part => Handout { diner, part, count: counts[part.level] })
}

pub fn to_every_crew(counts: [Count; 4]) -> List<Handout> {
  List.filled_by(12, diner => diner).flat_map(diner => to_crew(diner, counts))
}

pub fn handed_out(handouts: [Handout]) -> Buns {
  var buns = Buns()
  for handout in handouts {
    for _ in 0..handout.count {
      buns.give(RaccoonId { diner: handout.diner, part: handout.part })
    }
  }

  buns
}
