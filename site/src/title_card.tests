import test_tabs { BoundingBox, BrowserTab, css, wait }
import ./cast
import ./helpers { card_title, center, feed, open_window, play_out, verdict }

with test_tabs

// A button shrinks about its middle while it's pressed, and for a moment after a tap.
fn is_still_at(tab: BrowserTab, button: Str, before: BoundingBox) -> Bool {
  center(tab.bounding_box(button)).distance(center(before)) < 0.01
}

test "pointing at a chef lifts its apron, and gives each raccoon's figures and excuse" {
  tab = open_window()
  play_out(tab, "The Pie Case")
  tab.hover("Al's Alibi")
  expect tab.count(css(".lifted")) == 1 and tab.count(css("#chef-0 .lifted")) == 1
  expect tab.texts(css(".title-card .billing")) == ["“Chef Al” · 71 points, 42 oz stolen"]
  expect tab.texts(css(".title-card li p")) == [
    "Alphonse 15 points, stole 6 oz →",
    "“The head thought the mints were a welcome gift.”",
    "Dumpling 18 points, stole 12 oz ←",
    "“The belly ate a pie, purely as a counterweight.”",
    "Hamlet 21 points, stole 24 oz →",
    "“The knees had found a ham.”",
    "Gumshoe 17 points, stole nothing",
    "“The feet had been elsewhere.”",
  ]
  expect verdict(tab) == "Steady: 5.8 steps to spare on the shoulders of the feet."
  tab.hover("Play")
  expect tab.count(css(".title-card, .lifted")) == 0
}

test "on a phone, a tap opens the card and another closes it" {
  tab = open_window(390, has_touch_screen: true)
  tab.tap("Tall Paul's")
  expect card_title(tab) == "Tall Paul's" and not tab.overflows_horizontally(css("html"))
  tab.tap(each("Tall Paul's", "Close"))
  expect card_title(tab) == ""
}

test "as the film goes on, a card that's under the pointer moves only to get out of the way" {
  set_time_limit(2m)
  tab = open_window()
  tab.click("Midnight Oil")
  tab.hover("Close")
  before = tab.bounding_box(css(".title-card")).x
  for _ in 0..7 { tab.press("right") }
  wait(5s)
  expect tab.bounding_box(css(".title-card")).x != before
  expect not tab.bounding_box(css(".title-card")).overlaps(tab.bounding_box(css("#chef-7")))

  // Washed Grape goes from the eleventh lane to the twelfth, away from its card.
  tab.press_in("Washed Grape", "enter")
  tab.hover("Close")
  parked = tab.bounding_box(css(".title-card")).x
  tab.press_in("A to Z", "enter")
  wait(4s)
  expect tab.attribute(css("#chef-11"), "transform") == "translate(1430 490)"
  expect tab.bounding_box(css(".title-card")).x == parked
}

test "buns don't send a held chef behind its own card" {
  tab = open_window()
  tab.click("Peril")
  wait(4s)
  tab.click("Honest Human")
  feed(tab, "Hugh", 2)
  wait(4s)
  expect not tab.bounding_box(css(".title-card")).overlaps(tab.bounding_box(css("#chef-5")))
}

test "on a tablet, a bun's button stays where the finger left it" {
  tab = open_window()
  tab.tap("Peril")
  wait(4s)
  tab.tap("Honest Human")
  before = tab.bounding_box("Give Hugh a bun")
  for _ in 0..2 { tab.tap("Give Hugh a bun") }
  wait(4s)
  expect is_still_at(tab, "Give Hugh a bun", before)
}

test "as any chef is fed, by mouse or by finger, it stays in sight and the button stays still" {
  set_time_limit(3m)
  (is_touch, order, width) =
    each((false, "Peril", 1440), (true, "Food stolen", 1024), (true, "Peril", 390))
  tab = open_window(width, 1000, has_less_motion: true)
  tab.click("The Icebox")
  tab.click(order)
  for id, diner in cast.diners {
    wait(100ms)
    tab.press_in(css("#question-{id}"), "enter")
    button = "Give {diner.crew[1 + id % 3].name} a bun"
    before = tab.bounding_box(button)
    for _ in 0..3 {
      if is_touch { tab.tap(button) } else { tab.click(button) }
      wait(100ms)
      [window, chef, card] = tab.bounding_boxes(css(".scroller, #chef-{id}, .title-card"))
        else panic("the card has gone")
      expect chef.overlaps(window) and not chef.overlaps(card)
      expect is_still_at(tab, button, before)
    }

    tab.click("Confiscate 3 buns")
  }
}

test "on a phone, the film can be paused while a chef is held" {
  tab = open_window(390)
  tab.tap("Play")
  tab.tap("Tall Paul's")
  tab.tap("Pause")
  expect card_title(tab) == "Tall Paul's" and tab.is_visible("Play")
}

test "at any width, a held chef's card leaves the film's controls free" {
  set_time_limit(2m)
  tab = open_window(has_less_motion: true)
  tab.click("The Handshake")
  tab.press_in(each("Tall Paul's", "Ringtail Room", "Honest Human"), "enter")
  for width in 320..=1920 by 110 {
    tab.resize(width, 800)
    wait(100ms)
    card = tab.bounding_box(css(".title-card"))
    controls = tab.bounding_boxes(css(".sorter button, .projector button, .small-print label"))
    expect controls.size == 17 and not controls.any(control => control.overlaps(card))
  }
}

test "the longer caption of a shared lead doesn't push a bun's button from under the finger" {
  set_time_limit(2m)
  tab = open_window(has_less_motion: true)
  tab.click("The Pie Case")
  tab.click("Tall Paul's")
  for width in [320, 390, 430, 450, 740, 768, 820, 950, 1280] {
    tab.resize(width, 1400)
    wait(100ms)
    before = tab.bounding_box("Give Ladder a bun")
    tab.tap("Give Ladder a bun")
    expect is_still_at(tab, "Give Ladder a bun", before)
    tab.tap("Take a bun back from Ladder")
  }
}

test "a margin is given in steps, and food in ounces" {
  tab = open_window()
  tab.click("The Handshake")
  tab.click("Five Fingers")
  teetering = "Teetering: 1.5 steps to spare on the shoulders of the feet."
  expect verdict(tab) == teetering
  tab.click("Give Dodger a bun")
  expect verdict(tab) == teetering.replace("1.5", "0.5")
  tab.click("Give Dodger a bun")
  expect verdict(tab) == "Toppled: 0.5 steps too far on the shoulders of the feet."
  expect tab.texts(css(".title-card .head .figures")) == ["Dodger 21 points, stole 20 oz →"]
}

test "the card has buttons only once its chef is held, and its last line says so" {
  tab = open_window(1440, 900)
  (buttons, last_line) = (css(".title-card button"), css(".title-card > :last-child"))
  tab.hover("Loose Lid")
  expect tab.count(buttons) == 0
  expect tab.texts(last_line) == ["Click to hold this chef, and slip someone a bun."]
  tab.click("Loose Lid")
  expect tab.count(buttons) == 13
  expect tab.texts(last_line) == ["A bun weighs 3 oz, and counts as stolen in every scene."]
}
