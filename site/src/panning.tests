// Where the chart is too wide for the window, who it keeps up with.
import random
import test_tabs { BrowserTab, becomes_true, css, wait }
import ./cast
import ./helpers {
  bars_of, card_title, held_card_title, is_between_edges, is_clear_of_card, open_window, play_out,
  search_notebook, verdict,
}
import ./ranking { Order }
import ./scenes { Scene }

with test_tabs

// The chart is scrolled back to the left, wherever an earlier fall has taken it.
fn start_at_left_of(tab: BrowserTab, scene: Str) {
  play_out(tab, scene)
  tab.scroll_by(css(".scroller"), -2000.0, 0.0)
}

fn scrolled(tab: BrowserTab) -> F64 {
  [frame, picture] = tab.bounding_boxes(css(".scroller, .picture")) else panic("there's no chart")
  frame.x - picture.x
}

// All four raccoons are between the chart's edges in every frame until they're hats.
fn expect_fall_seen(tab: BrowserTab, id: DinerId) {
  var frames_in_midair = 0
  for _ in 0..80 {
    if tab.count(css("#chef-{id} .chalk")) == 1 {
      expect is_between_edges(tab, bars_of(id))
      frames_in_midair += 1
    }

    if tab.count(css("#chef-{id} .hat")) == 4 { break }
    wait(50ms)
  }

  expect frames_in_midair >= 18 and tab.count(css("#chef-{id} .hat")) == 4
}

test "a phone sees Al's Alibi fall, and then Bandit's Rest, which is the first of two" {
  set_time_limit(2m)
  tab = open_window(each(320, 390))
  start_at_left_of(tab, "The Pantry")
  expect not is_between_edges(tab, bars_of(0))
  tab.click("Next")
  expect_fall_seen(tab, 0)
  wait(5s)
  expect not is_between_edges(tab, bars_of(1))
  tab.click("Next")
  expect_fall_seen(tab, 1)
}

test "a fall is seen when the film plays, skips or goes back" {
  set_time_limit(2m)
  (from, button) =
    each(("The Pantry", "Play"), ("The Sink", "The Griddle"), ("The Pie Case", "Back"))
  tab = open_window(390)
  start_at_left_of(tab, from)
  expect not is_between_edges(tab, bars_of(0))
  tab.click(button)
  expect_fall_seen(tab, 0)
}

test "a chef that falls while it's walking is kept in sight" {
  set_time_limit(2m)
  tab = open_window(390)
  start_at_left_of(tab, "The Pantry")
  tab.click("A to Z")
  wait(100ms)
  tab.click("Next")
  expect_fall_seen(tab, 0)
}

test "with less motion, the chart goes to where the hats have cut to" {
  set_time_limit(2m)
  tab = open_window(390)
  start_at_left_of(tab, "The Door")
  tab.set_reduced_motion(true)
  tab.click("The Handshake")
  wait(100ms)
  expect tab.count(css("#chef-1 .hat")) == 4 and is_between_edges(tab, bars_of(1))
}

test "the chart stays with a chef that's held or followed, whoever falls" {
  set_time_limit(2m)
  tab = open_window(390)
  start_at_left_of(tab, "The Pantry")
  tab.press_in(each("Follow Paul", "Tall Paul's"), "enter")
  for _ in 0..2 {
    tab.click("Next")
    for _ in 0..10 {
      expect is_between_edges(tab, bars_of(10)) and scrolled(tab) == 0.0
      wait(400ms)
    }
  }
}

test "once the chef has landed, or if nobody falls, the chart stays where it's put" {
  set_time_limit(2m)
  tab = open_window(390)
  start_at_left_of(tab, "The Pantry")
  tab.click("Next")
  wait(5s)
  tab.scroll_by(css(".scroller"), 2000.0, 0.0)
  place = scrolled(tab)
  for button in ["A to Z", "The Sink"] {
    tab.click(button)
    wait(4s)
    expect scrolled(tab) == place and place > 500.0
  }
}

test "One Guy Grill is still in sight once the phone is turned, or the window narrowed" {
  (width, height, narrowed, taller) = each((844, 390, 390, 844), (1440, 900, 500, 900))
  tab = open_window(width, height)
  tab.tap("One Guy Grill")
  wait(1s)
  tab.resize(narrowed, taller)
  wait(20ms)
  expect is_between_edges(tab, bars_of(8))
}

test "Hamlet's chef is in sight once the phone is turned, and while it gets up" {
  set_time_limit(2m)
  tab = open_window(844, 390)
  tab.tap("Follow Hamlet")
  tab.tap("The Icebox")
  wait(5s)
  tab.resize(390, 844)
  wait(20ms)
  expect is_between_edges(tab, bars_of(0)) and tab.count(css("#chef-0 .hat")) == 4
  tab.tap("The Pie Case")
  for _ in 0..60 {
    wait(50ms)
    expect is_between_edges(tab, bars_of(0))
  }

  expect tab.count(css("#chef-0 .chalk")) == 0
}

type Move = hold | tab_to | follow | escape | scene | order

test "whoever is being watched is in sight after every move, and after every change of width" {
  set_time_limit(4m)
  tab = open_window(844, 900, has_less_motion: true)
  var rng = random.new(3), held: Int? = none, tabbed: Int? = none, followed: Int? = none
  for _ in 0..80 {
    id = rng.below(12)
    move = Move.all[rng.below(Move.all.size)]

    // The other moves take the focus elsewhere, or open the iris.
    if move != :scene { tabbed = none }
    match move {
      :tab_to => {
        tab_to(tab, cast.diners[id].name)
        tabbed = id
      }
      :hold => {
        tab.press_in(css("#question-{id}"), "enter")
        held = if held == id { none } else { id }
      }
      :follow => {
        row = ".notebook tbody tr:nth-child({1 + rng.below(25)})"
        name = tab.texts(css("{row} td"))[1]
        tab.press_in(css("{row} button"), "enter")
        followed = if tab.count(css(".name-tag")) == 0 {
          none
        } else {
          cast.diners.find_where(diner => diner.name == name)
        }

        if followed is not none and held != followed { held = none }
      }
      :escape => {
        tab.press("escape")
        held = none
      }
      :scene => for _ in 0..=id % 3 {
        tab.press(if id < 7 { "right" } else { "left" })
      }
      :order => tab.press_in(css(".sorter button", text: Order.all[rng.below(5)].label), "enter")
    }

    wait(100ms)
    watched = [held, tabbed, followed].filter_map(chef => chef).first() else continue
    expect is_between_edges(tab, bars_of(watched))
    tab.resize(320 + rng.below(900), 900)
    wait(20ms)
    expect is_between_edges(tab, bars_of(watched))
  }
}

// The chart comes from the side, so that the chef is as near that edge as it's allowed to be.
test "at either edge, a watched chef and its tag are in sight in every frame of a fall and back" {
  set_time_limit(3m)
  (button, selector) =
    each(("Al's Alibi", "#chef-0 .fur"), ("Follow Dumpling", "#chef-0 .fur, .name-tag"))
  tab = open_window(390)
  start_at_left_of(tab, "The Pantry")
  tab.scroll_by(css(".scroller"), each(0.0, 2000.0), 0.0)
  tab.press_in(button, "enter")
  for (key, hats) in [("right", 4), ("left", 0)] {
    tab.press(key)
    for _ in 0..25 {
      wait(110ms)
      expect is_between_edges(tab, selector)
    }

    expect tab.count(css("#chef-0 .hat")) == hats
  }
}

test "someone who has scrolled away is brought back by a new width, and not by a new height" {
  tab = open_window(390, 844)
  tab.tap("Tall Paul's")
  tab.scroll_by(css(".scroller"), 2000.0, 0.0)
  tab.resize(390, 700)
  wait(100ms)
  expect not is_between_edges(tab, bars_of(10))
  tab.resize(400, 700)
  wait(100ms)
  expect is_between_edges(tab, bars_of(10))
}

test "a fall is kept in sight when the phone is turned in the middle of it" {
  set_time_limit(2m)
  tab = open_window(844)
  start_at_left_of(tab, "The Pantry")
  tab.click("Next")
  wait(200ms)
  tab.resize(320, 800)
  wait(20ms)
  expect_fall_seen(tab, 0)
}

// Only the Tab key itself closes the iris.
fn tab_to(tab: BrowserTab, name: Str) {
  tab.focus(name)
  tab.press("shift+tab")
  tab.press("tab")
}

test "the chart keeps up with Washed Grape once it's tabbed to, ahead of a followed raccoon" {
  set_time_limit(3m)
  is_paul_followed = each(false, true)
  tab = open_window(720, 900)
  if is_paul_followed { tab.click("Follow Paul") }
  tab_to(tab, "Washed Grape")
  for _ in 0..7 {
    tab.press("right")
    wait(5s)
    expect tab.is_focused("Washed Grape")
      and card_title(tab) == "Washed Grape"
      and is_between_edges(tab, bars_of(11))
  }

  tab.press("escape")
  expect card_title(tab) == ""
    and is_between_edges(tab, bars_of(if is_paul_followed { 10 } else { 11 }))
}

test "the chart stays with a chef that's tabbed to, whoever falls or passes under a resting mouse" {
  set_time_limit(2m)
  tab = open_window(390)
  start_at_left_of(tab, "The Pantry")
  tab.hover("Bandit's Rest")
  tab_to(tab, "Honest Human")
  tab.press("right")
  for _ in 0..20 {
    wait(200ms)
    expect card_title(tab) == "Honest Human" and is_between_edges(tab, bars_of(5))
  }
}

// Paul is followed, and out of sight at the other end of the chart.
fn tab_away_from_paul(tab: BrowserTab) {
  tab.click("Follow Paul")
  tab_to(tab, "Midnight Oil")
  expect not is_between_edges(tab, bars_of(10))
}

test "the mouse takes the iris from a chef that's tabbed to, and never scrolls the chart" {
  tab = open_window(720, 900, has_less_motion: true)
  tab_away_from_paul(tab)
  place = scrolled(tab)
  for (target, card) in [
    ("Five Fingers", "Five Fingers"), ("Midnight Oil", "Midnight Oil"), ("Play", ""),
  ] {
    tab.hover(target)
    wait(1s)
    expect card_title(tab) == card and scrolled(tab) == place
  }

  // The followed raccoon is next in line, once something else happens.
  tab.press("right")
  wait(100ms)
  expect is_between_edges(tab, bars_of(10))
}

test "the chart doesn't dart to a followed raccoon in the middle of a Tab or a click" {
  tab = open_window(720, 900, has_less_motion: true)
  tab_away_from_paul(tab)
  place = scrolled(tab)
  tab.key_down("shift")
  tab.key_down("tab")
  wait(100ms)
  expect scrolled(tab) == place
  tab.key_up("tab")
  tab.key_up("shift")
  expect card_title(tab) == "Washed Grape" and scrolled(tab) == place
  tab.hover("Five Fingers")
  tab.pointer_down()
  wait(100ms)
  tab.pointer_up()
  expect held_card_title(tab) == "Five Fingers" and scrolled(tab) == place
}

test "tabbing on past the last chef takes the chart to the followed raccoon" {
  tab = open_window(720, 900, has_less_motion: true)
  tab_away_from_paul(tab)
  tab.press("tab")
  expect card_title(tab) == "" and is_between_edges(tab, bars_of(10))
}

test "on a phone, a held chef doesn't walk out of the picture" {
  tab = open_window(390, 900)
  tab.tap("Tall Paul's")
  tab.tap("A to Z")
  for _ in 0..10 {
    wait(250ms)
    expect is_between_edges(tab, bars_of(10)) and is_clear_of_card(tab, bars_of(10))
  }
}

test "whoever was last held or followed is lit and in sight, in each scene and order" {
  set_time_limit(3m)
  tab = open_window(each(320, 768, 1280), 900, has_less_motion: true)
  for id, diner in cast.diners {
    // Each is picked while the one before is still held or followed.
    if id % 2 == 0 {
      tab.press_in(css("#question-{id}"), "enter")
    } else {
      name = diner.crew[id / 2 % 4].name
      search_notebook(tab, name)
      tab.press_in("Follow {name}", "enter")
    }

    for button in [Scene.all[(id + 1) % 8].title, Order.all[(id + 1) % 5].label] {
      tab.press_in(css(".strip button, .sorter button", text: button), "enter")
      wait(100ms)
      expect is_between_edges(tab, bars_of(id)) and is_clear_of_card(tab, bars_of(id))
      expect tab.count(css("#chef-{id}.upstaged")) == 0
    }
  }
}

// Returns how far the chart has been scrolled.
fn swipe_to_right_end(tab: BrowserTab) -> F64 {
  tab.scroll_by(css(".scroller"), 2000.0, 0.0)
  expect scrolled(tab) > 500.0
  scrolled(tab)
}

test "someone who has scrolled away from a held chef is brought back only once it walks" {
  tab = open_window(390, 844)
  tab.tap("Tall Paul's")
  place = swipe_to_right_end(tab)
  tab.tap("Next")
  wait(5s)
  expect scrolled(tab) == place
  tab.tap("A to Z")
  wait(5s)
  expect scrolled(tab) != place and is_between_edges(tab, bars_of(10))
}

test "someone who has scrolled away from a held chef is brought back by the bun that topples it" {
  set_time_limit(2m)
  tab = open_window(390, 844)
  tab.tap("Tall Paul's")
  place = swipe_to_right_end(tab)
  for _ in 0..6 {
    tab.tap("Give Paul a bun")
    wait(2s)
  }

  expect scrolled(tab) == place
  expect verdict(tab) == "Teetering: 0.0 steps to spare on the shoulders of the belly."
  tab.tap("Give Paul a bun")
  wait(3s)
  expect verdict(tab) == "Toppled: 3.0 steps too far on the shoulders of the belly."
  expect tab.count(css("#chef-10 .hat")) == 4 and is_between_edges(tab, "#chef-10 .hat")
}

test "someone who scrolls away from a fall is brought back as the chef lands" {
  set_time_limit(2m)
  tab = open_window(390)
  start_at_left_of(tab, "The Bins")
  tab.press("right")
  _ = swipe_to_right_end(tab)
  expect becomes_true(3s, () => tab.count(css("#chef-10 .hat")) == 4)
  expect is_between_edges(tab, bars_of(10))
}

test "the chart doesn't return to a fall once another chef has been held" {
  set_time_limit(2m)
  tab = open_window(390)
  start_at_left_of(tab, "The Pantry")
  tab.press("right")
  tab.press_in("Tall Paul's", "enter")
  tab.press("escape")
  wait(5s)
  expect tab.count(css("#chef-0 .hat")) == 4 and scrolled(tab) == 0.0
}

test "a window that was wide enough for the whole chart keeps up again once it's narrowed" {
  tab = open_window(1440, 900)
  tab.click("Midnight Oil")
  for width in [1440, 900, 1440, 900] {
    tab.resize(width, 900)
    wait(20ms)
    expect is_between_edges(tab, bars_of(7)) and (scrolled(tab) > 0.0) == (width == 900)
  }
}

test "as a chef is let go, the chart goes to the followed one from where the reader had put it" {
  tab = open_window(390)
  tab.click("Follow Alphonse")
  tab.press_in("Midnight Oil", "enter")
  tab.scroll_by(css(".scroller"), -2000.0, 0.0)

  // The focus returns to Midnight Oil, at the far right, which mustn't count as where it was put.
  tab.press("escape")
  expect is_between_edges(tab, bars_of(0)) and tab.bounding_box(css("#chef-0 .mark")).x > 220.0
}
