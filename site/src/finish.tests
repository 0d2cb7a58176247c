import test_tabs { BrowserTab, css }
import ./cast
import ./helpers { ending, feed, open_window, play_out }
import ./ranking { Order }
import ./scenes { Scene }

with test_tabs

fn with_rosettes(tab: BrowserTab) -> List<Text> { tab.texts(css(".race .finish:has(.prize)")) }

fn ending_of(tab: BrowserTab, name: Str) -> Text {
  tab.click("The file on {name}")
  ending(tab)
}

test "each file says how its diner finished, whatever the order, without waiting for the fall" {
  set_time_limit(2m)
  tab = open_window(1440, 900)
  tab.click("The Handshake")
  expect ending(tab) == "Finished standing, 16 points behind Ringtail Room."
  expect tab.texts(css(".news")) == [""] and with_rosettes(tab) == ["Ringtail Room"]
  for order in Order.all {
    tab.click(css(".sorter button", text: order.label))
    expect cast.diners.map(diner => ending_of(tab, diner.name)) == [
      "Finished standing, 16 points behind Ringtail Room.",
      "Finished as hats, with 88 points.",
      "Finished as hats, with 96 points.",
      "Finished standing, 21 points behind Ringtail Room.",
      "Finished standing, 4 points behind Ringtail Room.",
      "Finished standing, 36 points behind Ringtail Room.",
      "Finished as hats, with 69 points.",
      "Finished standing, 10 points behind Ringtail Room.",
      "Finished standing, 28 points behind Ringtail Room.",
      "Won the day with 94 points.",
      "Finished as hats, with 100 points.",
      "Finished standing, 32 points behind Ringtail Room.",
    ]
  }
}

test "nobody has finished until The Handshake is reached, and Replay doesn't undo it" {
  tab = open_window()
  tab.click("The file on Ringtail Room")
  for _ in Scene.all[1..] {
    expect tab.count(css(".ending, .prize")) == 0
    tab.click("Next")
  }

  tab.click("Replay")
  expect ending(tab) == "Won the day with 94 points." and with_rosettes(tab) == ["Ringtail Room"]
}

test "a bun at The Sink changes the winner at once, until it's confiscated" {
  tab = open_window(1440, 900)
  tab.click("The Handshake")
  tab.click("The Sink")
  tab.press_in("Ringtail Room", "enter")
  tab.click("Give Plié a bun")
  expect ending(tab) == "Finished as hats, with 94 points."
  expect ending_of(tab, "Five Fingers") == "Won the day with 90 points."
  expect ending_of(tab, "Al's Alibi") == "Finished standing, 12 points behind Five Fingers."
  tab.click("Confiscate 1 bun")
  expect ending(tab) == "Finished standing, 16 points behind Ringtail Room."
  expect ending_of(tab, "Ringtail Room") == "Won the day with 94 points."
}

test "nobody wins if everyone is hats, and the only chef wins from the last row" {
  set_time_limit(2m)
  tab = open_window(1440, 900)
  tab.click("The Handshake")
  for diner in [0, 3, 4, 5, 7, 8, 9, 11].map(id => cast.diners[id]) {
    tab.press_in(diner.name, "enter")
    feed(tab, diner.crew[3].name, 9)
  }

  for diner in cast.diners {
    expect ending_of(tab, diner.name).starts_with("Finished as hats, ")
  }

  tab.press_in("Honest Human", "enter")
  expect ending(tab) == "Finished as hats, with 58 points." and tab.count(css(".prize")) == 0
  for _ in 0..9 { tab.click("Take a bun back from Hugh") }
  expect ending(tab) == "Won the day with 58 points." and with_rosettes(tab) == ["Honest Human"]
  expect tab.attribute(css(".finish:has(.prize)"), "style")?.contains("--row: 11") == true
}

test "as each winner is toppled in turn, the race, the file and the chart agree on the next" {
  set_time_limit(2m)
  tab = open_window(1440, 900)
  play_out(tab, "The Handshake")
  tab.click(each("Food stolen", "A to Z"))
  for diner in [9, 4, 7, 0, 3, 8, 11, 5].map(id => cast.diners[id]) {
    expect with_rosettes(tab) == [diner.name]
    expect tab.texts(css(".chef:has(.rosette) .name")) == [diner.name]
    tab.press_in(diner.name, "enter")
    expect ending(tab).starts_with("Won the day ")
    feed(tab, diner.crew[3].name, 9)
  }

  expect tab.count(css(".prize, .rosette")) == 0
}
