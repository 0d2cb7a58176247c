import test_tabs { BrowserTab, css }
import ./helpers { feed, open_window, search_notebook }

with test_tabs

fn row(tab: BrowserTab, place: Int) -> List<Text> {
  tab.texts(css(".notebook tbody tr:nth-child({place}) td"))
}

fn passing_for(tab: BrowserTab) -> List<Text> { tab.texts(css(".notebook tbody td:nth-child(3)")) }
fn footer(tab: BrowserTab) -> Text { tab.texts(css(".notebook footer")).join("") }

test "the notebook begins with the greatest thief so far" {
  tab = open_window()
  expect row(tab, 1)
    == ["Clatter", "Loose Lid", "Head", "12", "11", "The head had skipped breakfast."]
  tab.click("The Pantry")
  expect row(tab, 1)[..5] == ["Clatter", "Loose Lid", "A hat", "18", "27"]
}

test "the notebook sorts by points, either way, and has two pages" {
  tab = open_window(1440, 900)
  tab.click("The Handshake")
  heading = css(".notebook th button", text: "Points")
  tab.click(heading)
  expect row(tab, 1)[..4] == ["Prudence", "Honest Human", "Feet", "14"]
  expect row(tab, 2)[..4] == ["Earnest", "Honest Human", "Knees", "14"]
  tab.click(heading)
  expect row(tab, 1)[..5] == ["Stilts", "Tall Paul's", "A hat", "26", "16"]
  expect footer(tab).starts_with("1–25 of 48")
  tab.click("Next page")
  expect tab.count(css(".notebook tbody tr")) == 23 and footer(tab).starts_with("26–48 of 48")
}

test "a search for a diner finds its four raccoons, whose rows follow the buns" {
  tab = open_window(1440, 900)
  tab.click("The Icebox")
  expect tab.texts(css(".notebook header p")) == ["Every raccoon after scene 4, “The Icebox.”"]
  search_notebook(tab, "al's alibi")
  expect row(tab, 1)[0] == "Hamlet" and passing_for(tab) == ["A hat", "A hat", "A hat", "A hat"]
  tab.press_in("Al's Alibi", "enter")
  feed(tab, "Dumpling", 2)
  expect passing_for(tab) == ["Knees", "Belly", "Head", "Feet"]
  expect row(tab, 2) == ["Dumpling", "Al's Alibi", "Belly", "14", "6", "The belly had a witness."]
}

test "a search that finds nobody says so, and leaves the chart whole" {
  tab = open_window(1440, 900)
  search_notebook(tab, "zebra")
  expect tab.count(css(".notebook .name")) == 0 and footer(tab) == "No results"
  expect tab.count(css(".chef .raccoon")) == 48
}
