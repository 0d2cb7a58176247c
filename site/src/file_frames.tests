import test_tabs { BrowserTab, css }
import ./helpers { card_title, feed, open_window }
import ./scenes { Scene }

with test_tabs

fn open_name(tab: BrowserTab) -> Text { tab.texts(css(".file h3"))[0].replace("The file on ", "") }

fn findings(tab: BrowserTab, scene: Scene) -> List<Text> {
  tab.texts(css("#frame-{scene.name} p:not(.turn)"))
}

fn turns(tab: BrowserTab, scene: Scene) -> List<Text> {
  tab.texts(css("#frame-{scene.name} .turn"))
}

// Only what's said of falls and buns, in each frame from The Door on.
fn upsets(tab: BrowserTab) -> List<Text> {
  Scene.all[..tab.count(css(".file li"))].map(
    scene => turns(tab, scene).filter(sentence => not sentence.starts_with("Passed")).join(" ")
  )
}

test "at first Al's Alibi's file is open, with one frame and no gains" {
  tab = open_window()
  expect open_name(tab) == "Al's Alibi" and tab.texts(css(".file h4")) == ["The Door"]
  expect findings(tab, :door) == [
    "45 points",
    "6 oz stolen",
    "Steady: 18.0 steps to spare on the shoulders of the belly.",
    "Alphonse stole 6 oz.",
    "The head thought the mints were a welcome gift.",
  ]
  expect tab.name_of(css("#frame-door .food")) == "candy"
}

test "a file has a frame for each scene reached, through going back and Replay" {
  tab = open_window()
  tab.click("The Icebox")
  tab.click("The Sink")
  expect tab.texts(css(".file h4")) == ["The Door", "The Sink", "The Pantry", "The Icebox"]
  expect tab.texts(css(".file [aria-current=true] h4")) == ["The Sink"]
  tab.click("The Handshake")
  tab.click("Replay")
  expect tab.count(css(".file li")) == 8
}

test "at The Handshake, each frame still has its own scene's gains, theft and excuse" {
  tab = open_window()
  tab.click("The Handshake")
  expect findings(tab, :icebox) == [
    "61 points (+7)",
    "30 oz stolen (+16)",
    "Toppled: 2.0 steps too far on the shoulders of the feet.",
    "Hamlet stole 16 oz.",
    "The knees had found a ham.",
  ]
  expect tab.name_of(css("#frame-icebox .food")) == "ham"
  expect findings(tab, :griddle)[1] == "30 oz stolen (+0)"
  expect findings(tab, :griddle)[3] == "Nothing went missing."
  expect findings(tab, :sink)[4] == "The knees were only rinsing those carrots."
}

test "all 62 thefts are on file, each with its excuse" {
  tab = open_window()
  tab.click("The Handshake")
  var count = 0
  for diner in cast.diners {
    tab.click("The file on {diner.name}")
    expect tab.texts(css(".file q"))
      == diner.thefts.map(theft => "The {theft.part.name} {theft.excuse}")
    count += tab.count(css(".file .food"))
  }

  expect count == 62
}

test "a bun is in every total, but is no scene's theft" {
  tab = open_window()
  tab.click("The Sink")
  tab.press_in("Tall Paul's", "enter")
  tab.click("Give Ladder a bun")
  expect findings(tab, :door)[1] == "9 oz stolen" and findings(tab, :door)[3] == "Paul stole 6 oz."
  expect findings(tab, :sink)[1] == "15 oz stolen (+6)"
  expect findings(tab, :sink)[3] == "Ladder stole 6 oz."
}

test "holding a chef opens its file, which stays open, and pointing opens none" {
  tab = open_window()
  tab.hover("Loose Lid")
  tab.hover("The file on Five Fingers")
  expect open_name(tab) == "Al's Alibi"
  tab.click("Tall Paul's")
  tab.click("Close")
  expect open_name(tab) == "Tall Paul's"

  // A name opens another file without letting the chef go, and letting it go opens none.
  tab.click("Loose Lid")
  tab.click("The file on Five Fingers")
  expect open_name(tab) == "Five Fingers" and card_title(tab) == "Loose Lid"
  tab.click("Loose Lid")
  expect open_name(tab) == "Five Fingers"
}

test "following a raccoon opens its file, and taking the tag off opens none" {
  tab = open_window()
  tab.click("Follow Clatter")
  expect open_name(tab) == "Loose Lid"
  tab.click("The file on Five Fingers")
  tab.click("Follow Clatter")
  expect open_name(tab) == "Five Fingers"

  // That goes for a raccoon whose chef is already held, too.
  tab.click("Tall Paul's")
  tab.click("The file on Five Fingers")
  tab.click(css(".title-card .knees [aria-pressed]"))
  expect open_name(tab) == "Tall Paul's"
}

test "a fall and a recovery are put down to the thief of that scene, until buns prevent them" {
  tab = open_window()
  tab.click("The Pie Case")
  expect upsets(tab) == ["", "", "", "Brought down by Hamlet.", "", "Saved by Dumpling."]
  tab.press_in("Al's Alibi", "enter")
  feed(tab, "Dumpling", 3)
  expect upsets(tab) == ["", "", "", "Up only because of buns.", "Up only because of buns.", ""]
}

test "one bun for Ladder brings Tall Paul's down two scenes early, by another thief" {
  tab = open_window()
  for button in ["The Handshake", "Food stolen"] { tab.click(button) }
  tab.press_in("Tall Paul's", "enter")
  expect upsets(tab) == ["", "", "", "", "", "", "", "Brought down by Ladder."]
  tab.click("Give Ladder a bun")
  expect upsets(tab)[4..] == [
    "",
    "Brought down by Mezzanine. Down only because of buns.",
    "Down only because of buns.",
    "",
  ]
}

test "with nine buns Honest Human arrives as hats, until they're confiscated" {
  tab = open_window()
  tab.click("The Pie Case")
  tab.press_in("Honest Human", "enter")
  feed(tab, "Hugh", 9)
  expect findings(tab, :door)[1] == "27 oz stolen"
  expect findings(tab, :door)[3] == "Nothing went missing."
  expect turns(tab, :door) == ["Arrived as hats.", "Down only because of buns."]
  tab.click("Confiscate 9 buns")
  expect findings(tab, :door)[1] == "0 oz stolen" and turns(tab, :door).is_empty()
}

test "a diner that's down at The Door has arrived as hats, even if it has a thief there" {
  tab = open_window()
  tab.click("Loose Lid")
  feed(tab, "Clatter", 5)
  expect findings(tab, :door)[3] == "Clatter stole 11 oz."
  expect turns(tab, :door) == ["Arrived as hats.", "Down only because of buns."]
}

test "drawing level with a diner isn't passing it, but pulling ahead afterward is" {
  tab = open_window()
  tab.click("The Handshake")
  expect turns(tab, :icebox)
    == ["Brought down by Hamlet.", "Passed Dave's, Really and Washed Grape."]
  expect turns(tab, :griddle)[0] == "Passed Loose Lid."
  tab.click("The file on Ringtail Room")
  expect turns(tab, :pies) == ["Passed Five Fingers."]
  expect turns(tab, :bins) == ["Passed Bandit's Rest.", "Passed by Chez Poubelle."]
}

test "breaking a tie that dates from The Door isn't passing" {
  tab = open_window()
  tab.click("The Handshake")
  tab.click("The file on Dave's, Really")
  expect turns(tab, :sink) == ["Passed by Five Fingers and Ringtail Room and Washed Grape."]
}

test "from A to Z, nobody passes anyone" {
  tab = open_window()
  tab.click("The Handshake")
  expect tab.count(css(".turn"), showing: "Passed") > 0
  tab.click("A to Z")
  for diner in cast.diners {
    tab.click("The file on {diner.name}")
    expect tab.count(css(".turn"), showing: "Passed") == 0
  }
}
