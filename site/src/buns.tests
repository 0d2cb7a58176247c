import test_tabs { css, wait }
import ./helpers { feed, held_card_title, news, open_window, play_out, verdict }

test "a raccoon holds from no buns to nine, and they're its own" {
  (hamlet, dumpling) = (RaccoonId { diner: 0, part: :knees }, RaccoonId { diner: 0, part: :belly })
  var buns = Buns()
  buns.take_back(dumpling)
  for _ in 0..12 { buns.give(hamlet) }
  expect buns.held_by(hamlet) == 9 and buns.held_by(dumpling) == 0 and buns.total() == 9
}

test "eight buns leave an honest head on the very edge, and the ninth topples it" with test_tabs {
  tab = open_window()
  tab.click("Honest Human")
  feed(tab, "Hugh", 8)
  wait(4s)
  expect verdict(tab) == "Teetering: 0.0 steps to spare on the shoulders of the belly."
  expect tab.count(css(".chef .hat")) == 0
  tab.click("Give Hugh a bun")
  wait(4s)
  expect tab.count(css("#chef-5 .hat")) == 4
  expect tab.texts(css(".title-card .head p"))
    == ["Hugh 10 points, stole 27 oz →", "“The head enjoyed taxes and daylight.”"]
  expect news(tab) == "Sudden hats at Honest Human! Tall Paul's leads with 54 points."
  expect tab.texts("Give Hugh a bun") == ["9 buns"]
  tab.click("Take a bun back from Hugh")
  wait(4s)
  expect tab.count(css(".chef .hat")) == 0
}

test "one bun changes the winner, until it's confiscated" with test_tabs {
  tab = open_window()
  tab.click("Ringtail Room")
  tab.click("Give Plié a bun")
  play_out(tab, "The Handshake")
  expect news(tab)
    == "Sudden hats at Ringtail Room and Tall Paul's! Five Fingers wins with 90 points."
  tab.click("Confiscate 1 bun")
  expect news(tab) == "Sudden hats at Tall Paul's! Ringtail Room wins with 94 points."
}

test "buns on the other side put a fallen chef back on its feet" with test_tabs {
  tab = open_window()
  play_out(tab, "The Icebox")
  tab.click("Al's Alibi")
  expect tab.count(css("#chef-0 .hat")) == 4
  feed(tab, "Dumpling", 2)
  wait(3s)
  expect tab.count(css("#chef-0 .hat")) == 0
}

test "a bun that topples the leader leaves two sharing the lead" with test_tabs {
  tab = open_window()
  for button in ["The Pie Case", "Tall Paul's", "Give Ladder a bun"] { tab.click(button) }
  expect news(tab)
    == "Sudden hats at Tall Paul's! The chef is back at Al's Alibi. Chez Poubelle and Ringtail Room share the lead with 80 points."
  tab.click("Take a bun back from Ladder")
  expect news(tab) == "The chef is back at Al's Alibi. Tall Paul's leads with 89 points."
}

test "three share the lead, until one of them falls with the same points" with test_tabs {
  tab = open_window()
  tab.click("The Sink")
  tab.click("Tall Paul's")
  feed(tab, "Ladder", 6)
  tab.press_in("Bandit's Rest", "enter")
  feed(tab, "Lefty", 7)
  expect news(tab)
    == "Sudden hats at Bandit's Rest and Tall Paul's! Five Fingers and Loose Lid and Washed Grape share the lead with 53 points."
  tab.press_in("Loose Lid", "enter")
  feed(tab, "Wobbles", 9)
  wait(4s)
  expect tab.count(css("#chef-6 .hat")) == 4 and tab.texts(css("#chef-6 .figure")) == ["53 points"]

  // Its hats aren't sudden, since those buns would have toppled it at The Door too.
  expect news(tab)
    == "Sudden hats at Bandit's Rest and Tall Paul's! Five Fingers and Washed Grape share the lead with 53 points."
}

test "Confiscate counts every diner's buns, and leaves the chef held" with test_tabs {
  tab = open_window(1440, 900)
  tab.click("Loose Lid")
  feed(tab, "Clatter", 1)
  tab.click("Tall Paul's")
  for raccoon in ["Paul", "Ladder"] { feed(tab, raccoon, 1) }
  tab.click("Confiscate 3 buns")
  expect tab.count(css(".confiscate")) == 0 and held_card_title(tab) == "Tall Paul's"
  expect tab.texts(css(".billing")) == ["“Chef Paul” · 54 points, 6 oz stolen"]
}
