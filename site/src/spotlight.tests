import test_tabs { css, wait }
import ./helpers { card_title, open_window, verdict }

with test_tabs

test "a held chef stays in the iris through other scenes and orders" {
  tab = open_window()
  tab.click("Tall Paul's")
  tab.click("The Bins")
  tab.click("A to Z")
  wait(5s)
  tab.hover("Al's Alibi")
  expect card_title(tab) == "Tall Paul's"
  expect verdict(tab) == "Teetering: 0.1 steps to spare on the shoulders of the feet."
  tab.click("Al's Alibi")
  expect card_title(tab) == "Al's Alibi"
  tab.click("Al's Alibi")
  expect card_title(tab) == ""
}

test "the keyboard goes along the lineup, into the card and back" {
  tab = open_window()
  tab.focus("Tall Paul's")
  tab.press("tab")
  expect card_title(tab) == "Bandit's Rest"
  tab.press("enter")
  expect tab.is_focused("Close")
  tab.press(each("escape", "enter"))
  expect card_title(tab) == "" and tab.is_focused("Bandit's Rest")
}

test "a click in the dark lets a held chef go" {
  tab = open_window()
  tab.click("Tall Paul's")
  tab.point_at(css(".shutter"), 20.0, 20.0)
  expect card_title(tab) == "Tall Paul's"
  tab.pointer_down()
  tab.pointer_up()
  expect card_title(tab) == ""
}

test "once the iris has been opened, the mouse has to come to the chef again to close it" {
  tab = open_window()
  tab.hover("Loose Lid")
  tab.press("escape")
  tab.point_at("Loose Lid", 40.0, 100.0)
  expect card_title(tab) == ""
  tab.hover("Play")
  tab.hover("Loose Lid")
  expect card_title(tab) == "Loose Lid"
}
