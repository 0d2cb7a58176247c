import test_tabs { css, wait }
import ./helpers { open_window }

with test_tabs

test "the notebook begins with the greatest thief so far" {
  tab = open_window()
  first_row = css(".ledger tbody tr:first-child td")
  expect tab.texts(first_row)
    == ["Clatter", "Loose Lid", "Head", "12", "11", "The head had skipped breakfast."]
  tab.click("The Pantry")
  expect tab.texts(first_row)[..5] == ["Clatter", "Loose Lid", "A hat", "18", "27"]
}

test "a raccoon that's found in the notebook keeps its tag through a tumble and a shuffle" {
  tab = open_window()
  tab.type("Search the notebook", "hamlet")
  wait(1s)
  expect tab.texts(css(".ledger .name")) == ["Hamlet"]
  tab.click("Follow Hamlet")
  expect tab.texts(css(".name-tag")) == ["Hamlet"]

  // Al is in the sixth lane, and Hamlet's 11 points stand on the 12 of the feet.
  expect tab.attribute(css(".name-tag"), "transform") == "translate(734 420)"

  // Now Al is in the first lane, and Hamlet is the second hat, with 20 points.
  tab.click("The Icebox")
  tab.click("A to Z")
  wait(5s)
  expect tab.attribute(css(".name-tag"), "transform") == "translate(142 450)"
}

test "following another raccoon moves the tag, and following it again takes the tag off" {
  tab = open_window()
  tab.click("Follow Clatter")
  tab.click("Tall Paul's")
  tab.click(css(".title-card .knees [aria-pressed]"))
  expect tab.texts(css(".name-tag")) == ["Ladder"]
  tab.click(css(".title-card .knees [aria-pressed]"))
  expect tab.count(css(".name-tag")) == 0
}
