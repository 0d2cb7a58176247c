import test_tabs { css }
import ./helpers { open_window }

with test_tabs

test "the notebook begins with the greatest thief so far" {
  tab = open_window()
  first_row = css(".ledger tbody tr:first-child td")
  expect tab.texts(first_row)
    == ["Clatter", "Loose Lid", "Head", "12", "11", "The head had skipped breakfast."]
  tab.click("The Pantry")
  expect tab.texts(first_row)[..5] == ["Clatter", "Loose Lid", "A hat", "18", "27"]
}
