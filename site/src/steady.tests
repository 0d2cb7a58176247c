// A change of scene leaves the page where it was put.
import test_tabs { BrowserTab, css, wait }
import ./helpers { open_window, scene_shown, scroll_page, top_of }

with test_tabs

// Runs the film from The Door to its end, by P or by the right arrow.
fn expect_still_to_the_end(tab: BrowserTab, selector: Str, key: Str) {
  top = top_of(tab, selector)
  for scene in 1..8 {
    if key == "right" or scene == 1 { tab.press(key) }
    expect top_of(tab, selector) == top
    wait(if key == "p" { 5s } else { 100ms })
    expect top_of(tab, selector) == top
  }

  expect scene_shown(tab) == "The Handshake"
}

test "the film doesn't throw the page back down to Hamlet's row in the notebook" {
  set_time_limit(3m)
  tab = open_window(1440, 900)
  tab.click("Follow Hamlet")
  expect_still_to_the_end(tab, ".chart", "p")
}

test "nor to the row of any raccoon on the notebook's first page" {
  set_time_limit(2m)
  tab = open_window(1440, 900, has_less_motion: true)
  tab.click(css(".ledger tbody tr:nth-child({each(1..=25)}) button"))
  expect_still_to_the_end(tab, ".chart", "right")
}

test "the film doesn't pull a reader of the case files up to the chef that was last held" {
  set_time_limit(3m)
  tab = open_window(1440, 900)
  tab.click("Five Fingers")
  tab.click("Close")
  scroll_page(tab, 1000.0)
  expect_still_to_the_end(tab, "#case-files", each("p", "right"))
  expect tab.is_focused("Five Fingers")
}
