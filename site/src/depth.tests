import test_tabs { css, wait }
import ./helpers { glance, ids_from_the_back, ids_from_the_left, open_window, play_out }

with test_tabs

test "hats are drawn in front of standing chefs, and raccoons in midair in front of both" {
  set_time_limit(2m)
  (standing, hats) = (".chef:not(:has(.chalk))", ".chef:has(.hat)")
  midair = ".chef:has(.chalk):not(:has(.hat))"
  tab = open_window()
  play_out(tab, "The Pantry")
  tab.click("The Griddle")
  var has_seen_all_three = false
  for _ in 0..50 {
    wait(glance)
    expect tab.count(css("{hats} ~ {standing}, {midair} ~ {standing}, {midair} ~ {hats}")) == 0
    if tab.count(css("{standing} ~ {hats} ~ {midair}")) > 0 { has_seen_all_three = true }
  }

  expect has_seen_all_three
}

test "a followed chef is in front in every frame, and the others keep their order" {
  set_time_limit(2m)

  // The first of these stands throughout, the second falls, and the third is already a hat.
  (name, followed) = each(("Pockets", 4), ("Fats", 1), ("Clatter", 6))
  tab = open_window()
  play_out(tab, "The Pantry")
  tab.click("Follow {name}")
  tab.click("The Griddle")
  var has_seen_all_three = false
  for _ in 0..50 {
    wait(glance)
    layers = [":not(:has(.chalk))", ":has(.placard)", ":has(.chalk):not(:has(.placard))"].map(
      kind => tab.texts(css(".chef:not(#chef-{followed}){kind} .name")).sorted()
    )
    expect ids_from_the_back(tab).last() == followed
    expect tab.texts(css(".chef .name"))[..11] == layers[0] + layers[1] + layers[2]
    if layers.all(layer => not layer.is_empty()) { has_seen_all_three = true }
  }

  expect has_seen_all_three
}

test "Hamlet's chef and its sign are in front in every frame of a shuffle" {
  set_time_limit(2m)
  tab = open_window()
  for button in ["Al's Alibi", css(".title-card .knees [aria-pressed]"), "Close", "A to Z"] {
    tab.click(button)
  }

  for _ in 0..45 {
    expect ids_from_the_back(tab) == [1, 2, 3, 4, 5, 6, 7, 8, 9, 10, 11, 0]
    wait(50ms)
  }

  expect tab.texts(css(".name-tag")) == ["Hamlet"] and ids_from_the_left(tab)[0] == 0
}
