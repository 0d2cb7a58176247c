import test_tabs { css, wait }
import ./helpers { boxes, center, glance, ids_from_the_left, open_window, search_notebook }

with test_tabs

test "a raccoon that's found in the notebook keeps its tag through a tumble and a shuffle" {
  tab = open_window()
  search_notebook(tab, "hamlet")
  expect tab.texts(css(".notebook .name")) == ["Hamlet"]
  tab.click("Follow Hamlet")
  expect tab.texts(css(".name-tag")) == ["Hamlet"]

  // Al is in the sixth lane, and Hamlet's 11 points stand on the 12 of the feet.
  expect tab.attribute(css(".name-tag"), "transform") == "translate(734 420)"

  // Now Al is in the first lane, and Hamlet is the second hat, with 20 points.
  tab.click("The Icebox")
  tab.click("A to Z")
  wait(5s)
  expect tab.attribute(css(".name-tag"), "transform") == "translate(142 450)"
}

test "the name tag is on its raccoon in every frame of a tumble, a shuffle and getting up" {
  set_time_limit(8m)
  (name, part) = each(("Hamlet", "knees"), ("Alphonse", "head"))
  tab = open_window()
  tab.click("Al's Alibi")
  tab.click(css(".title-card .{part} [aria-pressed]"))
  for (button, hats) in [("The Icebox", 4), ("A to Z", 4), ("The Pie Case", 0)] {
    tab.click(button)
    for _ in 0..45 {
      wait(glance)
      [fur, halo, label] =
        boxes(tab, "#chef-0 .{part} .fur, .halo, .name-tag text") else panic("the tag is missing")
      expect center(halo).distance(center(fur)) < 0.1
      expect fur.width < halo.width < fur.width + 15.0
        and fur.height < halo.height < fur.height + 15.0
      expect center(label).distance(center(fur)) < 85.0
    }

    expect tab.count(css("#chef-0 .hat")) == hats
    expect tab.texts(css(".name-tag")) == [name] and tab.count(css(".name-tag ~ .chef")) == 0
  }

  expect ids_from_the_left(tab)[0] == 0
}
