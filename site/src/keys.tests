import random
import test_tabs { css, wait }
import ./helpers { open_window, scene_shown }
import ./scenes { Scene }

with test_tabs

test "an arrow key moves by one scene, wherever the focus is" {
  tab = open_window()
  tab.click(each("Peril", "The Door", "Loose Lid"))
  for key in ["right", "right", "right", "left"] { tab.press(key) }
  expect scene_shown(tab) == "The Pantry"
}

test "P plays and pauses, but not in the search box" {
  tab = open_window()
  tab.press("p")
  expect tab.is_visible("Pause")
  tab.press("p")
  tab.press_in("Search the notebook", "p")
  expect tab.is_visible("Play")
}

test "an arrow counts from the scene that's showing, and not the one that was clicked" {
  set_time_limit(2m)
  (key, scene) = each(("left", "The Icebox"), ("right", "The Pie Case"))
  tab = open_window()
  tab.click("The Door")
  tab.press("p")
  wait(16s)
  expect scene_shown(tab) == "The Griddle"
  tab.press(key)
  expect scene_shown(tab) == scene
}

test "holding P down starts the film once" {
  tab = open_window()
  tab.key_down("p")
  for _ in 0..9 { tab.key_repeat("p") }
  tab.key_up("p")
  expect scene_shown(tab) == "The Sink" and tab.is_visible("Pause")
}

type Move = left | right | p(is_held: Bool) | watch | pick(Scene) | sort

// One long session is much cheaper than many short ones, which would each load the page.
fn drawn_moves() -> List<Move> {
  var rng = random.new(1), moves = List<Move>()
  for _ in 0..250 {
    choices: List<Move> = [
      :left,
      :right,
      :p(false),
      :p(true),
      :watch,
      :pick(Scene.all[rng.below(8)]),
      :sort,
    ]
    moves.push(choices[rng.below(choices.size)])
  }

  moves
}

test "the keys follow the scene that's showing, whatever came before" {
  set_time_limit(3m)
  tab = open_window(has_less_motion: true)
  var scene = 0, is_playing = false, is_in_strip = false
  for move in drawn_moves() {
    match move {
      :left | :right => {
        tab.press(if move == :left { "left" } else { "right" })
        scene += if move == :left { -1 } else { 1 }
        scene = if is_in_strip { scene.floor_mod(8) } else { scene.clamp(0, 7) }
        is_playing = false
      }
      :p(is_held) => {
        tab.key_down("p")
        if is_held { tab.key_repeat("p") }
        tab.key_up("p")
        is_playing = not is_playing
        if is_playing { scene = (scene + 1) % 8 }
      }
      :watch => {
        if is_playing {
          wait(5s)
          scene += 1
        }
      }
      :pick(chosen) => {
        tab.click(chosen.title)
        scene = Int(chosen)
        is_in_strip = true
        is_playing = false
      }
      :sort => {
        tab.click("Peril")
        is_in_strip = false
      }
    }

    if scene == 7 { is_playing = false }
    expect scene_shown(tab) == Scene.all[scene].title and tab.is_visible("Pause") == is_playing
  }
}

test "Escape lets a chef go from the search box too" {
  tab = open_window()
  tab.click("Loose Lid")

  // Escape takes the page back up, where a mouse that was left on the chef would point at it again.
  tab.hover(css("h1"))
  tab.type("Search the notebook", "ham")
  expect tab.count(css(".title-card")) == 1
  tab.press("escape")
  expect tab.count(css(".title-card")) == 0 and tab.is_focused("Loose Lid")
}
