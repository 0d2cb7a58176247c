import test_tabs { open_tab, wait }
import ./helpers { scene_shown }
import ./scenes { Scene }

with test_tabs

test "an arrow key moves by one scene, wherever the focus is" {
  tab = open_tab("/")
  tab.click(each("Peril", "The Door", "Loose Lid"))
  for key in ["right", "right", "right", "left"] { tab.press(key) }
  expect scene_shown(tab) == "The Pantry"
}

test "P plays and pauses, but not in the search box" {
  tab = open_tab("/")
  tab.press("p")
  expect tab.is_visible("Pause")
  tab.press("p")
  tab.press_in("Search the notebook", "p")
  expect tab.is_visible("Play")
}

test "the right arrow goes on from the scene that's showing, after the film has left the focused one" {
  tab = open_tab("/")
  tab.click("The Door")
  tab.press("p")
  wait(16s)
  expect scene_shown(tab) == "The Griddle"
  tab.press("right")
  expect scene_shown(tab) == "The Pie Case"
}

test "holding P down starts the film once" {
  tab = open_tab("/")
  tab.key_down("p")
  for _ in 0..9 { tab.key_repeat("p") }
  tab.key_up("p")
  expect scene_shown(tab) == "The Sink" and tab.is_visible("Pause")
}

type Move = left | right | p(is_held: Bool) | watch | pick(Scene) | sort
type Moves = List<Move> where it.size <= 10

test "the keys follow the scene that's showing, whatever came before" (moves: Moves) {
  set_time_limit(2m)
  tab = open_tab("/")
  var scene = 0, is_playing = false
  for move in moves {
    match move {
      :left | :right => {
        tab.press(if move == :left { "left" } else { "right" })
        scene = (scene + (if move == :left { -1 } else { 1 })).clamp(0, 7)
        is_playing = false
      }
      :p(is_held) => {
        tab.key_down("p")
        if is_held { tab.key_repeat("p") }
        tab.key_up("p")
        is_playing = not is_playing
        if is_playing { scene = (scene + 1) % 8 }
      }
      :watch => {
        if is_playing {
          wait(5s)
          scene += 1
        }
      }
      :pick(chosen) => {
        tab.click(chosen.title)
        scene = Int(chosen)
        is_playing = false
      }
      :sort => tab.click("Peril")
    }

    if scene == 7 { is_playing = false }
    expect scene_shown(tab) == Scene.all[scene].title and tab.is_visible("Pause") == is_playing
  }
}
