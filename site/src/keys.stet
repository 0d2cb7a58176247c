// The keyboard's shortcuts.
import widgets/shortcuts { Command }
import ./film
import ./spotlight

type Shortcut = back | next | play | release

const commands: List<Command<Shortcut>> = [
  Command { id: Shortcut.back, label: "Scene before", keys: "left" },
  Command { id: Shortcut.next, label: "Scene after", keys: "right" },
  Command { id: Shortcut.play, label: "Play or pause", keys: "p" },
  Command { id: Shortcut.release, label: "Open the iris", keys: "escape" },
]

var listener = shortcuts.Listener()

pub fn press(event: KeyEvent) {
  shortcut = @listener.press(event, commands) else return
  match shortcut {
    :back => film.step_back()
    :next => film.step_forward()
    :play => if not event.repeat { film.toggle_playing() }
    :release => spotlight.release()
  }
}

pub view Reminder() { <shortcuts.Sheet commands={commands} class="wide-only"/> }
