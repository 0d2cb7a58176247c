// Which chef the iris is closed on.
import ./cabinet

// The chef that's under the mouse, or the one that has been tabbed to, whichever came last.
var pointed: Size? = none
pub var tabbed: Size? = none

// A chef that has been clicked is held for questioning, wherever the pointer goes.
pub var held: Size? = none

// The chef that the iris is on, unless only the mouse has put it there.
pub live chosen = if @held is none { @tabbed } else { @held }

pub live subject = if @chosen is none { @pointed } else { @chosen }

pub fn point_at(id: Size) {
  if @tabbed == id { return }
  @pointed = id
  @tabbed = none
}

pub fn point_away_from(id: Size) {
  if @pointed == id { @pointed = none }
}

pub fn tab_to(id: Size) {
  @tabbed = id
  @pointed = none
}

pub fn lose_focus(id: Size) {
  @tabbed = none
  point_away_from(id)
}

pub fn hold(id: Size) {
  @held = id
  cabinet.open_file(id)
}

pub fn toggle_hold(id: Size) {
  if @held == id { release() } else { hold(id) }
}

// The focus may be on the title card, which is about to go, so it returns to the chef.
pub fn release() {
  if @held is some(id) { Window.focus("question-{id}") }
  open_iris()
}

pub fn open_iris() {
  @held = none
  @pointed = none
  @tabbed = none
}
