// Which chef the iris is closed on.
import ./cabinet

// The chef that's under the pointer or has been tabbed to.
var pointed: Size? = none

// A chef that has been clicked is held for questioning, wherever the pointer goes.
pub var held: Size? = none

pub live subject = if @held is none { @pointed } else { @held }

pub fn point_at(id: Size) { @pointed = id }

pub fn point_away_from(id: Size) {
  if @pointed == id { @pointed = none }
}

pub fn hold(id: Size) {
  @held = id
  cabinet.open_file(id)
}

pub fn toggle_hold(id: Size) {
  if @held == id { release() } else { hold(id) }
}

// The focus may be on the title card, which is about to go, so it returns to the chef.
pub fn release() {
  if @held is some(id) { Window.focus("question-{id}") }
  open_iris()
}

pub fn open_iris() {
  @held = none
  @pointed = none
}
