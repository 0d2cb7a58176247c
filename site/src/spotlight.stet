// Which chef the iris is closed on.
import ./cabinet

// A chef that has been clicked is held for questioning, wherever the pointer goes.
pub var held: Size? = none

// Between the mouse and the Tab key, only the one that came last counts.
type Attention = nobody | pointed_at(Size) | tabbed_to(Size)

var attention = Attention.nobody

pub live tabbed = if @attention is :tabbed_to(id) { some(id) } else { none }

pub live in_iris = match (@held, @attention) {
  (some(id), _) => some(id)
  (none, :pointed_at(id) | :tabbed_to(id)) => some(id)
  (none, :nobody) => none
}

// Chefs also pass under a mouse that's at rest, so it has to move to take over from the Tab key.
pub fn mouse_enters(id: Size) {
  if @tabbed is none { @attention = :pointed_at(id) }
}

pub fn mouse_moves_over(id: Size) {
  if @tabbed is not none and @tabbed != id { @attention = :pointed_at(id) }
}

pub fn mouse_leaves(id: Size) {
  if @attention == :pointed_at(id) { @attention = :nobody }
}

pub fn tab_to(id: Size) { @attention = :tabbed_to(id) }

pub fn lose_focus(id: Size) {
  if @tabbed is not none or @attention == :pointed_at(id) { @attention = :nobody }
}

pub fn hold(id: Size) {
  @held = id
  cabinet.open_file(id)
}

pub fn toggle_hold(id: Size) {
  if @held == id { release() } else { hold(id) }
}

// The focus may be on the title card, which is about to go, so it returns to the chef.
pub fn release() {
  if @held is some(id) { Window.focus("question-{id}") }
  open_iris()
}

pub fn open_iris() {
  @held = none
  @attention = :nobody
}
