// Which chef the iris is closed on.
import ./cabinet
import ./cast { DinerId }

// A chef that has been clicked is held for questioning, wherever the pointer goes.
pub var held: DinerId? = none

// Between the mouse and the Tab key, only the one that came last counts.
type Attention = nobody | pointed_at(DinerId) | tabbed_to(DinerId)

var attention = Attention.nobody

pub live tabbed = if @attention is :tabbed_to(id) { some(id) } else { none }

pub live in_iris = match (@held, @attention) {
  (some(id), _) => some(id)
  (none, :pointed_at(id) | :tabbed_to(id)) => some(id)
  (none, :nobody) => none
}

// Chefs also pass under a mouse that's at rest, so it has to move to take over from the Tab key.
pub fn mouse_enters(id: DinerId) {
  if @tabbed is none { @attention = :pointed_at(id) }
}

pub fn mouse_moves_over(id: DinerId) {
  if @tabbed is not none and @tabbed != id { @attention = :pointed_at(id) }
}

pub fn mouse_leaves(id: DinerId) {
  if @attention == :pointed_at(id) { @attention = :nobody }
}

pub fn tab_to(id: DinerId) { @attention = :tabbed_to(id) }

pub fn lose_focus(id: DinerId) {
  if @tabbed is not none or @attention == :pointed_at(id) { @attention = :nobody }
}

pub fn hold(id: DinerId) {
  @held = id
  cabinet.open_file(id)
}

pub fn toggle_hold(id: DinerId) {
  if @held == id { release() } else { hold(id) }
}

// The focus may be on the title card, which is about to go, so it returns to the chef.
pub fn release() {
  if @held is some(id) { Window.focus("question-{id}") }
  open_iris()
}

pub fn open_iris() {
  @held = none
  @attention = :nobody
}
