// What lies over the chart: a button on each chef, and the iris that closes around one of them.
import ./actor { Actor }
import ./cast { DinerId }
import ./film
import ./layout { lane_width }
import ./spotlight
import ./stack { Stack }
import ./stage
import ./troupe
import ./words

const toque_height = 46

pub data Circle { x: Int, y: Int, radius: Int }

// How far down the picture the top of a chef's toque is.
fn top_of(actor: Actor) -> Int { stage.floor - actor.shape.heights.sum() - toque_height }

// The iris takes in the whole chef, from its toque to its sign.
pub fn circle_around(actor: Actor) -> Circle {
  top = top_of(actor)
  Circle { x: actor.x, y: (top + stage.height) / 2, radius: (stage.height - top) / 2 + 22 }
}

fn percent(part: Int, whole: Int) -> F64 { F64(part) * 100.0 / F64(whole) }
pub fn percent_across(x: Int) -> F64 { percent(x, stage.width) }
fn percent_down(y: Int) -> F64 { percent(y, stage.height) }

pub view Iris() {
  live circle = if spotlight.in_iris is some(id) {
    circle_around(troupe.actors[id])
  } else {
    Circle { x: stage.width / 2, y: stage.height / 2, radius: stage.width * 6 / 10 }
  }

  <div class="shutter" aria-hidden="true" on.pointerup={spotlight.release()}>
    <div
      class="iris"
      style.left="{percent_across(@circle.x)}%"
      style.top="{percent_down(@circle.y)}%"
      style.width="{percent_across(2 * @circle.radius)}%"
    ></div>
  </div>
  for stack in film.lineup {
    <ChefButton stack={stack} actor={troupe.actors[stack.id]}/>
  }
}

// Tabbing to a chef closes the iris, but getting the focus back from a closed card mustn't.
view ChefButton(stack: Stack, actor: Actor) {
  <button
    id="question-{stack.id}"
    class="plain"
    aria-label={stack.name}
    aria-describedby="summary-{stack.id}"
    aria-expanded={spotlight.held == stack.id}
    style.left="{percent_across(actor.x - lane_width / 2)}%"
    style.top="{percent_down(top_of(actor))}%"
    style.width="{percent_across(lane_width)}%"
    on.pointerenter={if not event.touch { spotlight.mouse_enters(stack.id) }}
    on.pointermove={if not event.touch { spotlight.mouse_moves_over(stack.id) }}
    on.pointerleave={spotlight.mouse_leaves(stack.id)}
    on.keyup={if event.key == "Tab" { spotlight.tab_to(stack.id) }}
    on.blur={spotlight.lose_focus(stack.id)}
    on.click={spotlight.toggle_hold(stack.id)}
  >
    <span id="summary-{stack.id}" hidden>"{words.totals(stack)}. {words.balance(stack)}"</span>
    if actor.tumble == 0 { <Silhouette id={stack.id} actor={actor}/> }
  </button>
}

// A raccoon that has slipped into the next lane is still part of its own chef's button. Where two
// overlap, the pointer finds the one that's drawn in front.
view Silhouette(id: DinerId, actor: Actor) {
  button_height = stage.height - top_of(actor)
  layer = troupe.back_to_front.find(id) else panic("every chef is drawn")

  for level, bar in actor.shape.stacked() key level {
    <span
      class="silhouette"
      style.left="{percent(bar.left() + lane_width / 2, lane_width)}%"
      style.top="{percent(stage.floor - bar.top() - top_of(actor), button_height)}%"
      style.width="{percent(bar.width, lane_width)}%"
      style.height="{percent(bar.height, button_height)}%"
      style.z-index="{layer + 1}"
    ></span>
  }
}
