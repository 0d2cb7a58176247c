// The card that gives the figures and the excuses of the chef in the iris.
import icons { Icon }
import ./buns { bun_ounces, max_buns }
import ./cast { DinerId, RaccoonId }
import ./film
import ./follow_button { FollowButton }
import ./iris
import ./spotlight
import ./stack { Figures }
import ./stage
import ./troupe
import ./words

const card_width = 560
const margin = 16

// The card stands beside the iris, on the side that has more room. If it's parked, it stays
// where it is until the iris comes that way.
fn left_edge(circle: iris.Circle, parked_left: Int?) -> Int {
  // It leaves the iris clear, or for a wide iris, at least a lane and a half each side of the chef.
  spec room = min(circle.radius, 174)
  claim result + card_width <= circle.x - room or result >= circle.x + room

  if parked_left is some(left) {
    if left + card_width <= circle.x - circle.radius or left >= circle.x + circle.radius {
      return left
    }
  }

  if circle.x < stage.width / 2 {
    min(circle.x + circle.radius + margin, stage.width - card_width - margin)
  } else {
    max(circle.x - circle.radius - margin - card_width, margin)
  }
}

pub view TitleCard(id: DinerId) {
  // The film can send the chef to another lane, which needn't take the card from under the pointer.
  var parked_left: Int? = none

  left = left_edge(iris.circle_around(troupe.actors[id]), @parked_left)
  stack = film.stacks[id]
  is_held = spotlight.held == id

  <aside
    class="title-card"
    class.held={is_held}
    aria-label="Title card"
    style.--left="{iris.percent_across(left)}%"
    style.--width="{iris.percent_across(card_width)}%"
    on.pointerenter={@parked_left = left}
    on.pointerleave={@parked_left = none}
  >
    <h2>{stack.name}</h2>
    <p class="billing">"“Chef {stack.chef}” · {words.totals(stack)}"</p>
    if is_held {
      <button
        id="close-card"
        class="ghost icon close"
        aria-label="Close"
        autofocus
        on.click={spotlight.release()}
      >
        <Icon name={icons.x}/>
      </button>
    }
    <ul>
      for figures in stack.crew.reversed() {
        <Testimony raccoon={RaccoonId { diner: id, part: figures.part }} figures={figures}/>
      }
    </ul>
    <p class="verdict" aria-live="polite">{words.balance(stack)}</p>
    <p class="hint">
      if is_held {
        "A bun weighs {bun_ounces} oz, and counts as stolen in every scene."
      } else {
        "Click to hold this chef, and slip someone a bun."
      }
    </p>
  </aside>
}

view Testimony(raccoon: RaccoonId, figures: Figures) {
  <li class={figures.part.name}>
    <p class="figures"><b>{figures.name}</b>" {words.raccoon_figures(figures)}"</p>
    <p class="excuse">"“{figures.excuse}”"</p>
    if spotlight.held is not none {
      <BunButtons raccoon={raccoon} name={figures.name}/>
      <FollowButton raccoon={raccoon} name={figures.name}/>
    }
  </li>
}

// These aren't truly disabled at their limits, since that would drop the keyboard's focus.
view BunButtons(raccoon: RaccoonId, name: Str) {
  live count = film.buns.held_by(raccoon)

  <button
    class="icon small"
    aria-label="Take a bun back from {name}"
    data-tip="Take a bun back"
    aria-disabled={@count == 0}
    on.click={film.take_bun_back(raccoon)}
  >
    <Icon name={icons.minus}/>
  </button>
  <button
    class="small give"
    aria-label="Give {name} a bun"
    aria-disabled={@count == max_buns}
    on.click={film.give_bun(raccoon)}
  >
    if @count == 0 { "+ bun" } else { {@count.with_noun("bun", "buns")} }
  </button>
}
