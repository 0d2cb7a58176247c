// The card that gives the figures and the excuses of the chef in the iris.
import icons { Icon }
import ./film
import ./iris
import ./spotlight
import ./stack { Figures }
import ./stage
import ./troupe
import ./words

const card_width = 560
const margin = 16

// The card stands beside the iris, on the side that has more room.
fn left_edge(circle: iris.Circle) -> Int {
  if circle.x < stage.width / 2 {
    min(circle.x + circle.radius + margin, stage.width - card_width - margin)
  } else {
    max(circle.x - circle.radius - margin - card_width, margin)
  }
}

pub view TitleCard() {
  id = spotlight.subject else return
  stack = film.stacks[id]
  is_held = spotlight.held == id

  <aside
    class="title-card"
    class.held={is_held}
    aria-label="Title card"
    style.--left="{iris.percent_across(left_edge(iris.circle_around(troupe.actors[id])))}%"
    style.--width="{iris.percent_across(card_width)}%"
  >
    <h2>{stack.name}</h2>
    <p class="billing">"“Chef {stack.chef}” · {words.totals(stack)}"</p>
    if is_held {
      <button
        key={id}
        class="ghost icon close"
        aria-label="Close"
        autofocus
        on.click={spotlight.release()}
      >
        <Icon name={icons.x}/>
      </button>
    }
    <ul>
      for figures in stack.crew.reversed() { <Testimony figures={figures}/> }
    </ul>
    <p class="verdict" aria-live="polite">{words.balance(stack)}</p>
    <p class="hint">
      if is_held { "Held for questioning." } else { "Click to hold this chef for questioning." }
    </p>
  </aside>
}

view Testimony(figures: Figures) {
  <li class={figures.part.name}>
    <div>
      <p class="figures"><b>{figures.name}</b>" {words.raccoon_figures(figures)}"</p>
      <p class="excuse">"“{figures.excuse}”"</p>
    </div>
  </li>
}
