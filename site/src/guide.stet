// How to read the chart. The examples are drawn by the chart's own code, from the script.
import ./actor { Actor }
import ./balance { body_weight, shoulder_reach }
import ./chalk
import ./chef { Crew }
import ./scenes { Scene }
import ./stack { stacks_at }

pub view OpeningTitle() {
  <div class="opening">
    <h2>"Inspection Day"</h2>
    <p class="tagline">"Twelve diners. Twelve suspiciously tall chefs."</p>
    <p>"Points make a raccoon taller. Stolen food makes it slip."</p>
    <p><b>"Press Play, or point at a chef."</b></p>
  </div>
}

pub view Guide() {
  <section class="guide" aria-label="How to read the chart">
    <Lesson title="Points make them tall" scene={:door}>
      "Every chef is a head, a belly, knees and feet, from the palest fur to the darkest. "
      "Each is as tall as its points. The toque doesn't count."
    </Lesson>
    <Lesson title="Food makes them slip" scene={:pantry}>
      "Each stolen ounce moves a raccoon one step off the one beneath, always to its own side. "
      "The plumb line marks the center of the weight on the worst-placed shoulders."
    </Lesson>
    <Lesson title="Too far makes them hats" scene={:icebox}>
      "A raccoon weighs {body_weight} oz plus its loot, and its shoulders reach {shoulder_reach} steps each way. "
      "If the weight above passes them, down they all go. Hats can earn points, but can't win."
    </Lesson>
  </section>
}

view Lesson(title: Str, scene: Scene, children: view()) {
  live example = stacks_at(scene)[0]
  live actor = Actor.at_rest(@example)

  <article>
    <svg viewBox="-75 -260 150 266" aria-hidden="true">
      <Crew stack={@example} actor={@actor}/>
      if scene != :door { <chalk.PlumbLine shape={@actor.shape}/> }
    </svg>
    <div>
      <h2>{title}</h2>
      <p>children()</p>
    </div>
  </article>
}
