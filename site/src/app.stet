import ./chef { Chef }
import ./ranking
import ./scenery { Scenery }
import ./stack
import ./stage

view Page() {
  <main class="theater dark">
    <h1>"Stacked Raccoon Chart"</h1>
    <svg
      class="chart"
      viewBox="0 0 {stage.width} {stage.height}"
      role="group"
      aria-label="The chefs"
    >
      <Scenery/>
      for place, diner in ranking.lined_up(stack.stacks_at(:door), :points) {
        <Chef stack={diner} place={place}/>
      }
    </svg>
  </main>
}
