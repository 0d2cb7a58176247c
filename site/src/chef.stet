// One diner's chef: four raccoons, and the sign at their feet. The origin is the mark on the floor.
import ./layout { lane_width }
import ./raccoon { Raccoon }
import ./stack { Stack }
import ./stage

pub view Chef(stack: Stack, place: Int) {
  live bars = layout.shape_of(stack).stacked()

  <g
    class="chef"
    id="chef-{stack.id}"
    transform="translate({stage.lane_middle(place)} {stage.floor})"
  >
    // Those below are drawn in front, so that their ears show.
    for figures in stack.crew.reversed() {
      <Raccoon figures={figures} bar={@bars[figures.part.level]}/>
    }
    <Sign stack={stack}/>
  </g>
}

view Sign(stack: Stack) {
  <g class="sign">
    <rect x={2 - lane_width / 2} y="24" width={lane_width - 4} height="56" rx="2"/>
    <text class="name" y="47">{stack.name}</text>
    <text class="figure" y="68">"{stack.points()} points"</text>
  </g>
}
