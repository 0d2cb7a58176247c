// One raccoon, which is one segment of a bar. It's drawn downward from the middle of its top edge.
import ./layout { raccoon_width }
import ./pose { Pose }
import ./stack { Figures }

pub view Raccoon(figures: Figures, pose: Pose) {
  live squeeze = pose.width / F64(raccoon_width)
  live tail_root = pose.height * (1.0 - pose.disguise)
  live tail_lift = 1.0 - 2.0 * pose.disguise

  <g class="raccoon {figures.part.name}" transform="translate({pose.x} {pose.y})">
    // It eyes its loot, and sticks its tail out the other way for balance.
    <g transform="rotate({pose.degrees} 0 {pose.height / 2.0}) scale({figures.side.sign} 1)">
      <g transform="translate({-pose.width / 2.0} {@tail_root}) scale({@squeeze} {@tail_lift})">
        <Tail/>
      </g>
      <rect
        class="fur"
        x={-pose.width / 2.0}
        width={pose.width}
        height={pose.height}
        rx={5.0 * @squeeze}
      />
      if pose.disguise < 1.0 {
        <g transform="translate(0 {pose.disguise * (pose.height - 30.0)}) scale({@squeeze} 1)">
          <Face/>
        </g>
      } else {
        <Hat height={pose.height}/>
      }
    </g>
  </g>
}

view Tail() {
  curve = "M4-7q-17 1-16-21"

  <g class="tail">
    <path class="outline" d={curve}/>
    <path class="rings" d={curve}/>
  </g>
}

view Face() {
  <path class="ear" d="M-24 7q-6-15 1-14t10 8zM24 7q6-15-1-14t-10 8z"/>
  <path class="ruff" d="M0 9q-13-9-22 1l-7 11 6 1q23 14 46 0l6-1-7-11q-9-10-22-1z"/>
  <path class="ink" d="M0 13q-11-8-19 0l-6 7q12 7 25-2q13 9 25 2l-6-7q-8-8-19 0z"/>
  <Eyes spread={8.0} y={15.5}/>
  <path class="ink" d="M-4 22q4-2 8 0q-1 5-4 5t-4-5z"/>
}

// The mask has slid down to be a hatband, the ruff is the brim, and the tail passes for a tassel.
view Hat(height: F64) {
  <g class="hat">
    <path class="ear" d="M-9 2q-2-8 2-7t3 6zM9 2q2-8-2-7t-3 6z"/>
    <path class="crown" d="M-9.5 1Q-7 {height / 2.0}-7.5 {height}h15Q7 {height / 2.0} 9.5 1z"/>
    <ellipse class="crown" cy="1" rx="9.5" ry="2"/>
    <path class="shine" d="M5 9Q3.5 {height / 2.5} 3.5 {height - 25.0}"/>
    <g transform="translate(0 {height})">
      <rect class="ruff" x="-8" y="-23" width="16" height="18"/>
      <rect class="ink" x="-8" y="-20.5" width="16" height="11"/>
      <Eyes spread={3.8} y={-15.0}/>
      <path class="brim" d="M-8-11q-10-2-9 3t17 7.5t17-7.5t-9-3v4q-8 3-16 0z"/>
    </g>
  </g>
}

view Eyes(spread: F64, y: F64) {
  <g class="eyes">
    for side in [-1, 1] {
      x = F64(side) * spread
      <circle class="paper" cx={x} cy={y} r="3.6"/>
      <circle class="ink pupil" cx={x + 1.0} cy={y} r="1.9"/>
    }
  </g>
}
