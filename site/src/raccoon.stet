// One raccoon, which is one segment of a bar. It's drawn downward from the middle of its top edge.
import ./layout { brim_width, hat_width, raccoon_width }
import ./pose { Pose }
import ./stack { Figures }

// A hat's brim is this far off the floor, which leaves room to peek out.
const brim_lift = 16.0

pub view Raccoon(figures: Figures, pose: Pose) {
  live squeeze = pose.width / F64(raccoon_width)

  // On a hat, the tail passes for a tassel, and is short enough to leave the brim clear.
  live tail_root = pose.height * (1.0 - pose.disguise)
  live tail_width = max(@squeeze, 0.35)
  live tail_lift = 1.0 - 1.42 * pose.disguise

  <g class="raccoon {figures.part.name}" transform="translate({pose.x} {pose.y})">
    // It eyes its loot, and sticks its tail out the other way for balance.
    <g transform="rotate({pose.degrees} 0 {pose.height / 2.0}) scale({figures.side.sign} 1)">
      <g transform="translate({-pose.width / 2.0} {@tail_root}) scale({@tail_width} {@tail_lift})">
        <Tail/>
      </g>
      <rect
        class="fur"
        x={-pose.width / 2.0}
        width={pose.width}
        height={pose.height}
        rx={5.0 * @squeeze}
      />
      if pose.disguise < 1.0 {
        <g transform="translate(0 {pose.disguise * (pose.height - 30.0)}) scale({@squeeze} 1)">
          <Face/>
        </g>
      } else {
        <Hat height={pose.height}/>
      }
    </g>
  </g>
}

view Tail() {
  curve = "M4-7q-17 1-16-21"

  <g class="tail">
    <path class="outline" d={curve}/>
    <path class="rings" d={curve}/>
  </g>
}

view Face() {
  <path class="ear" d="M-24 7q-6-15 1-14t10 8zM24 7q6-15-1-14t-10 8z"/>
  <path class="ruff" d="M0 9q-13-9-22 1l-7 11 6 1q23 14 46 0l6-1-7-11q-9-10-22-1z"/>
  <path class="ink" d="M0 13q-11-8-19 0l-6 7q12 7 25-2q13 9 25 2l-6-7q-8-8-19 0z"/>
  <Eyes spread={8.0} y={15.5}/>
  <path class="ink" d="M-4 22q4-2 8 0q-1 5-4 5t-4-5z"/>
}

// A pilgrim's hat, which still looks like one however tall it gets. The fur is the crown, and the
// face has slid down under the brim.
view Hat(height: F64) {
  top_reach = hat_width / 2

  <g class="hat">
    <path
      class="crown"
      d="M{-top_reach} 0H{top_reach}L6.2 {height - brim_lift}L{top_reach} {height}H{-top_reach}L-6.2 {height - brim_lift}z"
    />
    <g class="peek" transform="translate(0 {height})">
      <path class="ruff" d="M-8-15h16l2.5 9q-4 6-10.5 6t-10.5-6z"/>
      <path class="ink" d="M0-10.5q-4-3-8-1l-2 5q5 3 10-.5q5 3.5 10 .5l-2-5q-4-2-8 1z"/>
      <g transform="scale(0.7)"><Eyes spread={6.0} y={-12.7}/></g>
      <path class="ink" d="M-2.4-4.6q2.4-1.2 4.8 0q-.6 3-2.4 3t-2.4-3z"/>
    </g>
    <g transform="translate(0 {height - brim_lift})">
      <ellipse class="ink brim" rx={F64(brim_width) / 2.0} ry="2.8"/>
      <path class="ink" d="M-6.3-9.5h12.6l.6 9h-13.8z"/>
      <rect class="buckle" x="-2.6" y="-7.6" width="5.2" height="5"/>
    </g>
  </g>
}

view Eyes(spread: F64, y: F64) {
  <g class="eyes">
    for side in [-1, 1] {
      x = F64(side) * spread
      <circle class="paper" cx={x} cy={y} r="3.6"/>
      <circle class="ink pupil" cx={x + 1.0} cy={y} r="1.9"/>
    }
  </g>
}
