// What stays still behind the chefs: the kitchen, and the inspector, whose pole is the axis.
import ./layout { ounce_width, point_height }
import ./stage

const top_score = 100
const longest_slip = 48
const pole_x = stage.first_lane_left - 12

pub view Scenery() {
  <g class="scenery" aria-hidden="true">
    <pattern id="tiles" y={stage.floor} width="58" height="16" patternUnits="userSpaceOnUse">
      <rect class="paper" width="58" height="16"/>
      <path class="ink" d="M0 0h29v7h-29zM29 7h29v9h-29z"/>
    </pattern>
    <rect class="ink" y={stage.floor} width={stage.width} height={stage.height - stage.floor}/>
    <rect class="tiles" y={stage.floor + 1} width={stage.width} height="15" fill="url(#tiles)"/>
    <Axis/>
    <SlipRuler/>
    <Inspector/>
  </g>
}

view Axis() {
  <text class="axis-title" x={pole_x + 4} y={stage.floor - top_score * point_height - 20}>
    "Points"
  </text>
  for points in 10..=top_score by 10 {
    y = stage.floor - points * point_height
    is_major = points % 20 == 0
    <rect
      class="pole"
      class.dark={is_major}
      x={pole_x - 3}
      y={y}
      width="6"
      height={10 * point_height}
    />
    if is_major {
      <g class="tick">
        <line x1={pole_x} x2={stage.width} y1={y} y2={y}/>
        <text x={pole_x - 8} y={y + 5}>"{points}"</text>
      </g>
    }
  }
}

view SlipRuler() {
  <g class="ruler" transform="translate(24 {stage.floor + 42})">
    <path d="M0 0h{longest_slip * ounce_width}"/>
    for ounces in 0..=longest_slip by 24 {
      <path d="M{ounces * ounce_width} -5v10"/>
      <text x={ounces * ounce_width} y="19">"{ounces}"</text>
    }
    <text class="axis-title" x="24" y="35">"oz of slip"</text>
  </g>
}

view Inspector() {
  <g class="inspector" transform="translate(30 {stage.floor})">
    <path class="limb" d="M-6-46l-2 42M6-46l2 42M10-92q8 36 42 36"/>
    <path class="ink" d="M-5 0h-19q0-9 19-8zM5 0h21q0-9-21-8zM-11-100h22l8 60h-38z"/>
    <path class="paper" d="M-4-100h11l-5 20z"/>
    <circle class="skin" cx="1" cy="-113" r="13"/>
    <path class="skin" d="M12-117q11 5 1 8"/>
    <path class="ink" d="M-17-122q2 4 18 4t18-4h-5q0-18-13-18t-13 18zM2-103q8-10 17 0z"/>
    <circle class="skin" cx="7" cy="-113" r="4"/>
    <circle class="ink" cx="8" cy="-114" r="1.5"/>
    <circle class="skin" cx="53" cy="-56" r="5"/>
    <path class="skin" d="M-22-84l21-3 4 29-21 3zM-17-77l13-2M-16-71l13-2M-15-65l9-1"/>
  </g>
}
