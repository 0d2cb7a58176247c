// The inspector's chalk marks, which show how a stack is balanced, or why it fell.
import ./balance
import ./layout { Shape, ounce_width }

// The stack as it would stand, so that a fallen diner's total and slips can still be read.
pub view Outline(shape: Shape) {
  <g class="chalk">
    for level, bar in shape.stacked() key level {
      <rect x={bar.left()} y={-bar.top()} width={bar.width} height={bar.height} rx="5"/>
    }
  </g>
}

// A plumb line hangs from the center of the weight that's on the worst-placed shoulders.
pub view PlumbLine(shape: Shape) {
  lean = balance.worst_lean(shape.slips)
  bearer = shape.stacked()[lean.bearer]
  distance = F64(lean.tenths * ounce_width) / 10.0
  offset = if lean.is_leftward { -distance } else { distance }

  <g class="plumb" transform="translate({bearer.middle} {-bearer.top()})">
    <rect x={-bearer.width / 2} y="-2" width={bearer.width} height="4"/>
    <path transform="translate({offset} 0)" d="M0-2l-6-13 4.7-4v-20h2.6v20l4.7 4z"/>
  </g>
}
