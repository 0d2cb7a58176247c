// The inspector's chalk marks, which show how a stack is balanced, or why it fell.
import ./layout { Shape }

// The stack as it would stand, so that a fallen diner's total and slips can still be read.
pub view Outline(shape: Shape) {
  <g class="chalk">
    for level, bar in shape.stacked() key level {
      <rect x={bar.left()} y={-bar.top()} width={bar.width} height={bar.height} rx="5"/>
    }
  </g>
}
