// A picture of one diner's raccoons at rest, drawn by the chart's own code.
import ./actor { Actor }
import ./chef { Crew }
import ./following
import ./pose { Pose, pose_of }
import ./stack { Stack }

// Every still shows this much of the chart, which is room for any stack with any buns. So they all
// have one scale, and it says nothing about the scenes to come.
const reach = 165
const headroom = 424
const floor_depth = 10

pub view Still(stack: Stack) {
  live actor = Actor.at_rest(stack)
  live marked = if following.followed?.diner == stack.id { following.followed?.part } else { none }
  live subject = if stack.is_toppled() { "Four hats and a chalk outline" } else { "Four raccoons" }
  live remark = @marked.map(part => ", with {stack.crew[part.level].name} marked") else ""

  <svg
    class="still"
    viewBox="{-reach} {-headroom} {2 * reach} {headroom + floor_depth}"
    role="img"
    aria-label="{@subject}{@remark}"
  >
    <Crew stack={stack} actor={@actor}/>
    if @marked is some(part) { <Ring pose={pose_of(@actor, part.level)}/> }
  </svg>
}

// At this size the name tag couldn't be read, so there's just a bolder ring.
view Ring(pose: Pose) {
  width = pose.width + 14.0 + 6.0 * pose.disguise

  <rect
    class="ring"
    x={pose.x - width / 2.0}
    y={pose.y - 3.0}
    width={width}
    height={pose.height + 6.0}
    rx="8"
  />
}
