// How a chef moves from one frame to the next. A chef never jumps to a new state. It takes a
// short step toward its cue from wherever it is, so a scramble can be interrupted at any frame.
import ./balance { Level, Slips, crew_size, topples }
import ./layout { Shape, lane_width }
import ./stack { Stack }

// The most that anything changes in one frame.
const max_stretch = 5
const max_slide = 1
const max_stride = 44

// A chef that's interrupted on its way slows down while it has other things to do, so that together
// they don't add up to a jump.
const reshaping_stride = 36
const tumbling_stride = 3

// In fewer frames, the highest head could drop by more than its own width at once.
pub const tumble_frames = 18

// This is 0 for a standing stack, and `tumble_frames` for a row of hats.
pub type Tumble = Int where 0 <= it <= tumble_frames

// What a chef should look like, and where it should stand.
pub data Cue { shape: Shape, x: Int }

// Other files can't move a chef except by `next_frame`, or by making a new one.
pub type Actor {
  pub readonly shape: Shape,
  pub readonly x: Int,
  pub readonly tumble: Tumble,
  pub readonly falls_left: Bool,
  pub readonly stride: Int = 0,  // How far it walked in the last frame.
}

// A chef that has already done all that its cue asks.
pub fn Actor.new(cue: Cue) -> Actor {
  claim result.has_finished(cue)

  falls_left = balance.worst_lean(cue.shape.slips).is_leftward
  Actor { shape: cue.shape, x: cue.x, tumble: final_tumble(cue.shape), falls_left }
}

// A chef for a picture of its own. That has no lanes, so the chef's mark is at 0.
pub fn Actor.at_rest(stack: Stack) -> Actor { Actor(Cue { shape: layout.shape_of(stack), x: 0 }) }

fn final_tumble(shape: Shape) -> Tumble {
  if topples(shape.slips) { tumble_frames } else { 0 }
}

fn Actor.is_in_shape(self, cue: Cue) -> Bool {
  @shape == cue.shape and @tumble == final_tumble(@shape)
}

pub fn Actor.has_finished(self, cue: Cue) -> Bool {
  spec has_settled = @tumble == if topples(@shape.slips) { tumble_frames } else { 0 }
  claim result == (@shape == cue.shape and has_settled and @x == cue.x and @stride == 0)

  @is_in_shape(cue) and @x == cue.x and @stride == 0
}

// A step that's no longer than the limit, doesn't overshoot, and only stands still at the goal.
spec fn is_step(from: Int, to: Int, goal: Int, limit: Int) -> Bool {
  (to - from).abs() <= limit
    and (from < to <= goal or goal <= to < from or (from == goal and to == goal))
}

// The steps shorten as the goal gets near.
fn toward(from: Int, goal: Int, limit: Int) -> Int {
  require limit > 0
  claim is_step(from, result, goal, limit)

  length = min((goal - from).abs().ceil_div(3), limit)
  if goal < from { from - length } else { from + length }
}

// No slip changes by more than a step, and at least one changes until they're all at their goals.
spec fn is_slide(from: Slips, to: Slips, goal: Slips) -> Bool {
  (from == goal or to != from) and every level in 0..crew_size {
    to[level] == from[level] or is_step(from[level], to[level], goal[level], max_slide)
  }
}

// The slips after just one raccoon has slid an ounce toward its goal.
fn nudged(take slips: Slips, goal: Slips, level: Level) -> Slips {
  slips[level] += (goal[level] - slips[level]).clamp(-1, 1)
  slips
}

spec fn has_safe_step(slips: Slips, goal: Slips, level: Level) -> Bool {
  slips[level] != goal[level] and not topples(nudged(slips, goal, level))
}

// In a stack that's going to stand, a raccoon whose step would tip it waits for its counterweight.
fn slid(slips: Slips, goal: Slips) -> Slips {
  claim is_slide(slips, result, goal)

  // A stack that's going to stand never stumbles while any of its raccoons has a safe step to take.
  claim every level in 0..crew_size {
    if not topples(goal) and has_safe_step(slips, goal, level) { not topples(result) }
  }

  var careful = copy slips, reckless = copy slips
  for level in 0..crew_size {
    invariant every later in level..crew_size { careful[later] == slips[later] }
    invariant identical(careful, slips) or not topples(careful)
    invariant if identical(careful, slips) {
      every tried in 0..level { not has_safe_step(slips, goal, tried) }
    }

    reckless[level] = toward(slips[level], goal[level], max_slide)
    careful[level] = reckless[level]
    if topples(careful) { careful[level] = slips[level] }
  }

  if topples(goal) or careful == slips { reckless } else { careful }
}

fn reshaped(shape: Shape, goal: Shape) -> Shape {
  claim is_slide(shape.slips, result.slips, goal.slips)
  claim every level in 0..crew_size {
    is_step(shape.heights[level], result.heights[level], goal.heights[level], max_stretch)
  }

  claim if shape == goal {
    identical(result, goal)
  } else {
    distance(result, goal) < distance(shape, goal)
  }

  var heights = copy shape.heights
  for level in 0..crew_size {
    heights[level] = toward(shape.heights[level], goal.heights[level], max_stretch)
  }

  Shape { heights, slips: slid(shape.slips, goal.slips) }
}

// All that's needed to show that no raccoon jumps from one frame to the next.
pub spec fn is_short_move(from: Actor, to: Actor) -> Bool {
  stride = (to.x - from.x).abs()
  (to.tumble - from.tumble).abs() <= 1
    and stride <= max_stride
    and (to.shape == from.shape or stride <= reshaping_stride)
    and (to.tumble == from.tumble or stride <= tumbling_stride)
    and (from.tumble == 0 or to.falls_left == from.falls_left)
    and every level in 0..crew_size {
      (to.shape.heights[level] - from.shape.heights[level]).abs() <= max_stretch
        and (to.shape.slips[level] - from.shape.slips[level]).abs() <= max_slide
    }
}

// A stack can pass through a balanced lean between two that topple, which is no reason to get up.
fn Actor.tumble_goal(self, shape: Shape, cue: Cue) -> Tumble {
  if @tumble > 0 and topples(cue.shape.slips) { tumble_frames } else { final_tumble(shape) }
}

fn Actor.next_frame(self, cue: Cue, may_set_off: Bool) -> Actor {
  claim result.shape == reshaped(@shape, cue.shape)
  claim is_step(@x, result.x, cue.x, max_stride) or (not may_set_off and result.x == @x)
  claim is_step(@tumble, result.tumble, @tumble_goal(result.shape, cue), 1)
  claim is_short_move(self, result) and result.stride == result.x - @x

  // A standing chef starts to fall in the very frame that its weight passes someone's shoulders.
  claim if @tumble == 0 { (result.tumble > 0) == topples(result.shape.slips) }

  // It goes on down for as long as it leans too far.
  claim if topples(result.shape.slips) { result.tumble == min(@tumble + 1, tumble_frames) }

  // Nobody's fall is flipped to the other side in midair.
  claim if @tumble > 0 { result.falls_left == @falls_left }

  // It gets nearer to its cue, unless it's there already or is waiting for the others.
  claim work_left(result, cue) <= work_left(self, cue)
  claim work_left(result, cue) < work_left(self, cue)
    or @has_finished(cue)
    or (@is_in_shape(cue) and not may_set_off)

  shape = reshaped(@shape, cue.shape)
  tumble = toward(@tumble, @tumble_goal(shape, cue), 1)
  pace = if tumble != @tumble {
    tumbling_stride
  } else if shape != @shape {
    reshaping_stride
  } else {
    max_stride
  }

  x = if may_set_off or @stride != 0 { toward(@x, cue.x, pace) } else { @x }
  Actor {
    shape,
    x,
    tumble,
    falls_left: if @tumble == 0 {
      balance.worst_lean(shape.slips).is_leftward
    } else {
      @falls_left
    },
    stride: x - @x,
  }
}

// How much a chef has left to do. A slide counts double since it can set a tumble back by a frame,
// and a walk since it has to be stopped.
spec fn work_left(chef: Actor, cue: Cue) -> Int {
  opaque

  claim result >= 0

  walking = 2 * (chef.x - cue.x).abs() + (if chef.stride == 0 { 0 } else { 1 })
  2 * distance(chef.shape, cue.shape) + (chef.tumble - final_tumble(cue.shape)).abs() + walking
}

spec fn distance(shape: Shape, goal: Shape) -> Int {
  opaque

  claim result >= 0

  gap(shape, goal, 0) + gap(shape, goal, 1) + gap(shape, goal, 2) + gap(shape, goal, 3)
}

spec fn gap(shape: Shape, goal: Shape, level: Level) -> Int {
  (shape.heights[level] - goal.heights[level]).abs()
    + (shape.slips[level] - goal.slips[level]).abs()
}

pub spec fn have_own_lanes(cues: [Cue]) -> Bool {
  every one in 0..cues.size {
    every other in 0..one { (cues[one].x - cues[other].x).abs() >= lane_width }
  }
}

// Chefs pass each other, but any two that are standing still are a lane or more apart.
spec fn stand_apart(actors: [Actor]) -> Bool {
  every one in 0..actors.size {
    every other in 0..one {
      if actors[one].stride == 0 and actors[other].stride == 0 {
        (actors[one].x - actors[other].x).abs() >= lane_width
      }
    }
  }
}

// Nobody sets off until all have stretched, leaned and fallen, so there's one thing to watch at a
// time. But nobody waits while another is still walking, since that one may be heading for its
// lane.
pub fn next_frame(actors: [Actor], cues: [Cue]) -> List<Actor> {
  require cues.size == actors.size

  // No chef is lost, added or swapped for another.
  claim result.size == actors.size
  claim every id in 0..actors.size {
    result[id] == actors[id].next_frame(cues[id], true)
      or result[id] == actors[id].next_frame(cues[id], false)
  }

  claim every id in 0..actors.size { is_short_move(actors[id], result[id]) }

  // While a diner is down, its hats stay hats and its fall goes on, however it leans on the way.
  claim every id in 0..actors.size {
    if topples(cues[id].shape.slips) and actors[id].tumble > 0 {
      result[id].tumble == min(actors[id].tumble + 1, tumble_frames)
    }
  }

  // A diner that's been saved gets up in each frame that it's balanced.
  claim every id in 0..actors.size {
    if not topples(cues[id].shape.slips) and not topples(result[id].shape.slips) {
      result[id].tumble == max(actors[id].tumble - 1, 0)
    }
  }

  // No chef is left standing behind another, even if the cues have only just changed.
  claim if stand_apart(actors) and have_own_lanes(cues) { stand_apart(result) }

  // Every scramble comes to an end, since until then someone gains ground and nobody loses any.
  claim every id in 0..actors.size {
    work_left(result[id], cues[id]) <= work_left(actors[id], cues[id])
  }

  claim all_finished(actors, cues) or any id in 0..actors.size {
    work_left(result[id], cues[id]) < work_left(actors[id], cues[id])
  }

  may_set_off = all_in_shape(actors, cues) or actors.any(actor => actor.stride != 0)
  List.filled_by(actors.size, id => actors[id].next_frame(cues[id], may_set_off))
}

// Every chef has finished stretching, leaning and tumbling, though some may have a way to walk.
pub fn all_in_shape(actors: [Actor], cues: [Cue]) -> Bool {
  require cues.size == actors.size
  claim result == every id in 0..actors.size {
    actors[id].shape == cues[id].shape
      and actors[id].tumble == if topples(cues[id].shape.slips) { tumble_frames } else { 0 }
  }

  for id, actor in actors {
    if not actor.is_in_shape(cues[id]) { return false }
  }

  true
}

pub fn all_finished(actors: [Actor], cues: [Cue]) -> Bool {
  require cues.size == actors.size
  claim result == every id in 0..actors.size { actors[id].has_finished(cues[id]) }

  for id, actor in actors {
    if not actor.has_finished(cues[id]) { return false }
  }

  true
}
