// Where a raccoon is drawn, on its way between its place in the stack and its place among the hats.
import math { pi }
import ./actor { Actor, Tumble, is_short_move, tumble_frames }
import ./balance { Level, crew_size }
import ./layout { Bar, Shape }

// An arc is worked out in whole numbers, with this many to each unit of the chart.
const fineness = tumble_frames * tumble_frames

// The middle of a raccoon's top edge, to the right of its chef's mark and above the floor.
data ArcPoint { middle: Int, top: Int }

spec fn is_on(point: ArcPoint, bar: Bar) -> Bool {
  point.middle == bar.middle * fineness and point.top == (bar.bottom + bar.height) * fineness
}

fn arc_point(chef: Actor, level: Level) -> ArcPoint {
  claim if chef.tumble == 0 { is_on(result, chef.shape.stacked()[level]) }
  claim if chef.tumble == tumble_frames { is_on(result, chef.shape.as_hats()[level]) }

  (bar, hat) = (chef.shape.stacked()[level], chef.shape.as_hats()[level])
  ArcPoint {
    middle: middle_at(chef.tumble, level, bar.middle, hat.middle, chef.falls_left),
    top: top_at(chef.tumble, level, bar.bottom, bar.height),
  }
}

fn middle_at(tumble: Tumble, level: Level, in_stack: Int, as_hat: Int, falls_left: Bool) -> Int {
  drift = (as_hat - in_stack) * tumble * tumble_frames
  in_stack * fineness + drift + fling(tumble, level) * (if falls_left { -22 } else { 22 })
}

// A raccoon gathers speed as it drops to the floor.
fn top_at(tumble: Tumble, level: Level, bottom: Int, height: Int) -> Int {
  (bottom + height) * fineness - bottom * tumble * tumble + fling(tumble, level) * 8
}

// This peaks halfway through a tumble, and those higher up are flung further.
fn fling(tumble: Tumble, level: Level) -> Int { 4 * tumble * (tumble_frames - tumble) * level }

// How much of a somersault has been turned at each frame of a tumble. It starts and ends slowly.
const somersault: List<F64> = List.filled_by(
  tumble_frames + 1,
  tumble => (1.0 - (pi * (F64(tumble) / F64(tumble_frames))).cos()) / 2.0,
)

// `x` and `y` are the middle of the top edge, from the chef's mark, with y pointing down.
// `disguise` runs from 0 for a raccoon to 1 for a hat.
pub data Pose { x: F64, y: F64, width: F64, height: F64, degrees: F64, disguise: F64 }

pub fn pose_of(chef: Actor, level: Level) -> Pose {
  claim result.x == F64(arc_point(chef, level).middle) / F64(fineness)
  claim result.y == -F64(arc_point(chef, level).top) / F64(fineness)
  claim result.degrees == angle(chef.tumble, level, chef.falls_left)

  // A raccoon keeps its height even in midair.
  claim result.height == F64(chef.shape.heights[level])

  // A whole fall is one somersault for all but the feet, which never turn.
  claim if level == 0 or chef.tumble == 0 { result.degrees == 0.0 }
  claim if level > 0 and chef.tumble == tumble_frames { result.degrees.abs() == 360.0 }

  (bar, hat) = (chef.shape.stacked()[level], chef.shape.as_hats()[level])
  point = arc_point(chef, level)
  progress = F64(chef.tumble) / F64(tumble_frames)
  direction = if chef.falls_left { -1.0 } else { 1.0 }
  turns = if level == 0 { 0.0 } else { somersault[chef.tumble] }
  Pose {
    x: F64(point.middle) / F64(fineness),
    y: -F64(point.top) / F64(fineness),
    width: between(bar.width, hat.width, progress * progress),
    height: F64(bar.height),
    degrees: direction * turns * 360.0,
    disguise: max(0.0, progress * 4.0 - 3.0),
  }
}

fn between(from: Int, to: Int, share: F64) -> F64 { F64(from) + F64(to - from) * share }

// A pose's turn, apart from its arc, which would only slow the proof below.
spec fn angle(tumble: Tumble, level: Level, falls_left: Bool) -> F64 {
  (if falls_left { -1.0 } else { 1.0 }) * (if level == 0 { 0.0 } else { somersault[tumble] })
    * 360.0
}

// A somersault goes one way as the chef falls, and back as it gets up, by at most 45 degrees in a
// frame.
pub proof fn nobody_spins(from: Actor, to: Actor, level: Level) {
  require is_short_move(from, to)

  spec turn = angle(to.tumble, level, to.falls_left) - angle(from.tumble, level, from.falls_left)
  spec is_clockwise = (to.tumble > from.tumble) != to.falls_left
  claim if is_clockwise { 0.0 <= turn <= 45.0 } else { -45.0 <= turn <= 0.0 } by {
    cases from.tumble  // For any two frames, the angles are just numbers from the table.
    cases to.tumble
  }
}

// No raccoon has over 26 points or 60 oz. A taller stack would fall faster.
fn is_life_size(shape: Shape) -> Bool {
  shape.heights.all(height => height <= 104) and shape.slips.all(slip => slip.abs() <= 60)
}

// Walking, stretching, leaning and tumbling together move a raccoon by less than a stack's width,
// both across and up or down.
pub proof fn nobody_jumps(from: Actor, to: Actor, level: Level) {
  require is_short_move(from, to) and is_life_size(from.shape) and is_life_size(to.shape)
  claim (
    (to.x - from.x) * fineness + arc_point(to, level).middle - arc_point(from, level).middle
  ).abs() < 48 * fineness
  claim (arc_point(to, level).top - arc_point(from, level).top).abs() < 48 * fineness

  (then, now, hat) =
    (from.shape.stacked()[level], to.shape.stacked()[level], to.shape.as_hats()[level])
  prove from.shape.as_hats()[level].middle == hat.middle
  moves_across(from.tumble, to.tumble, level, then.middle, now.middle, hat.middle, to.falls_left)
  moves_down(from.tumble, to.tumble, level, then, now)
  prove arc_point(from, level).middle
    == middle_at(from.tumble, level, then.middle, hat.middle, to.falls_left)
}

// The limits are those of four raccoons' slips, and of half a lane.
proof fn moves_across(
  from: Tumble,
  to: Tumble,
  level: Level,
  then: Int,
  now: Int,
  hat: Int,
  falls_left: Bool,
) {
  require (to - from).abs() <= 1
    and (now - then).abs() <= 4
    and then.abs() <= 240
    and hat.abs() <= 58
  claim (
    middle_at(to, level, now, hat, falls_left) - middle_at(from, level, then, hat, falls_left)
  ).abs() <= (if to == from { 4 } else { 36 }) * fineness by {
    cases from  // Within any one frame, the move is linear in the figures.
  }
}

// The limits are those of a raccoon that stands on three others.
proof fn moves_down(from: Tumble, to: Tumble, level: Level, then: Bar, now: Bar) {
  require (to - from).abs() <= 1 and 0 <= then.bottom <= 312 and 0 <= then.height <= 104
  require (now.bottom - then.bottom).abs() <= 15 and (now.height - then.height).abs() <= 5
  claim (
    top_at(to, level, now.bottom, now.height) - top_at(from, level, then.bottom, then.height)
  ).abs() < 48 * fineness by {
    cases from  // Within any one frame, the move is linear in the figures.
  }
}
