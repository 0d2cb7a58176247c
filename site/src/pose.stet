// Where a raccoon is drawn, on its way between its place in the stack and its place among the hats.
import math { pi }
import ./actor { Actor, tumble_frames }
import ./balance { Level }

// `x` and `y` are the middle of the top edge, from the chef's mark, with y pointing down.
// `disguise` runs from 0 for a raccoon to 1 for a hat.
pub data Pose { x: F64, y: F64, width: F64, height: F64, degrees: F64, disguise: F64 }

pub fn pose_of(chef: Actor, level: Level) -> Pose {
  (bar, hat) = (chef.shape.stacked()[level], chef.shape.as_hats()[level])
  progress = F64(chef.tumble) / F64(tumble_frames)
  direction = if chef.falls_left { -1.0 } else { 1.0 }

  // Those higher up are flung further, and all but the feet turn a somersault.
  fling = 4.0 * progress * (1.0 - progress) * F64(level)
  turns = if level == 0 { 0.0 } else { (1.0 - (pi * progress).cos()) / 2.0 }
  Pose {
    x: between(bar.middle, hat.middle, progress) + direction * fling * 22.0,
    y: -between(bar.top(), hat.top(), progress * progress) - fling * 8.0,
    width: between(bar.width, hat.width, progress * progress),
    height: F64(bar.height),
    degrees: (direction * turns * 360.0).floor_mod(360.0),
    disguise: max(0.0, progress * 4.0 - 3.0),
  }
}

fn between(from: Int, to: Int, share: F64) -> F64 { F64(from) + F64(to - from) * share }
