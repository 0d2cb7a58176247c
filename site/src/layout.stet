// Where each raccoon belongs in the chart. Every diner is laid out by the same two scales.
import ./balance { Level, Slips, crew_size, shoulder_reach }
import ./stack { Stack }

pub const point_height = 4
pub const ounce_width = 1

// Each chef stands in the middle of a lane.
pub const lane_width = 116

// The shoulders that are drawn are the ones that the rule of balance uses.
pub const raccoon_width = 2 * shoulder_reach * ounce_width

// A hat's bar is as wide as its top, and nothing on it reaches past its brim.
pub const hat_width = 8
pub const brim_width = 23
const hat_spacing = 24

pub type Height = Int where 0 <= it <= Int(u16.max_value()) * point_height

// All that decides how a stack is drawn.
pub data Shape { heights: [Height; crew_size], slips: Slips }

// One raccoon's bar. `middle` is to the right of its chef's mark, and `bottom` is above the floor.
pub data Bar { middle: Int, bottom: Int, width: Int, height: Int }

pub fn Bar.left(self) -> Int { @middle - @width / 2 }
pub fn Bar.right(self) -> Int { @middle + @width / 2 }
pub fn Bar.top(self) -> Int { @bottom + @height }

pub fn shape_of(stack: Stack) -> Shape {
  claim every level in 0..crew_size {
    result.heights[level] == Int(stack.crew[level].points) * point_height
      and result.slips[level] == stack.crew[level].slip
  }

  var heights: [Height; crew_size] = [0; crew_size]
  for level, raccoon in stack.crew { heights[level] = Int(raccoon.points) * point_height }
  Shape { heights, slips: stack.slips() }
}

pub fn Shape.stacked(self) -> [Bar; crew_size] {
  claim every level in 0..crew_size {
    result[level].height == @heights[level] and result[level].width == raccoon_width
  }

  claim result[0].bottom == 0 and result[0].middle == @slips[0] * ounce_width
  claim every level in 1..crew_size {
    result[level].bottom == result[level - 1].bottom + result[level - 1].height
      and result[level].middle - result[level - 1].middle == @slips[level] * ounce_width
  }

  floor = Bar { middle: 0, bottom: 0, width: lane_width, height: 0 }
  feet = floor.topped_by(@heights[0], @slips[0])
  knees = feet.topped_by(@heights[1], @slips[1])
  belly = knees.topped_by(@heights[2], @slips[2])
  [feet, knees, belly, belly.topped_by(@heights[3], @slips[3])]
}

fn Bar.topped_by(self, height: Int, slip: Int) -> Bar {
  Bar { middle: @middle + slip * ounce_width, bottom: @top(), width: raccoon_width, height }
}

// A fallen stack lines up from the feet to the head. Each raccoon breathes in, but keeps its
// height.
pub fn Shape.as_hats(self) -> [Bar; crew_size] {
  claim every level in 0..crew_size {
    result[level].height == @heights[level] and result[level].bottom == 0
  }

  // No hat hides another, or strays into the next diner's lane.
  claim every level in 1..crew_size { result[level - 1].right() < result[level].left() }
  claim every hat in result { -lane_width / 2 < hat.left() < hat.right() < lane_width / 2 }

  // The four are a group. There are at least 16 steps of bare floor between their brims and those
  // in the next lane, and fewer between each other's.
  claim every hat in result { lane_width - 2 * hat.middle.abs() - brim_width >= 16 }
  claim every level in 1..crew_size {
    0 < result[level].middle - result[level - 1].middle - brim_width < 16
  }

  [@hat(0), @hat(1), @hat(2), @hat(3)]
}

fn Shape.hat(self, level: Level) -> Bar {
  middle = level * hat_spacing - (crew_size - 1) * hat_spacing / 2
  Bar { middle, bottom: 0, width: hat_width, height: @heights[level] }
}
