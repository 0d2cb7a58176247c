// The size of the picture, and where things stand in it. Here y points down, as it does in SVG.
import ./actor { Cue, have_own_lanes }
import ./buns { Buns }
import ./cast { RaccoonId, diner_count }
import ./layout { lane_width }
import ./ranking { Order, goes_before }
import ./scenes { Scene }
import ./stack { Stack, are_in_id_order, earned, slipped, stacks_at }

// The inspector and the measuring pole stand to the left of the first lane.
pub const first_lane_left = 96

// This leaves room for the last chef to lean with an armful of buns.
const right_margin = 40

pub const width = first_lane_left + diner_count * lane_width + right_margin
pub const height = 580
pub const floor = 490

// Each chef's cue, in the same order as the stacks. The lanes go by `ranked_as`, if that's given.
pub fn cues(stacks: [Stack], order: Order, ranked_as: [Stack]? = none) -> List<Cue> {
  require (ranked_as else stacks).size == stacks.size
  spec ranked = ranked_as else stacks
  claim result.size == stacks.size
  claim every id in 0..stacks.size { result[id].shape == layout.shape_of(stacks[id]) }

  // Each chef stands in the middle of a lane, and there are only as many lanes as chefs.
  claim every cue in result {
    first_lane_left < cue.x < first_lane_left + stacks.size * lane_width
      and (cue.x - first_lane_left) % lane_width == lane_width / 2
  }

  // Whoever goes first is at least a whole lane further left, so no two chefs share one.
  claim if are_in_id_order(ranked) { have_own_lanes(result) }
  claim if are_in_id_order(ranked) {
    every one in 0..stacks.size {
      every other in 0..stacks.size {
        if goes_before(ranked[one], ranked[other], order) {
          result[one].x + lane_width <= result[other].x
        }
      }
    }
  }

  lanes = ranking.places(ranked_as else stacks, order)
  List.filled_by(stacks.size, id => Cue {
    shape: layout.shape_of(stacks[id]),
    x: lane_middle(lanes[id]),
  })
}

fn lane_middle(place: Int) -> Int { first_lane_left + place * lane_width + lane_width / 2 }

// From the script to the bars: whatever the scene, the order and the buns, every raccoon is cued at
// four units to a point, in a stack or as a hat, and slips one unit to an ounce.
pub proof fn scales_are_honest(
  scene: Scene,
  order: Order,
  buns: Buns,
  counted: Buns,
  raccoon: RaccoonId,
) {
  claim if stacks_at(scene, buns: buns) returns stacks {
    if stacks_at(scene, buns: counted) returns ranked {
      if cues(stacks, order, ranked_as: ranked) returns all_cues {
        (script, level) = (cast.diners[raccoon.diner], Int(raccoon.part))
        shape = all_cues[raccoon.diner].shape
        bars = shape.stacked()
        beneath = if level == 0 { 0 } else { bars[level - 1].middle }
        bars[level].height == 4 * earned(script, level, scene)
          and shape.as_hats()[level].height == 4 * earned(script, level, scene)
          and bars[level].middle - beneath == slipped(script, level, scene, buns.held_by(raccoon))
      }
    }
  }
}
