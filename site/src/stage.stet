// The size of the picture, and where things stand in it. Here y points down, as it does in SVG.
import ./actor { Cue }
import ./cast
import ./layout { lane_width }
import ./ranking { Order }
import ./stack { Stack }

// The inspector and the measuring pole stand to the left of the first lane.
pub const first_lane_left = 96

// This leaves room for the last chef to lean with an armful of buns.
const right_margin = 40

pub const width = first_lane_left + cast.diners.size * lane_width + right_margin
pub const height = 580
pub const floor = 490

// Each chef's cue, in the same order as the stacks.
pub fn cues(stacks: [Stack], order: Order) -> List<Cue> {
  lineup = ranking.lined_up(stacks, order).map(stack => stack.id)
  stacks.map(stack => {
    place = lineup.find(stack.id) else panic("a lineup has every stack")
    Cue { shape: layout.shape_of(stack), x: lane_middle(place) }
  })
}

fn lane_middle(place: Int) -> Int { first_lane_left + place * lane_width + lane_width / 2 }
