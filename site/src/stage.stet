// The size of the picture, and where things stand in it. Here y points down, as it does in SVG.
import ./cast
import ./layout { lane_width }

// The inspector and the measuring pole stand to the left of the first lane.
pub const first_lane_left = 96

pub const width = first_lane_left + cast.diners.size * lane_width + 12
pub const height = 580
pub const floor = 490

pub fn lane_middle(place: Int) -> Int { first_lane_left + place * lane_width + lane_width / 2 }
