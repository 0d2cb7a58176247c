// Which chef is in front of which.
import ./actor { Actor, tumble_frames }
import ./cast { DinerId }

// Tall chefs are behind hats, and those behind raccoons in midair, so that nobody is lost.
fn nearness(chef: Actor) -> Int {
  if chef.tumble == 0 { 0 } else if chef.tumble == tumble_frames { 1 } else { 2 }
}

const nearest = 3

// The diners' ids, in the order that their chefs are drawn.
pub fn back_to_front(actors: [Actor], followed: DinerId?) -> List<DinerId> {
  claim result.size == actors.size and every id in 0..actors.size { result.has(id) }

  // No other chef ever hides the raccoon that's being followed.
  claim every id in 0..actors.size {
    if followed == id { result.last() == id }
  }

  // The others keep their order among themselves, whoever is followed.
  claim every later in 0..result.size {
    every earlier in 0..later {
      (back, front) = (result[earlier], result[later])
      followed == front
        or nearness(actors[back]) < nearness(actors[front])
        or (nearness(actors[back]) == nearness(actors[front]) and back < front)
    }
  }

  ids: List<DinerId> = List.filled_by(actors.size, id => id)
  ids.sorted_by(id => if followed == id { nearest } else { nearness(actors[id]) })
}
