import ./actor
import ./ranking { Order }
import ./scenes { Scene }
import ./stack { stacks_at }
import ./stage

// The frames that lead from one scene, lined up by points, to another in any order.
fn scramble(from: Scene, to: Scene, order: Order) -> List<List<Actor>> {
  cues = stage.cues(stacks_at(to), order)
  var actors = stage.cues(stacks_at(from), :points).map(cue => Actor(cue))
  var frames: List<List<Actor>> = [actors]
  while not actor.all_finished(actors, cues) {
    actors = actor.next_frame(actors, cues)
    frames.push(actors)
  }

  frames
}

test "in every scramble, each raccoon moves less than its own width from frame to frame" {
  frames = scramble(Scene.all[each(0..8)], Scene.all[each(0..8)], Order.all[each(0..5)])
  expect frames.size < 80
  for at in 1..frames.size {
    for id, chef in frames[at] {
      earlier = frames[at - 1][id]
      for level in 0..4 {
        (now, then) = (pose_of(chef, level), pose_of(earlier, level))
        expect (F64(chef.x - earlier.x) + now.x - then.x).hypot(now.y - then.y) < 48.0
      }
    }
  }
}

test "a chef that stands in two scenes doesn't stumble between them" {
  (from, to) = (Scene.all[each(0..8)], Scene.all[each(0..8)])
  frames = scramble(from, to, :points)
  for stack in stacks_at(from) {
    if stack.is_toppled() or stacks_at(to)[stack.id].is_toppled() { continue }
    expect frames.all(actors => actors[stack.id].tumble == 0)
  }
}
