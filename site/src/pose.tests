import ./actor
import ./buns { Buns, Count }
import ./cast { DinerId }
import ./helpers { Handout, handed_out, to_crew, to_every_crew }
import ./ranking { Order }
import ./scenes { Scene }
import ./stack { stacks_at }
import ./stage

// The frames that lead from one scene, lined up by points, to another in any order.
fn scramble(from: Scene, to: Scene, order: Order) -> List<List<Actor>> {
  cues = stage.cues(stacks_at(to), order)
  var actors = stage.cues(stacks_at(from), :points).map(cue => Actor(cue))
  var frames: List<List<Actor>> = [actors]
  while not actor.all_finished(actors, cues) {
    actors = actor.next_frame(actors, cues)
    frames.push(actors)
  }

  frames
}

// The furthest that any of a chef's raccoons moves between two frames.
fn longest_move(earlier: Actor, chef: Actor) -> F64 {
  var longest = 0.0
  for level in 0..4 {
    (now, then) = (pose_of(chef, level), pose_of(earlier, level))
    longest = max(longest, (F64(chef.x - earlier.x) + now.x - then.x).hypot(now.y - then.y))
  }

  longest
}

test "in every scramble, each raccoon moves less than its own width from frame to frame" {
  frames = scramble(Scene.all[each(0..8)], Scene.all[each(0..8)], Order.all[each(0..5)])
  expect frames.size < 80
  for at in 1..frames.size {
    for id, chef in frames[at] { expect longest_move(frames[at - 1][id], chef) < 48.0 }
  }
}

test "a chef that stands in two scenes doesn't stumble between them" {
  (from, to) = (Scene.all[each(0..8)], Scene.all[each(0..8)])
  frames = scramble(from, to, :points)
  for stack in stacks_at(from) {
    if stack.is_toppled() or stacks_at(to)[stack.id].is_toppled() { continue }
    expect frames.all(actors => actors[stack.id].tumble == 0)
  }
}

type Frames = Int where 0 <= it <= 60

type Request =
  | go_to(Scene)
  | sort_by(Order)
  | give(DinerId, [Count; 4])
  | give_everyone([Count; 4])
  | confiscate

// Plays each request for so many frames, and the last one to its end, and checks every frame.
fn expect_smooth(session: [(Request, Frames)]) {
  var scene = Scene.door, order = Order.points, handouts = List<Handout>()
  var actors = stage.cues(stacks_at(scene), order).map(cue => Actor(cue))
  for at, (request, frames) in session {
    match request {
      :go_to(chosen) => scene = chosen
      :sort_by(chosen) => order = chosen
      :give(diner, counts) => handouts += to_crew(diner, counts)
      :give_everyone(counts) => handouts += to_every_crew(counts)
      :confiscate => handouts.clear()
    }

    cues = stage.cues(stacks_at(scene, buns: handed_out(handouts)), order)
    is_last = at == session.size - 1
    for _ in 0..(if is_last { 130 } else { frames }) {
      if actor.all_finished(actors, cues) { break }
      next = actor.next_frame(actors, cues)
      for id, chef in actors {
        expect longest_move(chef, next[id]) < 48.0
        if chef.tumble == 0 and not balance.topples(cues[id].shape.slips) {
          expect next[id].tumble == 0
        }
      }

      actors = next
    }

    if is_last { expect actor.all_finished(actors, cues) }
  }
}

type Session = List<(Request, Frames)> where it.size <= 8

test "with any buns and interruptions, no raccoon jumps and no chef stumbles" (session: Session) {
  set_time_limit(2m)
  expect_smooth(session)
}

test "no raccoon jumps when the scene changes during a long walk" {
  expect_smooth([(:sort_by(:knees), 1), (:go_to(:griddle), 0)])
  expect_smooth([(:go_to(:bins), 60), (:sort_by(:alphabet), 3), (:go_to(Scene.all[each(0..8)]), 0)])
}

test "no raccoon jumps when the tallest chef is rewound in mid-tumble" {
  expect_smooth([(:go_to(:handshake), 30), (:go_to(:door), 0)])
  expect_smooth([(:go_to(:bins), 60), (:go_to(:handshake), each(1..=20)), (:go_to(:door), 0)])
}

// Random sessions seldom reach these: the tallest stacks with the most buns, at a run, at each
// point of a fall to either side, just as they're sent to another scene.
test "no raccoon jumps when its chef walks, stretches, leans and tumbles all at once" {
  (from, to) = each((Scene.handshake, Scene.door), (:handshake, :bins), (:icebox, :handshake))
  buns = handed_out(to_every_crew([each(0, 9), each(0, 9), each(0, 9), each(0, 9)]))
  goals = stage.cues(stacks_at(to, buns: each(buns, Buns())), :points)
  for id, start in stage.cues(stacks_at(from, buns: buns), :points) {
    for tumble in 0..=tumble_frames {
      for (falls_left, stride) in [(true, -44), (true, 44), (false, -44), (false, 44)] {
        chef = actor.caught_at(start.shape, goals[id].x - 10 * stride, tumble, falls_left, stride)
        expect longest_move(chef, actor.next_frame([chef], [goals[id]])[0]) < 48.0
      }
    }
  }
}

// `nobody_jumps` needs this. Figures only grow with scenes and buns, and no step overshoots.
test "even with nine buns each, the cast is small enough for the proof that nobody jumps" {
  buns = handed_out(to_every_crew([9, 9, 9, 9]))
  cues = stage.cues(stacks_at(Scene.all[each(0..8)], buns: buns), :points)
  expect cues.all(cue => is_life_size(cue.shape))
}
