import ./balance { Slip }
import ./buns { bun_ounces, max_buns }
import ./cast { DinerId }
import ./scenes { Scene }
import ./stack { stacks_at }

fn cue_at(x: Int, head_slip: Slip) -> Cue {
  Cue { shape: Shape { heights: [40, 40, 40, 40], slips: [0, 0, 0, head_slip] }, x }
}

// A chef as an interruption might find it.
pub fn caught_at(shape: Shape, x: Int, tumble: Tumble, falls_left: Bool, stride: Int) -> Actor {
  Actor { shape, x, tumble, falls_left, stride }
}

fn after_frames(count: Int, start: [Cue], cues: [Cue]) -> List<Actor> {
  var actors = start.map(cue => Actor(cue))
  for _ in 0..count { actors = next_frame(actors, cues) }
  actors
}

test "a sliding head brings the stack down at its 25th ounce, toward its own side" {
  (start, cues) = ([cue_at(0, 0)], [cue_at(0, -30)])
  expect after_frames(24, start, cues)[0].tumble == 0
  falling = after_frames(25, start, cues)[0]
  expect falling.tumble == 1 and falling.falls_left
}

test "a chef waits for the others to finish leaning before it sets off" {
  (start, cues) = ([cue_at(0, 0), cue_at(100, 0)], [cue_at(0, 5), cue_at(900, 0)])
  expect after_frames(5, start, cues)[1].x == 100
  expect after_frames(6, start, cues)[1].x == 144
}

test "however it's interrupted, a chef ends on its last cue" (changes: List<(Slips, u8, u8)>) {
  var cue = cue_at(0, 0)
  var actors: List<Actor> = [Actor(cue)]
  for (slips, x, frames) in changes {
    cue = Cue { shape: Shape { ..cue.shape, slips }, x }
    for _ in 0..frames % 30 { actors = next_frame(actors, [cue]) }
  }

  // The longest slide takes 320 frames, and a tumble and a walk come after it.
  for _ in 0..360 { actors = next_frame(actors, [cue]) }
  expect all_finished(actors, [cue])
}

// Every way that a diner can be asked to lean, in any scene and with any buns. The feet's slip is
// left at 0, since it tips nobody.
fn goals_of(diner: DinerId) -> List<Slips> {
  var goals = Set<Slips>()
  for scene in Scene.all {
    choices = stacks_at(scene)[diner].crew.map(
      raccoon => List.filled_by(
        max_buns + 1,
        count => raccoon.slip + count * bun_ounces * raccoon.side.sign,
      )
    )
    for knees in choices[1] {
      for belly in choices[2] {
        for head in choices[3] { goals.add([0, knees, belly, head]) }
      }
    }
  }

  goals.keys()
}

// An interruption can leave a slip anywhere between its goals, but never beyond them.
fn stances_among(goals: [Slips]) -> List<Slips> {
  spans = [1, 2, 3].map(level => {
    slips = goals.map(goal => goal[level]).sorted()
    (slips[0], slips[slips.size - 1])
  })

  var stances = List<Slips>()
  for knees in spans[0].0..=spans[0].1 {
    for belly in spans[1].0..=spans[1].1 {
      for head in spans[2].0..=spans[2].1 { stances.push([0, knees, belly, head]) }
    }
  }

  stances.filter(slips => not topples(slips))
}

// `slid` is proved not to stumble where some raccoon has a safe step. This tries all the rest.
test "wherever it's interrupted and whatever the buns, a chef that's going to stand stays up" {
  set_time_limit(2m)
  goals = goals_of(each(0..12))
  standing_goals = goals.filter(goal => not topples(goal))
  for slips in stances_among(goals) {
    var cornered = copy standing_goals
    for level in 1..crew_size {
      for side in [-1, 1] {
        var stepped = copy slips
        stepped[level] += side
        if not topples(stepped) {
          cornered.retain(goal => (goal[level] - slips[level]) * side <= 0)
        }
      }
    }

    for goal in cornered { expect not topples(slid(slips, goal)) }
  }
}
