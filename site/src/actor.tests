import ./balance { Slip }

fn cue_at(x: Int, head_slip: Slip) -> Cue {
  Cue { shape: Shape { heights: [40, 40, 40, 40], slips: [0, 0, 0, head_slip] }, x }
}

fn after_frames(count: Int, start: [Cue], cues: [Cue]) -> List<Actor> {
  var actors = start.map(cue => Actor(cue))
  for _ in 0..count { actors = next_frame(actors, cues) }
  actors
}

test "a sliding head brings the stack down at its 25th ounce, toward its own side" {
  (start, cues) = ([cue_at(0, 0)], [cue_at(0, -30)])
  expect after_frames(24, start, cues)[0].tumble == 0
  falling = after_frames(25, start, cues)[0]
  expect falling.tumble == 1 and falling.falls_left
}

test "a chef waits for the others to finish leaning before it sets off" {
  (start, cues) = ([cue_at(0, 0), cue_at(100, 0)], [cue_at(0, 5), cue_at(900, 0)])
  expect after_frames(5, start, cues)[1].x == 100
  expect after_frames(6, start, cues)[1].x == 144
}

test "however it's interrupted, a chef ends on its last cue" (changes: List<(Slips, u8, u8)>) {
  var cue = cue_at(0, 0)
  var actors: List<Actor> = [Actor(cue)]
  for (slips, x, frames) in changes {
    cue = Cue { shape: Shape { ..cue.shape, slips }, x }
    for _ in 0..frames % 30 { actors = next_frame(actors, [cue]) }
  }

  // The longest slide takes 320 frames, and a tumble and a walk come after it.
  for _ in 0..360 { actors = next_frame(actors, [cue]) }
  expect all_finished(actors, [cue])
}
