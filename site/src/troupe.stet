// The chefs as they are in this frame, which is always catching up with the film.
import ./actor { Actor }
import ./depth
import ./film
import ./following
import ./stage

// That's about 18 frames a second, as a silent film was cranked.
const frame_time = 55ms

live cues = stage.cues(film.stacks, film.order, ranked_as: film.counted_stacks)

pub var actors: List<Actor> = @cues.map(cue => Actor(cue))

pub live back_to_front = depth.back_to_front(@actors, following.followed?.diner)

// The news, the ranks and the rosette would give a new scene away, so they wait until it's acted.
pub live is_in_suspense = film.is_scene_fresh and not actor.all_in_shape(@actors, @cues)

task crank {
  run while not actor.all_finished(@actors, @cues)

  // The crank only cuts straight to a cue for someone who has asked for less motion.
  claim before Actor.new(_) {
    last Window.matches_media("(prefers-reduced-motion: reduce)") returned true
  }

  loop {
    await sleep(frame_time)
    if Window.matches_media("(prefers-reduced-motion: reduce)") {
      @actors = @cues.map(cue => Actor(cue))
    } else {
      @actors = actor.next_frame(@actors, @cues)
    }
  }
}
