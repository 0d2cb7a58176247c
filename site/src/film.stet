// Where the inspection has got to, how the chefs are lined up, and who has been given buns.
import ./buns { Buns }
import ./cast { RaccoonId }
import ./ranking { Order }
import ./scenes { Scene }
import ./spotlight
import ./stack { stacks_at }

// There's time in this for the longest scramble, and then to read the caption.
const scene_time = 5s

pub var scene = Scene.door
pub var furthest = Scene.door
pub var order = Order.points
pub var is_playing = false
pub var buns = Buns()

// The scene has changed since the buns or the order last did.
pub var is_scene_fresh = false

task end_freshness {
  restart on @buns, @order

  @is_scene_fresh = false
}

pub live stacks = stacks_at(@scene, buns: @buns)

// "The scene before" can mean two things, since a viewer can skip ahead or go back. The news goes
// by the one before in the script, and the fall to scroll to by the one that was showing.
pub live stacks_before_in_script =
  @scene.previous().map(previous => stacks_at(previous, buns: @buns)) else []

var scene_shown_before = Scene.door
live stacks_shown_before = stacks_at(@scene_shown_before, buns: @buns)

pub live first_toppled = stack.first_toppled(@stacks_shown_before, @stacks)

pub live is_over = @scene.next() is none
pub live champion = if @is_over { ranking.winner(@stacks)?.id } else { none }

// The buns that the lanes go by. A chef keeps its lane while it's being fed, since it would
// otherwise walk behind its card, or take the card's buttons away with it.
var counted_buns = Buns()

task count_buns {
  restart on @scene, @order, spotlight.held

  @counted_buns = @buns
}

pub live counted_stacks = stacks_at(@scene, buns: @counted_buns)
pub live lineup = ranking.lined_up(@counted_stacks, @order).map(stack => @stacks[stack.id])

pub fn give_bun(raccoon: RaccoonId) { @buns.give(raccoon) }
pub fn take_bun_back(raccoon: RaccoonId) { @buns.take_back(raccoon) }

pub fn confiscate_buns() {
  @buns = Buns()
  @counted_buns = Buns()
}

pub fn sort_by(chosen: Order) { @order = chosen }
pub fn pause() { @is_playing = false }

fn show(chosen: Scene) {
  if chosen == @scene { return }
  @scene_shown_before = @scene
  @scene = chosen
  @is_scene_fresh = true
  if Int(chosen) > Int(@furthest) { @furthest = chosen }
}

// Choosing a scene by hand takes over from the projector.
pub fn go_to(chosen: Scene) {
  pause()
  show(chosen)
}

pub fn step_back() { go_to(@scene.previous() else @scene) }
pub fn step_forward() { go_to(@scene.next() else @scene) }

pub fn toggle_playing() {
  if @is_playing { pause() } else { play_next_scene() }
}

// The projector stops at the last scene, and starts from there by rewinding.
fn play_next_scene() {
  show(@scene.next() else Scene.door)
  @is_playing = not @is_over
}

task play {
  run while @is_playing

  loop {
    await sleep(scene_time)
    play_next_scene()
  }
}
