// Which chef the chart keeps up with, and when it scrolls to that chef.
import ./actor { tumble_frames }
import ./cast { DinerId, RaccoonId }
import ./film
import ./following
import ./layout { lane_width }
import ./scroller
import ./spotlight
import ./troupe
import ./viewport

// The reasons to watch a chef, from the strongest to the weakest.
type Reason = held | tabbed_to | followed | falling

// The chef that a change of scene has toppled, for as long as the chart stays with it.
var falling: DinerId? = none

fn chef_for(reason: Reason) -> DinerId? {
  match reason {
    :held => spotlight.held
    :tabbed_to => spotlight.tabbed
    :followed => following.followed?.diner
    :falling => @falling
  }
}

live strongest_reason = Reason.all.first_where(reason => chef_for(reason) is not none)

// Where the watched chef is, and how much room it needs on each side.
data Shot { x: Int, room: Int, is_of_fall: Bool }

fn current_shot() -> Shot? {
  reason = try @strongest_reason
  id = try chef_for(reason)
  chef = troupe.actors[id]

  // Raccoons are flung out of their lane as they fall or get up, and a name tag reaches as far.
  is_wide = reason == :falling or 0 < chef.tumble < tumble_frames or chef_for(:followed) == id
  Shot {
    x: chef.x,
    room: if is_wide { 2 * lane_width } else { lane_width },
    is_of_fall: reason == :falling,
  }
}

fn take_shot() {
  if current_shot() is some(shot) { scroller.bring_into_sight(shot.x, shot.room) }
}

// The chart stays wherever a reader has put it, until something in this changes.
data Situation { shot: Shot?, window_width: Int, tabbed: DinerId?, followed: RaccoonId? }

live situation = Situation {
  shot: current_shot(),
  window_width: viewport.width,
  tabbed: spotlight.tabbed,
  followed: following.followed,
}

// A fall is watched until the chef lands, is saved or gives way to a stronger reason. So the watch
// outlasts a later scene, unless that topples another.
task watch_fall {
  restart on film.scene

  if film.first_toppled is some(id) { @falling = id }
  id = @falling else return
  await until not is_fall_watched(id) or troupe.actors[id].tumble == tumble_frames
  if is_fall_watched(id) { take_shot() }
  @falling = none
}

fn is_fall_watched(id: DinerId) -> Bool {
  @strongest_reason == :falling and film.stacks[id].is_toppled()
}

// The iris also leaves a tabbed chef when the mouse points at another, and as a Tab or a click
// begins. Scrolling then would take the next chef from under the mouse or the focus.
var paused_in: Situation? = none

task pause_after_tab {
  restart on spotlight.tabbed

  @paused_in = none
  if spotlight.tabbed is not none { return }
  @paused_in = @situation
  scene = film.scene
  await race(
    () => await Window.wait_for(["keyup", "click"]),
    () => await until @situation != @paused_in or film.scene != scene,
  )
  @paused_in = none
}

// Tasks start in the order that they're written, so this sees what those above have set. It runs
// before the page is drawn, when measuring is cheap and a change of focus hasn't yet scrolled it.
task keep_up {
  run while @situation != @paused_in
  restart on @situation

  take_shot()
}
