// Where the chart is too wide for the window, it scrolls to keep up with whoever is being watched,
// or else to a chef that's about to fall.
import page
import ./actor { tumble_frames }
import ./film
import ./following
import ./layout { lane_width }
import ./spotlight
import ./stage
import ./troupe
import ./viewport

// Raccoons are flung well out of their lane as they fall or get up, and a name tag reaches as far.
const wide_room = 2 * lane_width

pub view Scroller(children: view()) {
  var was_on_tabbed_chef = false

  live watched =
    [spotlight.held, spotlight.tabbed, following.followed?.diner].filter_map(id => id).first()
  live watched_x = @watched.map(id => troupe.actors[id].x)
  live needs_wide_room = @watched is some(id)
    and (following.followed?.diner == id or 0 < troupe.actors[id].tumble < tumble_frames)

  task pan {
    restart on @watched_x, @needs_wide_room, following.followed, spotlight.tabbed, viewport.width

    // The iris also leaves a tabbed chef when the mouse points at another, and as a Tab or a click
    // begins. Scrolling then would take the next chef from under the mouse or the focus.
    has_just_left = @was_on_tabbed_chef and spotlight.tabbed is none
    @was_on_tabbed_chef = spotlight.tabbed is not none
    if has_just_left {
      scene = film.scene
      await race(
        () => await Window.wait_for(["keyup", "click"]),
        () => await until film.scene != scene,
      )
    }

    x = @watched_x else return
    bring_into_sight(x, if @needs_wide_room { wide_room } else { lane_width })
  }

  task notice_fall {
    restart on film.scene

    if film.first_toppled is some(id) { watch_fall(id) }
  }

  // A chef may be walking as it falls. This outlasts a later scene, unless that topples another.
  action watch_fall(id: Size) {
    restart if running

    while @watched is none and film.stacks[id].is_toppled() {
      (x, width) = (troupe.actors[id].x, viewport.width)
      bring_into_sight(x, wide_room)
      if has_landed(id) { return }
      await until troupe.actors[id].x != x
        or viewport.width != width
        or has_landed(id)
        or @watched is not none
        or not film.stacks[id].is_toppled()
    }
  }

  <div class="scroller" id="scroller">
    <div class="picture">children()</div>
  </div>
}

fn has_landed(id: Size) -> Bool { troupe.actors[id].tumble == tumble_frames }

// It moves no further than it takes to leave this much room on each side of the chef.
fn bring_into_sight(x: Int, room: Int) {
  // Measuring costs a layout in each frame, and a wide window has nothing to scroll.
  if Window.matches_media("(min-width: 1200px)") { return }
  frame = page.rect(".scroller") else panic("the scroller is always drawn")
  picture = page.rect(".picture") else panic("the picture is always drawn")

  scale = picture.width / F64(stage.width)
  least = F64(x + room) * scale - frame.width
  most = F64(x - room) * scale
  left = min(max(frame.x - picture.x, least), most)
  Window.scroll("scroller", left.round().to_int_clamped(), 0)
}
