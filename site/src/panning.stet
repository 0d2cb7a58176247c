// Where the chart is too wide for the window, it scrolls to keep up with whoever is being watched,
// or else to a chef that's about to fall.
import page
import ./actor { tumble_frames }
import ./film
import ./following
import ./layout { lane_width }
import ./spotlight
import ./stage
import ./troupe

// Raccoons are flung well out of their lane as they fall.
const room_to_fall = 2 * lane_width

pub view Scroller(children: view()) {
  live watched = if spotlight.held is none { following.followed?.diner } else { spotlight.held }
  live watched_x = @watched.map(id => troupe.actors[id].x)

  task pan {
    restart on @watched_x, following.followed

    if @watched_x is some(x) { bring_into_sight(x, lane_width) }
  }

  task notice_fall {
    restart on film.scene

    if film.first_toppled is some(id) { watch_fall(id) }
  }

  // A chef may be walking as it falls. This outlasts a later scene, unless that topples another.
  action watch_fall(id: Size) {
    restart if running

    while @watched is none and film.stacks[id].is_toppled() {
      x = troupe.actors[id].x
      bring_into_sight(x, room_to_fall)
      if has_landed(id) { return }
      await until troupe.actors[id].x != x
        or has_landed(id)
        or @watched is not none
        or not film.stacks[id].is_toppled()
    }
  }

  <div class="scroller" id="scroller">
    <div class="picture">children()</div>
  </div>
}

fn has_landed(id: Size) -> Bool { troupe.actors[id].tumble == tumble_frames }

// It moves no further than it takes to leave this much room on each side of the chef.
fn bring_into_sight(x: Int, room: Int) {
  // Measuring costs a layout in each frame, and a wide window has nothing to scroll.
  if Window.matches_media("(min-width: 1200px)") { return }
  frame = page.rect(".scroller") else panic("the scroller is always drawn")
  picture = page.rect(".picture") else panic("the picture is always drawn")

  scale = picture.width / F64(stage.width)
  least = F64(x + room) * scale - frame.width
  most = F64(x - room) * scale
  left = min(max(frame.x - picture.x, least), most)
  Window.scroll("scroller", left.round().to_int_clamped(), 0)
}
