// Where the chart is too wide for the window, it scrolls to keep up with whoever is being watched.
import page
import ./following
import ./layout { lane_width }
import ./spotlight
import ./stage
import ./troupe

pub view Scroller(children: view()) {
  live watched = if spotlight.held is none { following.followed?.diner } else { spotlight.held }
  live watched_x = @watched.map(id => troupe.actors[id].x)

  task pan {
    restart on @watched_x

    x = @watched_x else return

    // Measuring costs a layout in each frame, and a wide window has nothing to scroll.
    if Window.matches_media("(min-width: 1200px)") { return }
    frame = page.rect(".scroller") else panic("the scroller is always drawn")
    picture = page.rect(".picture") else panic("the picture is always drawn")

    // It moves no further than it takes to leave a lane's width on each side of the chef.
    scale = picture.width / F64(stage.width)
    least = F64(x + lane_width) * scale - frame.width
    most = F64(x - lane_width) * scale
    left = min(max(frame.x - picture.x, least), most)
    Window.scroll("scroller", left.round().to_int_clamped(), 0)
  }

  <div class="scroller" id="scroller">
    <div class="picture">children()</div>
  </div>
}
