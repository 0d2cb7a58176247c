// The frame in which the chart scrolls sideways, where it's too wide for the window.
import page
import ./stage
import ./viewport

// Measuring costs a layout in each frame, so it stops at a width where the chart was found to fit.
var fitting_width: Int? = none

pub view Scroller(children: view()) {
  <div class="scroller" id="scroller">
    <div class="picture">children()</div>
  </div>
}

// It moves no further than it takes to leave this much room on each side. Both are in chart units.
pub fn bring_into_sight(x: Int, room: Int) {
  if @fitting_width == viewport.width { return }
  frame = page.rect(".scroller") else panic("the scroller is always drawn")
  picture = page.rect(".picture") else panic("the picture is always drawn")
  if picture.width <= frame.width { @fitting_width = viewport.width }

  scale = picture.width / F64(stage.width)
  least = F64(x + room) * scale - frame.width
  most = F64(x - room) * scale
  left = min(max(frame.x - picture.x, least), most)
  Window.scroll("scroller", left.round().to_int_clamped(), 0)
}
