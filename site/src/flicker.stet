// The wear on the print: grain, scratches and an unsteady lamp.

var is_on = not Window.matches_media("(prefers-reduced-motion: reduce)")

pub view Flicker() {
  if @is_on {
    <div class="flicker" aria-hidden="true">
      <div class="grain"></div>
      <div class="scratches"></div>
      <div class="lamp"></div>
    </div>
  }
}

pub view FlickerSwitch() {
  <label><input type="checkbox" role="switch" checked={edit @is_on}/>"Flicker"</label>
}
