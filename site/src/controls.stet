// The projector's buttons, the strip of scenes and the ways to sort.
import icons { Icon }
import widgets/tabs
import ./film
import ./ranking { Order }
import ./scenes { Scene }

const strip_tabs = ".strip [role=tab]"

pub view Projector() {
  // In the strip, the arrow keys count from the tab with the focus, so that keeps up with the film.
  task focus_scene {
    restart on film.scene

    focused = Window.find(strip_tabs, "").find_where(((_, has_focus)) => has_focus) else return
    if focused != Int(film.scene) { Window.focus_match(strip_tabs, Int(film.scene)) }
  }

  <div class="projector">
    <div class="transport">
      <button disabled={film.scene.previous() is none} on.click={film.step_back()}>
        <Icon name={icons.chevron_left}/>"Back"
      </button>
      <button class="primary play" on.click={film.toggle_playing()}>
        if film.is_playing {
          <Icon name={icons.pause}/>"Pause"
        } else if film.is_over {
          <Icon name={icons.rotate_ccw}/>"Replay"
        } else {
          <Icon name={icons.play}/>"Play"
        }
      </button>
      <button disabled={film.is_over} on.click={film.step_forward()}>
        "Next"<Icon name={icons.chevron_right}/>
      </button>
    </div>
    // The tabs don't report a click on the scene that's showing, which should stop the film too.
    <tabs.Tabs
      id="scenes"
      class="strip"
      aria-label="Scenes"
      items={Scene.all}
      selected={film.scene}
      on.select={film.go_to(value)}
      on.pointerup={film.pause()}
    >
      view label(scene) { {scene.title} }
    </tabs.Tabs>
  </div>
}

pub view Confiscator() {
  live count = film.buns.total()

  if @count > 0 {
    <button class="primary small confiscate" on.click={film.confiscate_buns()}>
      "Confiscate {@count.with_noun("bun", "buns")}"
    </button>
  }
}

pub view Sorter() {
  <div class="sorter" role="group" aria-label="Line up by">
    <span aria-hidden="true">"Line up by"</span>
    for order in Order.all {
      <button class="ghost" aria-pressed={film.order == order} on.click={film.sort_by(order)}>
        {order.label}
      </button>
    }
  </div>
}
