import widgets/tabs
import widgets/tooltips
import ./case_files { CaseFiles }
import ./chart { Caption, Screen }
import ./controls { Projector, Sorter }
import ./film
import ./flicker { FlickerSwitch }
import ./guide { Guide }
import ./keys
import ./ledger { Ledger }

view Page() {
  // The style sheet holds the page still until a new scene is on the screen.
  var scene_shown = film.scene

  task note_showing {
    restart on film.scene

    // The focus is given back after the drawing, so that alone is too soon.
    await next_draw()
    _ = await Window.next_frame()
    @scene_shown = film.scene
  }

  <main class="theater dark" class.changing-scene={@scene_shown != film.scene} on.keydown={keys.press(event)}>
    <header class="marquee">
      <h1>"Stacked Raccoon Chart"</h1>
      <Sorter/>
    </header>
    <tabs.Panel id="scenes">
      <Caption/>
      <Screen/>
    </tabs.Panel>
    <Projector/>
    <div class="small-print"><keys.Reminder/><FlickerSwitch/></div>
    <Guide/>
    <CaseFiles/>
    <Ledger/>
    <tooltips.Tooltips/>
  </main>
}
