import page
import widgets/tabs
import widgets/tooltips
import ./case_files { CaseFiles }
import ./chart { Caption, Screen }
import ./controls { Projector, Sorter }
import ./film
import ./flicker { FlickerSwitch }
import ./guide { Guide }
import ./keys
import ./ledger { Ledger }

view Page() {
  // The style sheet holds the page still until a new scene has been laid out.
  var scene_laid_out = film.scene

  task lay_out {
    restart on film.scene

    // Chromium puts off scrolling to a focus that has changed places until the page is next
    // measured, which could be at any time. This gets it over with.
    await next_draw()
    _ = page.rect("html")
    @scene_laid_out = film.scene
  }

  <main
    class="theater dark"
    class.changing-scene={@scene_laid_out != film.scene}
    on.keydown={keys.press(event)}
  >
    <header class="marquee">
      <h1>"Stacked Raccoon Chart"</h1>
      <Sorter/>
    </header>
    <tabs.Panel id="scenes">
      <Caption/>
      <Screen/>
    </tabs.Panel>
    <Projector/>
    <div class="small-print"><keys.Reminder/><FlickerSwitch/></div>
    <Guide/>
    <CaseFiles/>
    <Ledger/>
    <tooltips.Tooltips/>
  </main>
}
