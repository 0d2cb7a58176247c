// A change of scene leaves the page where it is. This file and steady.css see to that, and
// steady.tests and test/real_clock.py check it. To move the page on purpose, see going_up.stet.
import page
import ./film

// The page's outermost element. Its style sheet holds it still until a new scene has been laid out.
pub view SteadyMain(children: view(), ...main) {
  var scene_laid_out = film.scene

  task lay_out {
    restart on film.scene

    // Chromium puts off scrolling to a focus that has changed places until the page is next
    // measured, which could be at any time. This gets it over with.
    await next_draw()
    _ = page.rect("html")
    @scene_laid_out = film.scene
  }

  <main class.changing-scene={@scene_laid_out != film.scene} ...>children()</main>
}
