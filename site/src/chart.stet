// The chart, and the caption over it.
import ./chef { Chef }
import ./film
import ./scenery { Scenery }
import ./stage
import ./troupe
import ./words

pub view Caption() {
  live news = words.news(film.earlier_stacks, film.stacks, film.scene.next() is none)

  <div class="caption" role="status">
    <p class="remark">"“{film.scene.remark}”"</p>
    <p class="news">{@news}</p>
  </div>
}

pub view Chart() {
  <svg class="chart" viewBox="0 0 {stage.width} {stage.height}" role="group" aria-label="The chefs">
    <Scenery/>
    for stack in film.lineup { <Chef stack={stack} actor={troupe.actors[stack.id]}/> }
  </svg>
}
