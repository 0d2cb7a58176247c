// The chart, and the caption over it.
import ./chef { Chef }
import ./controls { Confiscator }
import ./film
import ./flicker { Flicker }
import ./guide { OpeningTitle }
import ./iris { Iris }
import ./name_tag { NameTag }
import ./panning  // Its tasks scroll the chart.
import ./scenery { Scenery }
import ./scroller { Scroller }
import ./spotlight
import ./stage
import ./title_card { TitleCard }
import ./troupe
import ./words

pub view Caption() {
  live news = words.news(film.stacks_before_in_script, film.stacks, film.is_over)

  <div class="caption" id="caption" role="status" aria-atomic="false">
    <p class="remark">"“{film.scene.remark}”"</p>
    <p class="news">
      // The news keeps its room while it waits. It's then drawn anew, for a screen reader to
      // notice.
      if troupe.is_in_suspense { <span class="withheld">{@news}</span> } else { {@news} }
    </p>
  </div>
}

pub view Screen() {
  <div class="screen">
    <Scroller>
      <Chart/>
      <Flicker/>
      <Iris/>
    </Scroller>
    if spotlight.in_iris is some(id) {
      <TitleCard key={id} id={id}/>
    } else if film.scene == :door {
      <OpeningTitle/>
    }
    <Confiscator/>
  </div>
}

view Chart() {
  <svg
    class="chart"
    viewBox="0 0 {stage.width} {stage.height}"
    role="img"
    aria-label="A stacked bar chart of raccoons"
  >
    <Scenery/>
    for id in troupe.back_to_front {
      <Chef stack={film.stacks[id]} actor={troupe.actors[id]}/>
    }
    <NameTag/>
  </svg>
}
