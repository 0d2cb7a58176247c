// The chart, and the caption over it.
import ./actor { tumble_frames }
import ./chef { Chef }
import ./controls { Confiscator }
import ./film
import ./flicker { Flicker }
import ./following { NameTag }
import ./guide { OpeningTitle }
import ./iris { Iris }
import ./panning { Scroller }
import ./scenery { Scenery }
import ./spotlight
import ./stage
import ./title_card { TitleCard }
import ./troupe
import ./words

pub view Caption() {
  live news = words.news(film.earlier_stacks, film.stacks, film.is_over)

  <div class="caption" role="status">
    <p class="remark">"“{film.scene.remark}”"</p>
    <p class="news">{@news}</p>
  </div>
}

pub view Screen() {
  <div class="screen">
    <Scroller>
      <Chart/>
      <Flicker/>
      <Iris/>
    </Scroller>
    if spotlight.subject is some(id) {
      <TitleCard key={id} id={id}/>
    } else if film.scene == :door {
      <OpeningTitle/>
    }
    <Confiscator/>
  </div>
}

view Chart() {
  <svg
    class="chart"
    viewBox="0 0 {stage.width} {stage.height}"
    role="img"
    aria-label="A stacked bar chart of raccoons"
  >
    <Scenery/>
    for stack in film.stacks.sorted_by(stack => nearness(stack.id)) {
      <Chef stack={stack} actor={troupe.actors[stack.id]}/>
    }
    <NameTag/>
  </svg>
}

// Tall chefs are drawn behind hats, and those behind raccoons in midair, so that nobody is lost.
fn nearness(id: Size) -> Int {
  tumble = troupe.actors[id].tumble
  if tumble == 0 { 0 } else if tumble == tumble_frames { 1 } else { 2 }
}
