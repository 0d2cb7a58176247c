// The race: the scenes run across, and each diner's line goes through its rows in the lineup.
import ./cabinet
import ./cast
import ./day { Round }
import ./film
import ./ranking
import ./scenes { Scene, scene_count }
import ./spotlight
import ./words

pub view Race() {
  // The names stand where the lines begin, so this is their order from the top.
  live starters = ranking.lined_up(cabinet.rounds[0].stacks, film.order)

  <div class="race" style.--columns="{scene_count}" style.--rows="{cast.diners.size}">
    <ol class="stops" aria-label="Scenes on file">
      for round in cabinet.rounds {
        <li aria-current={round.scene == film.scene}><span>{round.scene.title}</span></li>
      }
    </ol>
    <ul class="lines" aria-label="Diners">
      for stack in @starters {
        <Line id={stack.id} name={stack.name}/>
      }
    </ul>
  </div>
}

view Line(id: Size, name: Str) {
  var is_pointed_at = false

  live is_open = cabinet.open_id == id
  live first_row = cabinet.rounds[0].rows[id]
  live corners = cabinet.rounds.map(round => "{Int(round.scene)},{round.rows[id]}")
  live points = "-0.5,{@first_row} {@corners.join(" ")}"

  <li
    id="line-{id}"
    class.open={@is_open}
    class.pointed={@is_pointed_at}
    on.pointerenter={@is_pointed_at = not event.touch}
    on.pointerleave={@is_pointed_at = false}
  >
    <svg
      class="course"
      viewBox="-0.5 -0.5 {scene_count} {cast.diners.size}"
      preserveAspectRatio="none"
      aria-hidden="true"
    >
      <polyline class="reach" points={@points}/>
      <polyline class="thread" points={@points}/>
    </svg>
    <button
      class="plain name"
      aria-label="The file on {name}"
      aria-current={@is_open}
      style.--row="{@first_row}"
      on.click={cabinet.open_file(id)}
    >
      {name}
    </button>
    for round in cabinet.rounds {
      <Mark id={id} round={round}/>
    }
  </li>
}

// The focus goes up with the view, even if the chef was already held.
fn show_on_chart(id: Size, scene: Scene) {
  film.go_to(scene)
  spotlight.hold(id)
  Window.focus("close-card")
  Window.scroll_to("caption")
  Window.scroll_into_view("question-{id}")
}

// Tab stops only at the open file's marks, since there can be 96 in all.
view Mark(id: Size, round: Round) {
  live rank = if film.order == :alphabet { none } else { round.ranks[id] }

  <button
    class="plain mark"
    aria-label={words.mark_label(round.stacks[id], round.scene, @rank)}
    tabindex={if cabinet.open_id == id { 0 } else { -1 }}
    style.--column="{Int(round.scene)}"
    style.--row="{round.rows[id]}"
    on.click={show_on_chart(id, round.scene)}
  >
    <svg viewBox="-15 -15 30 30" aria-hidden="true">
      if round.stacks[id].is_toppled() {
        <path class="down" d="M-7.5-14h15l2.5 20q5 .5 5 3q0 4-15 4t-15-4q0-2.5 5-3z"/>
      } else {
        <circle r="11.5"/>
      }
      if @rank is some(rank) { <text>"{rank}"</text> }
    </svg>
  </button>
}
