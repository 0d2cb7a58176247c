// The race: the scenes run across, and each diner's line goes through its rows in the lineup.
import icons { Icon }
import ./cabinet
import ./cast
import ./day { Round }
import ./film
import ./ranking
import ./scenes { Scene, scene_count }
import ./spotlight
import ./words

// The style sheet has this width too. It's needed here because it changes where Tab goes.
const narrow_window = "(max-width: 600px)"

// There's no room for the names at the start.
var is_narrow = Window.matches_media(narrow_window)

task watch_width {
  loop {
    await Window.wait_for(["resize"])
    @is_narrow = Window.matches_media(narrow_window)
  }
}

pub view Race() {
  // Tab goes down the leftmost names, so this is their order from the top.
  live first_named = if @is_narrow { cabinet.latest } else { cabinet.rounds[0] }
  live lineup = ranking.lined_up(@first_named.stacks, film.order)

  <div
    class="race"
    style.--columns="{scene_count}"
    style.--reached="{cabinet.rounds.size}"
    style.--rows="{cast.diners.size}"
  >
    <ol class="stops" aria-label="Scenes on file">
      for round in cabinet.rounds {
        <li aria-current={round.scene == film.scene}><span>{round.scene.title}</span></li>
      }
    </ol>
    <ul class="lines" aria-label="Diners">
      for stack in @lineup {
        <Line id={stack.id} name={stack.name}/>
      }
    </ul>
  </div>
}

view Line(id: Size, name: Str) {
  var is_pointed_at = false

  live is_open = cabinet.open_id == id
  live first_row = cabinet.rounds[0].rows[id]
  live last_row = cabinet.latest.rows[id]
  live corners = cabinet.rounds.map(round => "{Int(round.scene)},{round.rows[id]}")
  live points = "-0.5,{@first_row} {@corners.join(" ")} {Int(film.furthest)}.5,{@last_row}"

  <li
    id="line-{id}"
    class.open={@is_open}
    class.pointed={@is_pointed_at}
    on.pointerenter={@is_pointed_at = not event.touch}
    on.pointerleave={@is_pointed_at = false}
  >
    <svg
      class="course"
      viewBox="-0.5 -0.5 {scene_count} {cast.diners.size}"
      preserveAspectRatio="none"
      aria-hidden="true"
    >
      <polyline class="reach" points={@points}/>
      <polyline class="thread" points={@points}/>
    </svg>
    <Name id={id} name={name} is_at_finish={@is_narrow}/>
    for round in cabinet.rounds {
      <Mark id={id} round={round}/>
    }
    if not @is_narrow {
      <Name id={id} name={name} is_at_finish={true} is_repeat={true}/>
    }
  </li>
}

view Name(id: Size, name: Str, is_at_finish: Bool, is_repeat: Bool = false) {
  live round = if is_at_finish { cabinet.latest } else { cabinet.rounds[0] }
  live has_rosette = is_at_finish and cabinet.finishes[id] is some(:won(_))

  <button
    class="plain name {if is_at_finish { "finish" } else { "start" }}"
    aria-label="The file on {name}{if is_repeat { ", at the finish" } else { "" }}"
    aria-description={if @has_rosette { "Won the day" } else { none }}
    aria-current={cabinet.open_id == id}
    tabindex={if is_repeat { -1 } else { 0 }}
    style.--row="{@round.rows[id]}"
    on.click={cabinet.open_file(id)}
  >
    {name}
    if @has_rosette { <Icon name={icons.award} class="prize"/> }
  </button>
}

// The focus goes up with the view, even if the chef was already held.
fn show_on_chart(id: Size, scene: Scene) {
  film.go_to(scene)
  spotlight.hold(id)
  Window.focus("close-card")
  Window.scroll_to("caption")
  Window.scroll_into_view("question-{id}")
}

// Tab stops only at the open file's marks, since there can be 96 in all.
view Mark(id: Size, round: Round) {
  live rank = if film.order == :alphabet { none } else { round.ranks[id] }

  <button
    class="plain mark"
    aria-label={words.mark_label(round.stacks[id], round.scene, @rank)}
    tabindex={if cabinet.open_id == id { 0 } else { -1 }}
    style.--column="{Int(round.scene)}"
    style.--row="{round.rows[id]}"
    on.click={show_on_chart(id, round.scene)}
  >
    <svg viewBox="-15 -15 30 30" aria-hidden="true">
      if round.stacks[id].is_toppled() {
        <path class="down" d="M-7.5-14h15l2.5 20q5 .5 5 3q0 4-15 4t-15-4q0-2.5 5-3z"/>
      } else {
        <circle r="11.5"/>
      }
      if @rank is some(rank) { <text>"{rank}"</text> }
    </svg>
  </button>
}
