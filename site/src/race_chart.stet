// The race: the scenes run across, and each diner's line goes through its rows in the lineup.
import icons { Icon }
import ./cabinet
import ./cast { DinerId, diner_count }
import ./day { Round }
import ./film
import ./going_up
import ./ranking
import ./scenes { Scene, scene_count }
import ./spotlight
import ./viewport
import ./words

pub view Race() {
  // Tab goes down the leftmost names, so this is their order from the top.
  live first_named = if viewport.is_narrow { cabinet.latest } else { cabinet.rounds[0] }
  live lineup = ranking.lined_up(@first_named.stacks, film.order)

  <div
    class="race"
    class.cramped={viewport.is_narrow}
    style.--columns="{scene_count}"
    style.--reached="{cabinet.rounds.size}"
    style.--rows="{diner_count}"
  >
    <ol class="stops" aria-label="Scenes on file">
      for round in cabinet.rounds {
        <li aria-current={round.scene == film.scene}><span>{round.scene.title}</span></li>
      }
    </ol>
    <ul class="lines" aria-label="Diners">
      for stack in @lineup {
        <Line id={stack.id} name={stack.name}/>
      }
    </ul>
  </div>
}

view Line(id: DinerId, name: Str) {
  var is_pointed_at = false

  live is_open = cabinet.open_id == id
  live first_row = cabinet.rounds[0].rows[id]
  live last_row = cabinet.latest.rows[id]
  live corners = cabinet.rounds.map(round => "{Int(round.scene)},{round.rows[id]}")
  live points = "-0.5,{@first_row} {@corners.join(" ")} {Int(film.furthest)}.5,{@last_row}"

  <li
    id="line-{id}"
    class.open={@is_open}
    class.pointed={@is_pointed_at}
    on.pointerenter={@is_pointed_at = not event.touch}
    on.pointerleave={@is_pointed_at = false}
  >
    <svg
      class="course"
      viewBox="-0.5 -0.5 {scene_count} {diner_count}"
      preserveAspectRatio="none"
      aria-hidden="true"
    >
      <polyline class="reach" points={@points}/>
      <polyline class="thread" points={@points}/>
    </svg>

    // This is one button at either width, so that it keeps the focus as the window changes.
    <Name id={id} name={name} kind={if viewport.is_narrow { :finish_alone } else { :start }}/>
    for round in cabinet.rounds {
      <Mark id={id} round={round}/>
    }
    if not viewport.is_narrow {
      <Name id={id} name={name} kind={:finish_again}/>
    }
  </li>
}

// A line is named at its start and again at its finish, or in a narrow window at its finish alone.
type NameKind = start | finish_again | finish_alone

view Name(id: DinerId, name: Str, kind: NameKind) {
  live round = if kind == :start { cabinet.rounds[0] } else { cabinet.latest }
  live has_rosette = kind != :start and cabinet.finishes[id] is some(:won(_))

  <button
    class="plain name {if kind == :start { "start" } else { "finish" }}"
    aria-label="The file on {name}{if kind == :finish_again { ", at the finish" } else { "" }}"
    aria-description={if @has_rosette { "Won the day" } else { none }}
    aria-current={cabinet.open_id == id}
    tabindex={if kind == :finish_again { -1 } else { 0 }}
    style.--row="{@round.rows[id]}"
    on.click={cabinet.open_file(id)}
  >
    {name}
    if @has_rosette { <Icon name={icons.award} class="prize"/> }
  </button>
}

fn show_on_chart(id: DinerId, scene: Scene) {
  film.go_to(scene)
  spotlight.hold(id)
  going_up.to_held_chef(id)
}

// Tab stops only at the open file's marks, since there can be 96 in all.
view Mark(id: DinerId, round: Round) {
  live rank = if film.order == :alphabet { none } else { round.ranks[id] }

  <button
    class="plain mark"
    aria-label={words.mark_label(round.stacks[id], round.scene, @rank)}
    tabindex={if cabinet.open_id == id { 0 } else { -1 }}
    style.--column="{Int(round.scene)}"
    style.--row="{round.rows[id]}"
    on.click={show_on_chart(id, round.scene)}
  >
    <svg viewBox="-15 -15 30 30" aria-hidden="true">
      if round.stacks[id].is_toppled() {
        <path class="down" d="M-7.5-14h15l2.5 20q5 .5 5 3q0 4-15 4t-15-4q0-2.5 5-3z"/>
      } else {
        <circle r="11.5"/>
      }
      if @rank is some(rank) { <text>"{rank}"</text> }
    </svg>
  </button>
}
