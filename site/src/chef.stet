// One diner's chef: four raccoons, and the sign at their feet. The origin is the mark on the floor.
import ./actor { Actor, tumble_frames }
import ./chalk
import ./costume
import ./film
import ./following
import ./layout { lane_width }
import ./loot { Loot }
import ./pose { pose_of }
import ./raccoon { Raccoon }
import ./ranking
import ./spotlight
import ./stack { Stack }
import ./stage
import ./troupe
import ./words

pub view Chef(stack: Stack, actor: Actor) {
  live is_exposed = spotlight.in_iris == stack.id
  live is_followed = following.followed?.diner == stack.id

  // A followed chef never fades, since whoever is behind it would show through the name tag.
  <g
    class="chef"
    class.upstaged={spotlight.in_iris is not none and not @is_exposed and not @is_followed}
    id="chef-{stack.id}"
    transform="translate({actor.x} {stage.floor})"
  >
    <Crew stack={stack} actor={actor}/>
    if actor.tumble < tumble_frames {
      <Costume stack={stack} actor={actor} is_lifted={@is_exposed}/>
    } else if not @is_exposed {
      <costume.Placard height={(actor.shape.heights.max() else 0) + 16}/>
    }

    // The rosette comes with the news, even if the winner isn't back in its costume yet.
    if film.champion == stack.id and not troupe.is_in_suspense {
      <costume.Rosette head={actor.shape.stacked()[3]}/>
    }
    if @is_exposed { <chalk.PlumbLine shape={actor.shape}/> }
    <Sign stack={stack}/>
  </g>
}

pub view Crew(stack: Stack, actor: Actor) {
  if actor.tumble > 0 { <chalk.Outline shape={actor.shape}/> }

  // Those below are drawn in front, so that their ears show.
  for figures in stack.crew.reversed() {
    <Raccoon figures={figures} pose={pose_of(actor, figures.part.level)}/>
  }
}

view Costume(stack: Stack, actor: Actor, is_lifted: Bool) {
  live bars = actor.shape.stacked()

  // In a tumble, the empty costume hangs in the air for a moment.
  <g opacity={1.0 - F64(actor.tumble) / F64(tumble_frames)}>
    <costume.Shoes feet={@bars[0]} stride={actor.stride}/>
    <costume.Apron bars={@bars} is_lifted={is_lifted}/>
    <costume.Headwear head={@bars[3]} points={stack.points()}/>
    if stack.is_teetering() { <costume.Sweat head={@bars[3]}/> }
    for figures in stack.crew {
      food = figures.holding else continue
      <Loot food={food} thief={@bars[figures.part.level]} side={figures.side}/>
    }
  </g>
}

view Sign(stack: Stack) {
  <g class="sign">
    <rect x={2 - lane_width / 2} y="30" width={lane_width - 4} height="56" rx="2"/>
    <path class="mark" d="M0 1l5 29h-10z"/>
    if film.order != :alphabet {
      <circle cy="29" r="11"/>
      if not troupe.is_in_suspense {
        <text class="rank" y="34">"{ranking.rank(stack, film.stacks, film.order)}"</text>
      }
    }
    <text class="name" y="57">{stack.name}</text>
    <text class="figure" class.margin={film.order == :peril} y="77">
      {words.sorted_figure(stack, film.order)}
    </text>
  </g>
}
