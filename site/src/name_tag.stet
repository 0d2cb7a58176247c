// The ring and the label that the followed raccoon wears on the chart.
import ./film
import ./following
import ./pose { pose_of }
import ./stage
import ./troupe

pub view NameTag() {
  raccoon = following.followed else return
  actor = troupe.actors[raccoon.diner]
  figures = film.stacks[raccoon.diner].crew[raccoon.part.level]
  pose = pose_of(actor, raccoon.part.level)

  // A hat's face is wider than its bar.
  reach = pose.width / 2.0 + 5.0 + 2.0 * pose.disguise

  // The tag is pinned to the raccoon's middle, which is what it turns about in a somersault.
  <g
    class="name-tag"
    transform="translate({F64(actor.x) + pose.x} {F64(stage.floor) + pose.y + pose.height / 2.0})"
  >
    <rect
      class="halo"
      transform="rotate({pose.degrees})"
      x={-reach}
      y={-pose.height / 2.0 - 2.0}
      width={2.0 * reach}
      height={pose.height + 4.0}
      rx="8"
    />
    <g transform="translate({-reach} 0) rotate({20.0 + 50.0 * pose.disguise})">
      <path d="M0 0l-14-11h-76v22h76z"/>
      <text x="-50" y="5">{figures.name}</text>
    </g>
  </g>
}
