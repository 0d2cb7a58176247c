// One raccoon can be followed. It then wears a name tag wherever it goes.
import icons { Icon }
import page
import ./cabinet
import ./diner { RaccoonId }
import ./film
import ./framing { Span }
import ./pose { pose_of }
import ./spotlight
import ./stage
import ./troupe

pub var followed: RaccoonId? = none

fn toggle(raccoon: RaccoonId, is_in_notebook: Bool) {
  @followed = if @followed == raccoon { none } else { raccoon }
  if @followed is none { return }
  cabinet.open_file(raccoon.diner)
  if spotlight.held != raccoon.diner { spotlight.open_iris() }
  if is_in_notebook { go_up_to_tag() }
}

action go_up_to_tag() {
  restart if running

  await next_draw()
  tag = span_of(".name-tag") else return
  chart = span_of(".scroller") else panic("the chart is always drawn")
  caption = span_of(".caption") else panic("the caption is always drawn")
  top = framing.window_top(Window.size().1, tag, chart, Span { ..chart, top: caption.top })
  Window.scroll("html", 0, top)
}

fn span_of(selector: Str) -> Span? {
  box = try page.rect(selector)
  top = box.y - (try page.rect("html")).y
  Span { top: top.floor().to_int_clamped(), bottom: (top + box.height).ceil().to_int_clamped() }
}

pub view FollowButton(raccoon: RaccoonId, name: Str, is_in_notebook: Bool = false) {
  <button
    class="icon small"
    aria-label="Follow {name}"
    data-tip="Follow with a name tag"
    aria-pressed={@followed == raccoon}
    on.click={toggle(raccoon, is_in_notebook)}
  >
    <Icon name={icons.tag}/>
  </button>
}

pub view NameTag() {
  raccoon = @followed else return
  actor = troupe.actors[raccoon.diner]
  figures = film.stacks[raccoon.diner].crew[raccoon.part.level]
  pose = pose_of(actor, raccoon.part.level)

  // A hat's face is wider than its bar.
  reach = pose.width / 2.0 + 5.0 + 2.0 * pose.disguise

  // The tag is pinned to the raccoon's middle, which is what it turns about in a somersault.
  <g
    class="name-tag"
    transform="translate({F64(actor.x) + pose.x} {F64(stage.floor) + pose.y + pose.height / 2.0})"
  >
    <rect
      class="halo"
      transform="rotate({pose.degrees})"
      x={-reach}
      y={-pose.height / 2.0 - 2.0}
      width={2.0 * reach}
      height={pose.height + 4.0}
      rx="8"
    />
    <g transform="translate({-reach} 0) rotate({20.0 + 50.0 * pose.disguise})">
      <path d="M0 0l-14-11h-76v22h76z"/>
      <text x="-50" y="5">{figures.name}</text>
    </g>
  </g>
}
