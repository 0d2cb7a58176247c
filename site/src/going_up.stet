// The two ways that the page takes a reader up to the chart. To hold it still, see steady.stet.
import page
import ./cast { DinerId }
import ./framing { Span }

// From the notebook. This shows the followed raccoon, and all that fits of the chart and caption.
pub action to_name_tag() {
  restart if running

  await next_draw()
  tag = span_of(".name-tag") else return
  chart = span_of(".scroller") else panic("the chart is always drawn")
  caption = span_of(".caption") else panic("the caption is always drawn")
  top = framing.window_top(Window.size().1, tag, chart, Span { ..chart, top: caption.top })
  Window.scroll("html", 0, top)
}

fn span_of(selector: Str) -> Span? {
  box = try page.rect(selector)
  top = box.y - (try page.rect("html")).y
  Span { top: top.floor().to_int_clamped(), bottom: (top + box.height).ceil().to_int_clamped() }
}

// From a mark in the race. This puts the caption at the top, and then shows the held chef. The
// focus goes up to its card too, even if the chef was already held.
pub fn to_held_chef(id: DinerId) {
  Window.focus("close-card")
  Window.scroll_to("caption")
  Window.scroll_into_view("question-{id}")
}
