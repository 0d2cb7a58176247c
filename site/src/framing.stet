// Where to put the window, so that it shows a raccoon and all that fits of what's around it.

// A stretch of the page, in pixels from its top.
pub data Span { top: Int, bottom: Int }

spec fn holds(outer: Span, inner: Span) -> Bool {
  outer.top <= inner.top <= inner.bottom <= outer.bottom
}

// The window has the whole span in it, or if it's too short for that, has nothing else.
spec fn shows_all_it_can(top: Int, height: Int, span: Span) -> Bool {
  if span.bottom - span.top <= height {
    top <= span.top and span.bottom <= top + height
  } else {
    span.top <= top and top + height <= span.bottom
  }
}

// The raccoon is as near the middle as the rest allows, which leaves it room to grow.
pub fn window_top(height: Int, raccoon: Span, chart: Span, with_caption: Span) -> Int {
  claim if holds(chart, raccoon) and holds(with_caption, chart) {
    shows_all_it_can(result, height, raccoon)
      and shows_all_it_can(result, height, chart)
      and shows_all_it_can(result, height, with_caption)
  }

  centered = (raccoon.top + raccoon.bottom - height) / 2
  chart.nearest_top(with_caption.nearest_top(centered, height), height)
}

// The least move that shows as much of the span as there's room for.
fn Span.nearest_top(self, top: Int, height: Int) -> Int {
  top.clamp(min(@top, @bottom - height), max(@top, @bottom - height))
}
