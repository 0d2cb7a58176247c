// How wide the window is. Its height is left out, since a phone's toolbar changes that while the
// page is being scrolled.

const narrow_window = "(max-width: 600px)"

pub var width = Window.size().0

// This asks as a style sheet would, since `width` is rounded.
pub var is_narrow = Window.matches_media(narrow_window)

task watch_width {
  loop {
    await Window.wait_for(["resize"])
    @width = Window.size().0
    @is_narrow = Window.matches_media(narrow_window)
  }
}
