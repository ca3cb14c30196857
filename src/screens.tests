// Helpers for tests that read the screen, colors and all.
import extra/term_ui as ui
import extra/tui { Frame }
import ./app { App }
import ./view

pub fn frame_after(edit state: App, keys: Str, size: (Int, Int) = (80, 24)) -> Frame {
  var session = ui.Session.new(size)
  session.send_keys(keys, uses_alt: false)
  session.render((edit provider) => with ui.View = edit provider { view.show(edit state) })
}
