// A Session runs the view with no terminal.

const right = "\x1b[C"

fn screen_of(edit state: App, keys: Str, size: (Int, Int) = (80, 24)) -> Text {
  var session = ui.Session.new(size)
  session.send_keys(keys, uses_alt: false)
  session.render((edit provider) => with ui.View = edit provider { show(edit state) }).text()
}

// The text on the screen after these keys are typed on floodplain 1.
fn screen_after(keys: Str) -> Text {
  var state = App.new(1)
  screen_of(edit state, keys)
}

test "the screen shows her, the clock and the way to go" {
  screen = screen_after("")
  expect screen.contains("~@") and screen.contains("Day 1/14")
  expect screen.contains("134 steps to go · 336 hours left")
}

test "arrows and letters walk, and she faces the way that she last went" {
  expect screen_after(each(right, "d", "l")).contains("133 steps to go · 335 hours left")
  expect screen_after("da").contains("@~")
}

test "a screen of any size can be drawn" (columns: u8, rows: u8) {
  var state = App.new(1)
  expect screen_of(edit state, "", (Int(columns), Int(rows))).lines().size <= max(rows, 1)
}
