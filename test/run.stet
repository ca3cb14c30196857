// Plays a whole journey and then trips in the built program, PROGRAM, on a terminal of its own.
import exec
import net
import settings
import tasks
import extra/tui

// A way across floodplain 1, by sandstone and then granite. Changing the land or the rules calls
// for a new one.
const winning_keys: List<Text> = [
  "ssssssddddddwwddddgsdgdsddsssseseaedwwwdddddsdewdddsdewdddddewdesdddddddedddddes",
  "ccccssddsdssddddddddddddgsgdgaasaeaaewwddddwddwdwwwwwwdesdddddewdddedddddddddddd",
  "dddwwedddddddddddddddddsesdddessdddddesddedddddddddddddddddwwwwweddddeccccdd",
]

// Plays the program's output on `screen`, which is a terminal emulator, until that shows `text`.
fn wait_for(terminal: net.Conn, edit screen: tui.Pane, text: Str) {
  while not screen.frame(0).text().contains(text) {
    output = tasks.limit_waits(10s, () => terminal.next()) catch _ { none }
    _ = screen.push(output else panic("it didn't show {text}, but {screen.frame(0).text()}"))
  }
}

fn main() {
  program = settings.program("PROGRAM") else panic("PROGRAM isn't set")
  options = exec.Start {
    input: :terminal,
    output: :terminal,
    rows: 24,
    columns: 80,
    input_permit: exec.any_input(),
  }

  :started(child) = exec.start("{program} 1", options) else panic("it didn't start")
  terminal = Exec.stream(child, :input) else panic("it has no terminal")
  var screen = tui.Pane.new(80, 24, 0)
  wait_for(terminal, edit screen, "Stones for Supper · floodplain 1")
  terminal.add(" ".bytes)
  wait_for(terminal, edit screen, "First, she needs stones.")
  terminal.add(winning_keys.join("").bytes)
  wait_for(terminal, edit screen, "She made it")
  wait_for(terminal, edit screen, "0 steps to go · 91 hours left")
  wait_for(terminal, edit screen, "under the green trees with 91 ")  // It wraps here.
  wait_for(terminal, edit screen, "hours to spare.")
  wait_for(terminal, edit screen, "She swallowed 5 stones and coughed up 4.")
  wait_for(terminal, edit screen, "From 20 meals, she got 79% of the energy.")
  terminal.add("n".bytes)
  wait_for(terminal, edit screen, "134 steps to go · 336 hours left")

  // The goal goes to the far corner, which makes the longest plans. Then she goes to eat the
  // nearest plant, and on to the first bar.
  terminal.add("tm{"d".repeat(110)}{"s".repeat(41)}".bytes)
  wait_for(terminal, edit screen, "Trip to evergreen forest")
  terminal.add("e".bytes)
  wait_for(terminal, edit screen, "She won't go: she'd starve after 80 hours.")
  terminal.add("xi".bytes)
  wait_for(terminal, edit screen, "The walk takes 2 hours, and she'd arrive with 390 energy.")
  terminal.add("e".bytes)
  wait_for(terminal, edit screen, "She eats the fern: 3 hours in all")
  terminal.add("t\r".bytes)
  wait_for(terminal, edit screen, "and her meals yield 15 energy on the way.")
  terminal.add("qq".bytes)

  // Read to the end, since it can't end while the terminal's buffer is full.
  while tasks.limit_waits(10s, () => terminal.next()) is not none {}
  if not exec.wait_for_end(child) is :exited(0) { panic("it didn't end cleanly") }
}
