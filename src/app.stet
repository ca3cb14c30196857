// The game as the player meets it: what each key does, and what has been said so far.
import extra/tui { Key }
import ./floodplain { Direction }
import ./game { Action, Game }
import ./landscape

pub type App {
  pub readonly seed: Int,
  pub readonly journey: Game,
  pub readonly faces_west: Bool = false,
  pub readonly has_quit: Bool = false,
}

pub fn App.new(seed: Int) -> App { App { seed, journey: Game.new(landscape.generate(seed)) } }

fn direction_for(key: Key) -> Direction? {
  match key {
    :up | :char('w' | 'k') => :north
    :down | :char('s' | 'j') => :south
    :left | :char('a' | 'h') => :west
    :right | :char('d' | 'l') => :east
    else => none
  }
}

pub fn App.press(edit self, key: Key) {
  if direction_for(key) is some(direction) {
    if direction.dx != 0 { @faces_west = direction is :west }
    return @act(:walk(direction))
  }

  match key {
    :char(' ') => @act(:rest)
    :char('q') => @has_quit = true
    else => {}
  }
}

fn App.act(edit self, action: Action) {
  @journey.act(action) catch _ {}
}
