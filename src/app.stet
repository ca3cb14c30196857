// The game as the player meets it: what each key does, and what has been said so far.
import extra/tui { Key, Run }
import ./floodplain { Direction, Floodplain, Spot, forest_edge }
import ./game { Action, Ending, Game, Refusal }
import ./goals { Occasion }
import ./inspect
import ./landscape
import ./moves { Move }
import ./stones { Stone }
import ./targets { Target }
import ./trips { Hindrance, Loss }
import ./ways { Way }
import ./words

pub const news_lines = 2

// A floodplain's number. The command line takes the same type, so any that's played can be asked
// for again.
pub type Seed = u32

pub type Mode =
  | roaming
  | help
  | confirming_quit
  | ended(Ending)
  | overview
  | inspecting(Target)
  | planning(Target, on_whole_map: Bool)
  | choosing_stone(Int)      // to cough up, by its place in the queue
  | choosing_from_pile(Int)  // to gulp, by its place in the pile at her feet

pub type App {
  pub readonly seed: Seed,
  pub readonly journey: Game,
  pub readonly mode: Mode = :roaming,
  pub readonly kept: Way? = none,  // from her to the kept goal, which is never her own spot
  pub readonly news: List<Run> = [],
  pub readonly faces_west: Bool = false,
  pub readonly has_quit: Bool = false,
}

pub fn App.new(seed: Seed) -> App { App.on(landscape.generate(seed), seed) }

pub fn App.on(take plain: Floodplain, seed: Seed) -> App {
  App { seed, journey: Game.new(plain), news: [words.first_hint()] }
}

pub fn App.show_help(edit self) { @mode = :help }

pub fn App.shows_whole_map(self) -> Bool { @mode is :overview | :planning(_, true) }

// The way that the maps mark.
pub fn App.way(self) -> Way? {
  if @mode is :planning(target, _) { target.way(@journey) } else { @kept }
}

// The spot that the map keeps in view, and that's described below it.
pub fn App.focus(self) -> Spot { @cursor() else @journey.spot }

// The spot that the walking keys move, when they don't move her.
pub fn App.cursor(self) -> Spot? {
  if @mode is :inspecting(target) | :planning(target, _) { target.spot } else { none }
}

fn direction_for(key: Key) -> Direction? {
  match key {
    :up | :char('w' | 'k') => :north
    :down | :char('s' | 'j') => :south
    :left | :char('a' | 'h') => :west
    :right | :char('d' | 'l') => :east
    else => none
  }
}

pub fn App.press(edit self, key: Key) {
  match @mode {
    :roaming => @press_roaming(key)
    :help => if key is :char('q') { @quit() } else { @mode = :roaming }
    :confirming_quit => if key is :char('q' | 'y') { @has_quit = true } else { @mode = :roaming }
    :ended(_) => @press_ended(key)
    :overview => if key is :char('t') { @start_planning() } else { @mode = :roaming }
    :inspecting(target) => @press_inspecting(key, target)
    :planning(target, _) => @press_planning(key, target)
    :choosing_stone(at) => @press_choosing(key, at)
    :choosing_from_pile(at) => @press_at_pile(key, at)
  }
}

fn App.press_roaming(edit self, key: Key) {
  if direction_for(key) is some(direction) {
    @face(direction)
    return @act(:walk(direction))
  }

  match key {
    :char('e') => @act(:eat)
    :char('g') => @gulp_or_offer_pile()
    :char('c') => @offer_stones()
    :char('i') | :tab => @inspect(@sight_after(@journey.spot))
    :char('t') => @start_planning()
    :char('.') => @step_toward_goal()
    :char('m') => @mode = :overview
    :char(' ') => @act(:rest)
    :char('?') => @show_help()
    :char('q') => @quit()
    else => {}
  }
}

fn App.face(edit self, direction: Direction) {
  if direction.dx != 0 { @faces_west = direction is :west }
}

// The player is asked first if there's a journey to lose.
fn App.quit(edit self) {
  if @journey.hour == 0 { @has_quit = true } else { @mode = :confirming_quit }
}

// Other keys do nothing, so that an arrow that's still held down can't skip the ending.
fn App.press_ended(edit self, key: Key) {
  match key {
    :char('n') => self = App.new(@seed +% 1)  // After the last comes 0.
    :char('r') => self = App.new(@seed)
    :char('q') => @has_quit = true
    else => {}
  }
}

fn App.inspect(edit self, spot: Spot) {
  @mode = :inspecting(targets.for_inspecting(@journey, spot))
}

fn App.press_inspecting(edit self, key: Key, target: Target) {
  spot = target.spot
  if direction_for(key) is some(direction) {
    @inspect(spot.toward(direction) else spot)
  } else if key is :char('i') | :tab {
    @inspect(@sight_after(spot))
  } else if key is :char('t') {
    @plan_for(spot)
  } else if key is :char('e') {
    @go_and_eat(target)
  } else {
    @mode = :roaming
  }
}

// The next nearest plant or stone, starting again after the farthest.
fn App.sight_after(self, spot: Spot) -> Spot {
  sights = inspect.sights(@journey)
  next = if sights.find(spot) is some(at) { (at + 1) % sights.size } else { 0 }
  sights.get(next) else spot
}

fn App.start_planning(edit self) {
  @plan_for(@kept?.to else inspect.next_bar(@journey)?.1 else @nearest_forest())
}

fn App.plan_for(edit self, goal: Spot) {
  @mode = :planning(targets.for_planning(@journey, goal), @shows_whole_map())
}

fn App.press_planning(edit self, key: Key, target: Target) {
  goal = target.spot
  if direction_for(key) is some(direction) { return @plan_for(goal.toward(direction) else goal) }
  match key {
    :char('i') | :tab => @plan_for(@sight_after(goal))
    :char('t') => @plan_for(@landmark_after(goal))
    :char('m') => @mode = :planning(target, not @shows_whole_map())
    :enter => @go(target)
    :char('e') => @go_and_eat(target)
    :escape => @stop_planning(:chosen(target.way(@journey)))
    :char('x') => @stop_planning(:canceled)
    else => {}
  }
}

fn App.stop_planning(edit self, occasion: Occasion) {
  @kept = goals.kept_after(@kept, occasion, @journey)
  @mode = :roaming
}

fn App.step_toward_goal(edit self) {
  step = @kept?.steps[0] else return @refuse(words.no_goal())
  @make(:step_to_goal(step))
}

fn App.go(edit self, target: Target) {
  way = target.way(@journey) else return @refuse(words.no_way())
  @make(:trip(way))
}

fn App.go_and_eat(edit self, target: Target) {
  way = target.way(@journey) else return @refuse(words.no_way())
  @make(:trip_to_eat(way))
}

// The next gravel bar to the east, then the forest, and then the first bar again.
fn App.landmark_after(self, goal: Spot) -> Spot {
  bars = @journey.plain.streams.filter_map(stream => stream.bar)
  bars.first_where(bar => bar.x > goal.x or goal.x >= forest_edge) else @nearest_forest()
}

fn App.nearest_forest(self) -> Spot {
  ways.find(@journey.plain, @journey.spot, ways.forest)?.to else ways.forest
}

fn App.pile_size(self) -> Int { @journey.plain.tile(@journey.spot).stones.size }

// Where there are several stones, the player chooses, since the one that grinds the most may be too
// large or too heavy.
fn App.gulp_or_offer_pile(edit self) {
  best =
    @journey.find_best_stone(@journey.spot) else return @refuse(words.for_refusal(:no_stone_here))
  if @pile_size() == 1 { @act(:gulp(best)) } else { @mode = :choosing_from_pile(best) }
}

fn App.press_at_pile(edit self, key: Key, at: Int) {
  if direction_for(key) is some(direction) {
    @mode = :choosing_from_pile((at + direction.dy).floor_mod(@pile_size()))
    return
  }

  @mode = :roaming
  if key is :char('g') | :enter { @act(:gulp(at)) }
}

// The places of the stones in her gut's queue, each with its stone.
fn App.stone_places(self) -> List<(Int, Stone)> {
  var places = List<(Int, Stone)>()
  for at, item in @journey.stomach.queue {
    if item is :stone(stone) { places.push((at, stone)) }
  }

  places
}

// Starts on the stone that does the least for its weight.
fn App.offer_stones(edit self) {
  match @stone_places().min_by(((_, stone)) => F64(stone.bite()) / F64(stone.rock.weight)) {
    some((at, _)) => @mode = :choosing_stone(at)
    none => @refuse(words.for_refusal(:not_a_stone))
  }
}

fn App.press_choosing(edit self, key: Key, at: Int) {
  if direction_for(key) is some(direction) {
    places = @stone_places().map(place => place.0)
    current = places.find(at) else panic("the choice is always a stone")
    @mode = :choosing_stone(places[(current + direction.dy).floor_mod(places.size)])
    return
  }

  @mode = :roaming
  if key is :char('c') | :enter { @act(:cough(at)) }
}

fn App.act(edit self, action: Action) { @make(:action(action)) }

// Everything that she does goes through here.
fn App.make(edit self, move: Move) {
  (set_out, known) = (@journey.hour, @journey.history.size)
  move.make(edit @journey) catch reason {
    return @refuse(match reason {
      Refusal(refusal) => words.for_refusal(refusal)
      Loss(loss) => words.for_refused_trip(loss)
      Hindrance(hindrance) => words.for_hindrance(hindrance)
    })
  }

  events = @journey.history[known..]
  @say(match move {
    :action(_) | :step_to_goal(_) => events.map(words.for_event)
    :trip(_) | :trip_to_eat(_) =>
      words.for_trip(@journey.hour - set_out, events, goals.is_passed(@kept, move))
  })

  for step in move.steps() { @face(step) }
  @kept = goals.kept_after(@kept, :moved(move), @journey)
  @mode = if @journey.ending() is some(ending) { :ended(ending) } else { :roaming }
}

// The reason stays with the spot under the cursor. If there's no cursor, it goes in the news.
fn App.refuse(edit self, reason: Run) {
  if edit @mode is :inspecting(target) | :planning(target, _) {
    target.refusal = reason
  } else {
    @say([reason])
  }
}

// Earlier lines fade, and stay for as long as there's room.
fn App.say(edit self, lines: [Run]) {
  for edit line in @news { line.style.dim = true }
  @news = (@news + lines).last_items(news_lines)
}
