import ./flights { fly, levels_of, route_of }
import ./game { from_bat, game_in_room }
import ./geometry { Point }

// Fixtures. Other modules' tests use these too, but only this file can set an App's fields.

// An app that's waiting at the start of a seed's cave 1, on an 80 by 24 terminal.
pub fn started(seed: u64) -> App {
  var app = App.new(:given(seed))
  app.proceed(80, 46)
  app
}

// An app that's waiting at the start of this game.
pub fn app_with(current: Game, depth: Depth = 2, moths_eaten: Size = 0) -> App {
  App { ..App.new(:given(3)), game: current, depth, moths_in_earlier_caves: moths_eaten }
}

// Puts the bat at the exit with this much energy, as if it had flown there.
pub fn leave_with(edit app: App, energy: Energy) {
  app.game = game.escaped_with(app.current(), energy)
}

fn App.current(self) -> Game { @game else panic("it's at the title") }

test "the exit leads to a deeper cave that fits the screen, and the score carries over" {
  var app = started(3)
  fly(edit app, route_of(3, 1))
  finished = app.current()
  expect finished.stage is :escaped and finished.moths_eaten > 0 and finished.bat.energy > 750
  app.proceed(100, 60)
  expect app.depth == 2 and app.moths_eaten() == finished.moths_eaten
  expect app.current().stage is :roosting and app.current().bat.energy == finished.bat.energy
  expect (app.current().cave.width, app.current().cave.height) == (100, 60)
}

test "after starving, the bat starts over" {
  var app = started(3)
  fly(edit app, route_of(3, 1))
  app.proceed(80, 46)
  app.call(:click)
  for _ in 0..1200 { app.tick() }
  expect app.current().stage is :starved
  app.proceed(80, 46)
  expect app.depth == 1 and app.moths_eaten() == 0 and app.current().bat.energy == 750
}

test "a cave can't be skipped" {
  var app = started(3)
  app.call(:click)
  exit = app.current().exit
  app.proceed(80, 46)
  expect app.depth == 1 and app.current().exit == exit and app.is_time_passing()
}

test "nothing happens during a pause" {
  var app = started(3)
  app.call(:click)
  app.toggle_pause()
  before = app.current().bat
  app.steer(:up)
  app.call(:cry)
  app.tick()
  expect app.current().bat == before and app.current().rings.size == 1
  app.toggle_pause()
  expect app.is_time_passing()
}

// The column and row, counted from 1, at which an 80 by 24 terminal shows a cell.
fn place(at: Point) -> (Int, Int) { (at.x + 1, at.y / 2 + 1) }

fn App.moth_glimmers(self) -> List<Point> {
  @current().glimmers.echoes.filter((_, heard) => heard.thing is :moth).keys()
}

// Cries and waits five seconds, by when each uneaten moth that the cry showed has to be resting at
// least 4 cells from its glimmer. Returns the places of those glimmers.
fn App.expect_cry_to_scatter(edit self) -> List<(Int, Int)> {
  var perches = @current().moths.map(moth => moth.at), shown = List<Point>()
  @call(:cry)
  for _ in 0..150 {
    before = @current().moths
    @tick()
    for at in @moth_glimmers() { shown.push_unique(at) }

    // Moths keep their order, so an eaten one leaves a gap where the lists stop matching.
    var kept = 0
    for earlier in before {
      if @current().moths.get(kept) is some(moth) and moth.at.is_within(1, earlier.at) {
        kept += 1
      } else {
        _ = perches.remove(kept)
      }
    }
  }

  for i, moth in @current().moths {
    expect moth.mood is :resting
    expect moth.at.squared_distance(perches[i]) >= 16 or not shown.has(perches[i])
  }

  shown.map(at => place(at)).sorted()
}

test "a cry scatters the moths that it shows, though they're against the far wall" {
  (seed, places) = each((3, [(18, 8), (45, 22)][..]), (9, [(12, 22), (13, 13), (18, 9)][..]))
  var app = started(u64(seed))
  expect app.expect_cry_to_scatter() == places
}

test "a moth that has fled before flees again" {
  var app = started(u64(each(1..=48)))
  for _ in 0..4 { _ = app.expect_cry_to_scatter() }
}

test "a fled moth's glimmer stays until it fades, and sheltered moths neither show nor stir" {
  var app = started(11)
  moths = app.current().moths
  exposed = moths.first_where(moth => place(moth.at) == (32, 9)) else panic("it isn't there")
  sheltered = moths.filter(moth => [(21, 15), (34, 19), (37, 11)].has(place(moth.at)))
  expect sheltered.size == 3
  expect sheltered.all(moth => moth.at.is_within(Call.cry.reach, app.current().bat.at))

  var ticks_shown = 0
  app.call(:cry)
  while app.is_time_passing() {
    app.tick()
    shown = app.moth_glimmers()
    if shown.has(exposed.at) { ticks_shown += 1 }
    expect sheltered.all(moth => app.current().moths.has(moth) and not shown.has(moth.at))
  }

  // The ring takes two ticks to pass, and the glimmer lasts for 90 from the second.
  expect ticks_shown == 91
  expect app.current().stage is :starved and not app.current().moths.has(exposed)
}

test "a seed gives the same owls however cave 1 was played" {
  var quiet = started(3), noisy = started(3)
  noisy.call(:cry)
  for _ in 0..90 { noisy.tick() }
  fly(edit quiet, route_of(3, 1))
  fly(edit noisy, route_of(3, 1))
  quiet.proceed(80, 46)
  noisy.proceed(80, 46)
  expect quiet.depth == 2 and quiet.current().owls.size == 1
  expect noisy.current().owls == quiet.current().owls
}

test "after an owl gets the bat, it starts over" {
  var app = app_with(game_in_room(energy: 180, owls: [from_bat(10, 0)]))
  app.call(:click)
  for _ in 0..48 { app.tick() }
  expect app.current().stage is :caught and not app.is_run_under_way()
  app.proceed(80, 46)
  expect app.depth == 1 and app.current().owls.is_empty() and app.current().bat.energy == 750
}

test "a seed gives the same rock, exits, moths and owls, however hungry the bat leaves each cave" {
  energy = each(0, 14 * 30, 40 * 30)
  var app = started(3)
  for level in levels_of(3, 9)[1..] {
    leave_with(edit app, energy)
    app.proceed(80, 46)
    current = app.current()
    expect current.cave == level.plan.cave and current.exit == level.plan.exit
    expect current.moths.map(moth => moth.at) == level.plan.moths
    expect current.owls.map(owl => owl.at) == level.owls
  }

  expect app.depth == 9
}

test "each cave begins with exactly the energy that the last one was left with" {
  energy = each(13 * 30, 14 * 30, 749, 751, 36 * 30, 40 * 30)
  var app = started(u64(each(3, 4)))
  for depth in 2..=5 {
    leave_with(edit app, energy)
    app.proceed(80, 46)
    expect app.depth == depth and app.current().bat.energy == energy
  }
}

test "a moth that's eaten on the tick of the escape carries over" {
  // The bat is a step from the exit. That takes 4 ticks, which leaves 6 seconds.
  exit = game_in_room().exit
  var app = started(3)
  app.game = game_in_room(bat: exit.offset(-2, -2), energy: 6 * 30 + 4, moths: [exit])
  app.steer(:right)
  for _ in 0..3 { app.tick() }
  expect app.is_time_passing() and app.moths_eaten() == 0
  app.tick()
  expect app.current().stage is :escaped and app.moths_eaten() == 1
  app.proceed(80, 46)
  expect app.depth == 2 and app.current().bat.energy == 15 * 30
}

test "a bat that's too hungry to finish the next cave gets just enough, and no other gets any" {
  // At half speed, cave 2's second moth is 480 ticks along its route, and the first gives 270.
  (left, begun) = each((0, 211), (1, 211), (210, 211), (211, 211), (212, 212))
  var app = started(3)
  leave_with(edit app, left)
  app.proceed(80, 46)
  expect app.depth == 2 and app.current().bat.energy == begun
}

// Hovers and clicks until the flight is over.
fn App.click_to_death(edit self) {
  if @current().bat.heading is some(way) { @steer(way.opposite()) }
  while not @current().is_over() {
    @call(:click)
    @tick()
  }
}

test "after starving in cave 1, a seed gives the same cave 1, twice over" {
  var app = started(3)
  first = app.current()
  for _ in 0..2 {
    app.click_to_death()
    expect app.current().stage is :starved
    app.proceed(80, 46)
    expect app.current().exit == Point { x: 76, y: 37 } and app.current() == first
  }
}

test "after starving or being caught in cave 2, a seed gives the same caves 1 and 2" {
  var app = started(3)
  first = app.current()
  leave_with(edit app, 600)
  app.proceed(80, 46)
  second = app.current()
  end = each(game.Stage.starved, game.Stage.caught)
  if end is :caught {
    route = route_of(3, 2)
    near = route.find_where(at => at.is_within(6, second.owls[0].at)) else panic("it's no guard")
    fly(edit app, route[..=near])
  }

  app.click_to_death()
  expect app.current().stage == end and (app.current().owls != second.owls) == (end is :caught)
  app.proceed(80, 46)
  expect app.current().exit == Point { x: 76, y: 37 } and app.current() == first
  leave_with(edit app, 600)
  app.proceed(80, 46)
  expect app.current() == second
}

// How one cave is played: some ticks after a call, and then the way that the flight ends.
data Visit { call: Call, ticks: Stay, end: End }
type Stay = Int where 0 <= it <= 40
type End = escaped(Energy) | starved | caught

test "in every run, however the others went, each cave is the one that the seed first gave" (
  seed: u64,
  visits: List<Visit>,
) {
  var rng = random.stream(seed, 0), levels = List<Level>(), app = App.new(:given(seed))
  _ = app.obey(:proceed, 48, 40)
  for visit in visits.first_items(8) {
    if app.depth > levels.size { levels.push(Level.new(48, 40, app.depth, edit rng)) }
    expect app.current() == Game.new(levels[app.depth - 1], app.current().bat.energy)
    app.call(visit.call)
    for _ in 0..visit.ticks { app.tick() }
    app.game = match visit.end {
      :escaped(energy) => game.escaped_with(app.current(), energy)
      :starved => game.at_stage(app.current(), :starved)
      :caught => game.at_stage(app.current(), :caught)
    }

    _ = app.obey(:proceed, 48, 40)
  }
}
