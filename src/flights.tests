// Finds a seed's caves, and flies their routes, for tests.
import random
import ./app { App }
import ./digging { Depth }
import ./game { Game }
import ./geometry { Direction, Point }
import ./level { Level }

// A seed's first caves. The usual size is that of an 80 by 24 terminal.
pub fn levels_of(seed: u64, count: Size, width: Size = 80, height: Size = 46) -> List<Level> {
  var rng = random.stream(seed, 0)
  List.filled_by(count, i => Level.new(width, height, i + 1, edit rng))
}

// The route that's planned for one of a seed's caves.
pub fn route_of(seed: u64, depth: Depth) -> List<Point> {
  levels_of(seed, depth)[depth - 1].plan.route
}

// The way that each step of a route goes.
pub fn ways_along(route: [Point]) -> List<Direction> {
  List.filled_by(route.size - 1, step => {
    Direction.all.first_where(way => route[step].step(way) == route[step + 1])
      else panic("it jumps")
  })
}

// Flies on by a cell, and shows `watch` the game after each tick.
pub fn fly_a_cell(edit app: App, way: Direction, watch: fn(Game)) {
  // Turning around takes two presses.
  for _ in 0..2 { _ = app.obey(:steer(way), 80, 46) }
  for _ in 0..4 {
    app.tick()
    if app.game is some(current) { watch(current) }
  }
}

// After each step, the bat hovers for `pause` ticks.
pub fn fly(edit app: App, route: [Point], pause: Size = 0) {
  for way in ways_along(route) {
    fly_a_cell(edit app, way, _ => {})
    if pause > 0 { _ = app.obey(:steer(way.opposite()), 80, 46) }
    for _ in 0..pause { app.tick() }
  }
}
