fn started(seed: u64) -> App {
  var app = App.new(seed)
  app.proceed(80, 46)
  app
}

fn App.current(self) -> Game { @game else panic("it's at the title") }

// Flies the route that was planned for the first cave.
fn App.escape(edit self, seed: u64) {
  var rng = random.stream(seed, 0)
  route = Level.new(80, 46, 1, edit rng).plan.route
  for step in 1..route.size {
    way = Direction.all.first_where(way => route[step - 1].step(way) == route[step])
      else panic("it jumps")

    // Turning around takes two presses.
    @steer(way)
    @steer(way)
    for _ in 0..4 { @tick() }
  }
}

test "the exit leads to a deeper cave that fits the screen, and the score carries over" {
  var app = started(3)
  app.escape(3)
  finished = app.current()
  expect finished.stage is :escaped and finished.moths_eaten > 0 and finished.bat.energy > 750
  app.proceed(100, 60)
  expect app.depth == 2 and app.moths_eaten() == finished.moths_eaten
  expect app.current().stage is :roosting and app.current().bat.energy == finished.bat.energy
  expect (app.current().cave.width, app.current().cave.height) == (100, 60)
}

test "after starving, the bat starts over" {
  var app = started(3)
  app.escape(3)
  app.proceed(80, 46)
  app.call(:click)
  for _ in 0..1200 { app.tick() }
  expect app.current().stage is :starved
  app.proceed(80, 46)
  expect app.depth == 1 and app.moths_eaten() == 0 and app.current().bat.energy == 750
}

test "a cave can't be skipped" {
  var app = started(3)
  app.call(:click)
  exit = app.current().exit
  app.proceed(80, 46)
  expect app.depth == 1 and app.current().exit == exit and app.is_running()
}

test "nothing happens during a pause" {
  var app = started(3)
  app.call(:click)
  app.toggle_pause()
  before = app.current().bat
  app.steer(:up)
  app.call(:cry)
  app.tick()
  expect app.current().bat == before and app.current().rings.size == 1
  app.toggle_pause()
  expect app.is_running()
}
