import ./sketch { room }
import ./sound

// A fixture for `game_in_room`. Only this file can set the echoes.
pub fn glimmers_of(things: [(Point, Thing)]) -> Glimmers {
  Glimmers { echoes: Map.of(things, ((at, thing)) => (at, Echo { thing })) }
}

const caller = Point { x: 5, y: 10 }
const exit = Point { x: 12, y: 15 }
const perch = Point { x: 13, y: 10 }

// Lets a click spread as far as it goes.
fn Glimmers.click(edit self, cave: Cave, moths: [Moth], owls: [Owl] = []) {
  var rings: List<Ring> = [Ring.new(:click, caller)]
  while not rings.is_empty() {
    @fade()
    sound.spread(edit rings)
    for ring in rings { @record(ring, cave, moths, owls, exit) }
  }
}

fn Glimmers.thing_at(self, at: Point) -> Thing? { @echoes.get(at)?.thing }

test "a click shows the rock, the moth and the exit that are near, and nothing far" {
  var glimmers = Glimmers.new()
  glimmers.click(room(40, 21), [Moth.new(perch), Moth.new(Point { x: 30, y: 10 })])
  expect glimmers.thing_at(Point { x: 0, y: 10 }) == some(:rock)
  expect glimmers.thing_at(perch) == some(:moth)
  expect glimmers.thing_at(exit) == some(:exit)
  expect glimmers.echoes.all((at, _) => at.x <= 17)
}

test "a moth behind a pillar leaves no echo" {
  var glimmers = Glimmers.new()
  glimmers.click(room(40, 21, [Point { x: 9, y: 10 }]), [Moth.new(perch)])
  expect glimmers.thing_at(perch) is none
}

test "an owl's echo takes the place of a moth's or the exit's, and it doesn't block the sound" {
  var glimmers = Glimmers.new()
  beyond = perch.offset(2, 0)
  moths = [Moth.new(perch), Moth.new(beyond)]
  glimmers.click(room(40, 21), moths, [Owl.new(perch), Owl.new(exit)])
  expect glimmers.thing_at(perch) == some(:idle_owl) and glimmers.thing_at(exit) == some(:idle_owl)
  expect glimmers.thing_at(beyond) == some(:moth)
}

test "a later ring wipes the echo of a moth that has left" {
  var glimmers = Glimmers.new()
  glimmers.click(room(40, 21), [Moth.new(perch)])
  glimmers.click(room(40, 21), [Moth.new(perch.offset(0, -3))])
  expect glimmers.thing_at(perch) is none and glimmers.thing_at(perch.offset(0, -3)) == some(:moth)
}

test "echoes last for a while, and then all is dark" {
  var glimmers = Glimmers.new()
  glimmers.click(room(40, 21), [Moth.new(perch)])
  for _ in 0..60 { glimmers.fade() }
  expect glimmers.thing_at(perch) == some(:moth)
  expect glimmers.thing_at(exit) == some(:exit)
  expect glimmers.thing_at(Point { x: 0, y: 10 }) == some(:rock)
  for _ in 0..90 { glimmers.fade() }
  expect glimmers.echoes.is_empty()
}

test "forgetting a moth leaves other echoes alone" {
  var glimmers = Glimmers.new()
  glimmers.click(room(40, 21), [Moth.new(perch)])
  glimmers.forget_moth(perch)
  glimmers.forget_moth(exit)
  expect glimmers.thing_at(perch) is none and glimmers.thing_at(exit) == some(:exit)
}

// The claims on echoes and on escaping take this shape from the code.
test "the exit is a disc that's five cells across" {
  cells = exit.square(9).filter(at => is_in_exit(at, exit))
  expect cells == exit.square(2).filter(at => (at.x - exit.x).abs() + (at.y - exit.y).abs() < 4)
}
