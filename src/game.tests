import ./app { app_with }
import ./digging { Depth }
import ./flights { fly }
import ./sketch { cave_of, place_of, room }

// Fixtures. Other modules' tests use these too, but only this file can set a Game's fields.

const home = Point { x: 20, y: 15 }

// The cell that's this far from where `game_in_room` usually puts the bat.
pub fn from_bat(dx: Int, dy: Int) -> Point { home.offset(dx, dy) }

fn hall(rocks: [Point] = []) -> Cave { room(80, 31, rocks) }

// A game in a room that has only what's asked for. The owls are asleep. The exit is 55 cells to the
// right of the bat's usual place, so a small cave has none.
pub fn game_in_room(
  cave: Cave = hall(),
  bat: Point = home,
  energy: Energy = 600,
  moths: [Point] = [],
  owls: [Point] = [],
  echoes: [(Point, echo.Thing)] = [],
  stage: Stage = :roosting,
) -> Game {
  Game {
    cave,
    exit: from_bat(55, 0),
    bat: Bat.new(bat, energy),
    moths: moths.map(at => Moth.new(at)),
    owls: owls.map(at => Owl.new(at)),
    glimmers: echo.glimmers_of(echoes),
    stage,
  }
}

pub fn at_stage(game: Game, stage: Stage) -> Game { Game { ..game, stage } }

// The same game, with a bat that has just reached the exit with this much energy.
pub fn escaped_with(game: Game, energy: Energy) -> Game {
  Game { ..game, bat: Bat.new(game.exit, energy), stage: :escaped }
}

pub fn run(edit game: Game, ticks: Int) {
  var rng = random.new(1)
  for _ in 0..ticks { game.tick(edit rng) }
}

// The bat, its calls and the moths.

test "a roosting bat doesn't get hungry" {
  var game = game_in_room()
  run(edit game, 2000)
  expect game.stage is :roosting and game.bat.energy == 600
}

test "a bat that doesn't eat starves, and then does nothing more" {
  var game = game_in_room()
  game.call(:click)
  run(edit game, 599)
  expect game.stage is :flying
  run(edit game, 1)
  game.steer(:right)
  game.call(:click)
  run(edit game, 20)
  expect game.stage is :starved and game.bat.at == home and game.rings.is_empty()
}

test "a click shows a moth, and the bat can then sneak up and eat it" {
  perch = from_bat(9, 0)
  var game = game_in_room(moths: [perch])
  game.call(:click)
  run(edit game, 12)
  expect game.glimmers.echoes.get(perch)?.thing == some(:moth)
  game.steer(:right)
  run(edit game, 28)
  expect game.moths.is_empty() and game.moths_eaten == 1 and game.bat.energy == 600 - 40 + 270
  expect not game.glimmers.echoes.has(perch)
}

test "a cry scatters the moths in the open, whose echoes stay behind, but not a sheltered one" {
  (exposed, sheltered) = (from_bat(8, 5), from_bat(12, 0))
  var game = game_in_room(hall([from_bat(6, 0)]), moths: [exposed, sheltered])
  game.call(:cry)
  run(edit game, 60)
  expect game.moths[0].at != exposed and game.moths[1] == Moth.new(sheltered)
  expect game.glimmers.echoes.filter_map((at, heard) => if heard.thing is :moth {
    some(at)
  } else {
    none
  }) == [exposed]
}

test "reaching the exit with the last of its energy is an escape" {
  var game = game_in_room(energy: 53 * 4)
  game.steer(:right)
  run(edit game, 53 * 4)
  expect game.stage is :escaped and game.bat.energy == 0
}

test "a starving bat that flies a level's route at half speed gets out" (depth: Depth, seed: Int) {
  var rng = random.new(seed)
  level = Level.new(120, 60, depth, edit rng)
  route = level.plan.route
  var app = app_with(Game.new(level, 1))
  for step in 1..route.size {
    if app.game?.stage == some(:escaped) { break }
    fly(edit app, route[step - 1..=step], pause: 4)
    expect app.game is some(game) and game.bat.at == route[step] and game.bat.flash_ticks_left == 0
  }

  expect app.game?.stage == some(:escaped)
}

// Whether sound can get from one cell to another, judged by a walk in small steps.
fn is_in_earshot(cave: Cave, from: Point, to: Point) -> Bool {
  for step in 0..=200 {
    x = (from.x * 200 + (to.x - from.x) * step + 100) / 200
    y = (from.y * 200 + (to.y - from.y) * step + 100) / 200
    if not cave.is_open(Point { x, y }) { return false }
  }

  true
}

fn is_heard(game: Game, at: Point) -> Bool {
  game.rings.any(ring => {
    gap = F64(ring.radius) - F64(at.squared_distance(ring.origin)).sqrt()
    0.0 <= gap <= 2.0
      and if game.cave.is_open(at) {
        is_in_earshot(game.cave, ring.origin, at)
      } else {
        Direction.all.any(side => is_in_earshot(game.cave, ring.origin, at.step(side)))
      }
  })
}

fn expect_fair_tick(before: Game, after: Game) {
  expect after.moths.size + after.moths_eaten == before.moths.size + before.moths_eaten
  for moth in before.moths {
    if moth.mood is :resting and not after.moths.has(moth) {
      is_startled = is_heard(after, moth.at) and after.moths.any(other => other.at == moth.at)
      expect is_startled or moth.at.is_within(3, after.bat.at)
    }
  }

  for at, heard in after.glimmers.echoes {
    if heard.age > 0 {
      expect before.glimmers.echoes.get(at) == some(echo.Echo { ..heard, age: heard.age - 1 })
    } else {
      expect is_heard(after, at)
      expect (heard.thing is :rock) == not after.cave.is_open(at)
      owls = after.owls.filter(owl => owl.at == at)
      expect heard.thing.is_owl() == not owls.is_empty()
      expect (heard.thing is :hunting_owl) == owls.any(owl => owl.is_hunting())
      expect (heard.thing is :moth) == (owls.is_empty() and after.moths.any(moth => moth.at == at))
    }
  }

  // A moth's glimmer stays until it fades, a moth is eaten there, or another ring gets there.
  for at, heard in before.glimmers.echoes {
    if heard.thing is :moth and after.glimmers.echoes.get(at)?.thing != some(:moth) {
      expect heard.age + 1 == heard.thing.lifetime
        or after.crumbs.has(Crumbs { at })
        or (is_heard(after, at) and after.owls.any(owl => owl.at == at))
        or after.rings.any(ring => {
          ring.is_passing(at)
            and (ring.radius == 1 or not at.is_within(ring.radius - 1, ring.origin))
        })
    }
  }
}

test "however the bat flies, echoes are true and moths wait to be frightened" (seed: Int) {
  var rng = random.new(seed)
  var game = Game.new(Level.new(48, 40, 1 + rng.below(9), edit rng), 1200)
  game.call(:cry)
  for _ in 0..150 {
    if rng.chance(0.1) { game.steer(Direction.all[rng.below(4)]) }
    if rng.chance(0.1) { game.call(Call.all[rng.below(2)]) }
    before = copy game
    game.tick(edit rng)
    if game.stage is not :flying { break }
    expect_fair_tick(before, game)
  }
}

const corner = Point { x: 2, y: 2 }

test "a click from 3 cells along the wall drives a moth out of a corner" (seed: u16) {
  bat = each(corner.offset(3, 0), corner.offset(0, 3), corner.offset(3, -1))
  var game = game_in_room(room(40, 40), bat, moths: [corner]), rng = random.new(seed)
  game.call(:click)
  for _ in 0..3 + 90 { game.tick(edit rng) }
  expect game.moths.all(moth => moth.mood is :resting and moth.at.squared_distance(corner) >= 16)
}

test "a click from 5 cells shows a moth in a corner, and it doesn't stir" {
  var game = game_in_room(room(40, 40), corner.offset(5, 0), moths: [corner])
  game.call(:click)
  for _ in 0..60 {
    run(edit game, 1)
    expect game.moths == [Moth.new(corner)]
  }

  expect game.glimmers.echoes.get(corner)?.thing == some(:moth)
}

test "a moth at the blind end of a tunnel comes toward the cry" (seed: u16) {
  var game = game_in_room(room(32, 5), corner.offset(20, 0), moths: [corner])
  var rng = random.new(seed)
  game.call(:cry)
  for _ in 0..20 + 90 {
    before = game.moths[0].at
    game.tick(edit rng)
    expect game.moths[0].at.is_within(1, before)
  }

  expect game.moths[0].mood is :resting and game.moths[0].at.x >= corner.x + 4
}

test "a moth that's shut in a pocket with the bat settles in its one roomy cell" {
  pocket = """
    #######
    #...###
    #.m..b#
    #...###
    #######
    """
  perch = place_of(pocket, 'm')
  var game = game_in_room(cave_of(pocket), place_of(pocket, 'b'), moths: [perch])
  game.call(each(Call.all))
  run(edit game, 3)
  expect game.moths[0].mood is not :resting
  for _ in 0..90 {
    run(edit game, 1)
    expect game.moths[0].at == perch
  }

  expect game.moths == [Moth.new(perch)]
}

test "the glimmer of a moth in flight stays where a click found it" {
  var game = game_in_room(room(32, 5), corner.offset(11, 0), moths: [corner])
  game.call(:cry)
  run(edit game, each(0..15))
  game.call(:click)
  var found = List<Point>()
  for _ in 0..30 {
    run(edit game, 1)
    for at, heard in game.glimmers.echoes {
      // The click comes second, so it may wipe the cry's glimmer in the corner.
      if heard.thing is :moth and at != corner { found.push_unique(at) }
    }

    expect found.size <= 1 and found.all(at => game.glimmers.echoes.has(at))
  }
}

test "a click that overtakes a fleeing moth shows one moth, and not two" {
  var game = game_in_room(room(40, 5), corner, moths: [corner.offset(6, 0)])
  game.call(:cry)
  run(edit game, each(1..=6))
  game.call(:click)
  run(edit game, 20)
  expect game.glimmers.echoes.count((_, heard) => heard.thing is :moth) == 1
}

test "however fast the bat clicks after a cry, a moth's glimmers stay and it settles" (seed: Int) {
  var rng = random.new(seed)
  cave = room(rng.between(9, 16), rng.between(5, 16))
  perch = Point { x: rng.between(6, cave.width - 3), y: rng.between(2, cave.height - 3) }
  var game = game_in_room(cave, Point { x: 1, y: rng.between(1, cave.height - 2) }, moths: [perch])
  game.call(:cry)
  var ticks_since_fright = 0
  for _ in 0..130 {
    game.call(:click)
    before = copy game
    game.tick(edit rng)
    expect_fair_tick(before, game)

    moth = game.moths.first() else break
    is_frightened = game.rings.any(ring => {
      ring.reaches(cave, moth.at) and (ring.call is :cry or moth.at.is_within(4, ring.origin))
    })

    ticks_since_fright = if is_frightened { 0 } else { ticks_since_fright + 1 }
    expect moth.mood is :resting or ticks_since_fright < 90
  }
}

test "a ring stays around the place of its call as the bat flies on, and ends at its reach" {
  (call, reach) = each((Call.click, 12), (Call.cry, 36))
  var game = game_in_room()
  game.steer(:right)
  run(edit game, 8)
  game.call(call)
  for radius in 0..=reach {
    expect game.rings.map(ring => (ring.origin, Int(ring.radius))) == [(from_bat(2, 0), radius)]
    run(edit game, 1)
  }

  expect game.rings.is_empty() and game.bat.at.x > home.x + 2
}

// Owls.

fn Game.owl_echoes(self) -> List<(Point, echo.Thing)> {
  @glimmers.echoes.filter_map((at, heard) => if heard.thing.is_owl() {
    some((at, heard.thing))
  } else {
    none
  })
}

test "a click brings an owl, which strikes once from 3 cells away, 1.6 seconds later" {
  var game = game_in_room(owls: [from_bat(10, 0)])
  game.call(:click)
  run(edit game, 47)
  expect game.bat.energy == 600 - 47 and game.bat.flash_ticks_left == 0
  run(edit game, 1)
  expect game.bat.energy == 600 - 48 - 240 and game.bat.flash_ticks_left > 0
  run(edit game, 180)
  expect game.bat.energy == 600 - 228 - 240 and game.owls == [Owl.new(game.bat.at.offset(3, 0))]
}

test "a bat that clicks and flies off in silence leaves the owl asleep where it clicked" {
  var game = game_in_room(owls: [from_bat(-10, 0)])
  (clicked_at, perch) = (game.bat.at, game.owls[0].at)
  game.call(:click)
  game.steer(:right)
  for tick in 1..=120 {
    run(edit game, 1)

    // The ring takes two ticks to pass, and the glimmer lasts for 90 from the second.
    expect game.owl_echoes() == if 10 <= tick <= 100 { [(perch, :hunting_owl)] } else { [] }
  }

  expect game.owls == [Owl.new(clicked_at)] and game.bat.energy == 600 - 120
}

test "an owl that a click doesn't reach sleeps on, even as the bat flies through it" {
  var game = each(
    game_in_room(hall([from_bat(3, 0)]), owls: [from_bat(6, 0)]),
    game_in_room(owls: [from_bat(13, 0)]),
  )
  owls = copy game.owls
  game.call(:click)
  run(edit game, 40)
  expect game.owl_echoes().is_empty()
  var has_met = false
  for (way, cells) in [(Direction.up, 2), (:right, 5), (:down, 2), (:right, 10)] {
    game.steer(way)
    for _ in 0..cells {
      run(edit game, 4)
      has_met = has_met or game.bat.at == owls[0].at
    }
  }

  expect has_met and game.owls == owls and game.bat.energy == 600 - game.ticks
}

test "clicking five times a second doesn't hold an owl off" {
  (dx, dy) = each((10, 0), (-8, 6), (7, -7), (0, 10), (-12, 0), (9, 7))
  var game = game_in_room(owls: [from_bat(dx, dy)])
  while game.bat.flash_ticks_left == 0 {
    expect game.ticks < 90
    game.call(:click)
    run(edit game, 1)
  }

  expect game.bat.energy == 600 - game.ticks - 240
}

test "an owl catches up with a bat that keeps clicking as it flies away" {
  var game = game_in_room(owls: [from_bat(-2, 0)])
  game.steer(:right)
  while game.bat.flash_ticks_left == 0 {
    expect game.ticks < 120
    game.call(:click)
    run(edit game, 1)
  }

  // The strike doesn't stop the bat.
  struck_at = game.bat.at
  run(edit game, 8)
  expect game.bat.at == struck_at.offset(2, 0)
}

test "each owl strikes for itself, even from the bat's own cell" {
  var game = game_in_room(owls: [from_bat(0, 0), from_bat(1, 0)])
  game.call(:click)
  run(edit game, 24)
  expect game.bat.energy == 600 - 24
  run(edit game, 1)
  expect game.bat.energy == 600 - 25 - 2 * 240
}

test "a cry that arrives on the tick of a strike beats it, and one that's a tick later doesn't" {
  (delay, hurt) = each((23, 0), (24, 240))
  var game = game_in_room(owls: [from_bat(3, 0)])
  game.call(:click)
  run(edit game, delay + 1)
  game.call(:cry)
  run(edit game, 10)
  expect game.bat.energy == 600 - game.ticks - 30 - hurt
}

test "reaching the exit on the tick of a strike beats it" {
  (exit_gap, stage, energy) = each((9, Stage.escaped, 200 - 28), (10, Stage.caught, 0))
  var game = game_in_room(energy: 200, owls: [from_bat(4, 0)])
  game.exit = game.bat.at.offset(exit_gap, 0)
  game.call(:click)
  game.steer(:right)
  run(edit game, 28)
  expect game.stage == stage and game.bat.energy == energy
}

test "a strike that leaves no energy ends the flight, and one that leaves any doesn't" {
  (energy, stage) = each((48 + 240, Stage.caught), (48 + 241, Stage.starved))
  var game = game_in_room(energy: energy, owls: [from_bat(10, 0)])
  game.call(:click)
  run(edit game, 60)
  expect game.stage == stage and game.is_over()
}

test "owls and moths ignore each other" {
  var game = game_in_room(moths: [from_bat(6, 0), from_bat(10, 0)], owls: [from_bat(10, 0)])
  moths = copy game.moths
  game.call(:click)
  run(edit game, 48)
  expect game.moths == moths and game.bat.energy == 600 - 48 - 240
}

test "a ring that meets or overtakes a flying owl shows it once, and the glimmer stays" {
  (dx, dy) = each((11, 0), (-8, 8), (-11, 2), (5, -10))
  var game = game_in_room(owls: [from_bat(dx, dy)])
  game.call(:click)
  game.steer(:right)
  run(edit game, each(28..44))
  game.glimmers = Glimmers.new()
  game.call(each(Call.all))
  var found = List<Point>()
  for _ in 0..40 {
    run(edit game, 1)
    for (at, _) in game.owl_echoes() { found.push_unique(at) }
    expect found.size <= 1 and game.owl_echoes().size == found.size
  }
}

test "among pillars, owls keep to the air, and only fly toward clicks that they heard" (seed: Int) {
  var rng = random.new(seed)
  spots = rng.sample(home.square(9).filter(at => at != home), 24)
  var game = game_in_room(hall(spots[4..]), energy: 1200, owls: spots[..4])
  var goals: [Point?; 4] = [none; 4]
  game.call(:click)
  for _ in 0..150 {
    if rng.chance(0.1) { game.steer(Direction.all[rng.below(4)]) }
    if rng.chance(0.1) {
      game.call(if rng.chance(0.1) { Call.cry } else { Call.click })
    }

    before = copy game
    game.tick(edit rng)
    if game.stage is not :flying { break }
    expect_fair_tick(before, game)
    for i, owl in game.owls {
      from = before.owls[i].at
      expect game.cave.is_open(owl.at) and owl.at.is_within(1, from)
      expect owl.at == from
        or (goals[i] is some(goal) and owl.at.squared_distance(goal) < from.squared_distance(goal))
      for ring in game.rings {
        if ring.call is :click and ring.reaches(game.cave, owl.at) { goals[i] = ring.origin }
      }
    }
  }
}
