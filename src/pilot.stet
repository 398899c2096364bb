// A player who knows the way. The game never runs this. It's here to prove that a level's route
// gets the real bat out, by nothing but the player's own moves.
import random { Rng }
import ./bat { Energy, energy_after_meals, is_under_wing, ticks_per_cell }
import ./cave { Cave }
import ./game { Game, is_unheard }
import ./geometry { Direction, Point }
import ./level { Level }
import ./moth { Moth }
import ./plans { energy_left, moths_left }

// How many ticks the pilot hovers for after each step. The most makes for half speed.
pub type Pause = Int where 0 <= it <= ticks_per_cell

// Plays a level in silence, and returns the game as it ends.
pub fn play(level: Level, energy: Energy, pause: Pause, edit rng: Rng) -> Game {
  // Every cave can be finished, however hungry the bat arrives.
  claim result.stage is :escaped

  plan = level.plan
  var game = Game.new(level, energy)
  spec first_energy = game.bat.energy
  for step in 1..plan.route.size {
    invariant is_ready(game) and game.bat.at == plan.route[step - 1]
    invariant perches(game) == moths_left(plan, step - 1)
    invariant game.bat.energy >= energy_left(plan, first_energy, step - 1) - pause

    way = way_to(plan.route[step - 1], plan.route[step])
    fly_a_cell(edit game, way, edit rng)
    if game.stage is :escaped { break }
    prove game.bat.at == plan.route[step] and step + 1 < plan.route.size
    prove perches(game) == moths_left(plan, step)
    prove game.bat.energy >= energy_left(plan, first_energy, step)
    game.steer(way.opposite())
    wait(edit game, pause, edit rng)
    if game.stage is :escaped { break }
  }

  game
}

fn way_to(from: Point, to: Point) -> Direction {
  proved require any way in Direction.all { to == from.step(way) }
  claim to == from.step(result)

  Direction.all.first_where(way => to == from.step(way)) else panic("a route doesn't jump")
}

fn fly_a_cell(edit game: Game, way: Direction, edit rng: Rng) {
  proved require is_ready(game) and game.bat.energy > ticks_per_cell
  proved require game.cave.is_open(game.bat.at.step(way))
  claim game.cave == old game.cave and game.exit == old game.exit
  claim game.stage is :escaped
    or (game.stage is :flying
      and game.bat.at == (old game.bat.at).step(way)
      and game.bat.at != game.exit
      and game.bat.heading == some(way)
      and game.bat.ticks_in_cell == 0
      and is_quiet(game)
      and perches(game)
        == perches(old game).filter(at => not is_under_wing(game.bat.at, game.cave, at))
      and game.bat.energy == energy_after_meals(
        old game.bat.energy - ticks_per_cell,
        old game.moths.size - game.moths.size,
      ))

  game.steer(way)
  wait(edit game, ticks_per_cell - 1, edit rng)
  if game.stage is :escaped { return }
  tick_quietly(edit game, edit rng)
  proof perches_of_filter(old game.moths, game.bat.at, game.cave)
}

// Lets some ticks pass, in which the bat doesn't leave its cell.
fn wait(edit game: Game, ticks: Size, edit rng: Rng) {
  proved require game.stage is :flying and is_quiet(game) and game.bat.energy > ticks
  proved require game.bat.heading is none or game.bat.ticks_in_cell + ticks < ticks_per_cell
  claim has_waited(old game, game, ticks)

  for done in 0..ticks {
    invariant game.stage is :flying and has_waited(old game, game, done)

    tick_quietly(edit game, edit rng)
    if game.stage is :escaped { return }
  }
}

spec fn has_waited(before: Game, after: Game, ticks: Int) -> Bool {
  after.cave == before.cave
    and after.exit == before.exit
    and (after.stage is :escaped
      or (after.stage is :flying
        and is_quiet(after)
        and after.moths == before.moths
        and after.bat.at == before.bat.at
        and after.bat.heading == before.bat.heading
        and after.bat.ticks_in_cell
          == before.bat.ticks_in_cell + if before.bat.heading is none { 0 } else { ticks }
        and after.bat.energy == before.bat.energy - ticks))
}

fn tick_quietly(edit game: Game, edit rng: Rng) {
  proved require game.stage is :flying and is_quiet(game)
  claim is_quiet(game)
  claim game.moths
    == (old game.moths).filter(moth => not is_under_wing(game.bat.at, game.cave, moth.at))

  game.tick(edit rng)
}

// The bat is hovering at the start of a cell.
spec fn is_ready(game: Game) -> Bool {
  not game.is_over() and game.bat.heading is none and game.bat.ticks_in_cell == 0 and is_quiet(game)
}

// There's no ring or hunting owl, and every moth is resting out of the bat's reach.
spec fn is_quiet(game: Game) -> Bool {
  game.rings.is_empty() and is_unheard(game) and every moth in game.moths {
    moth.mood is :resting and not is_under_wing(game.bat.at, game.cave, moth.at)
  }
}

spec fn perches(game: Game) -> [Point] { game.moths.map(moth => moth.at) }

proof fn perches_of_filter(moths: [Moth], bat: Point, cave: Cave) {
  claim moths.filter(moth => not is_under_wing(bat, cave, moth.at)).map(moth => moth.at)
    == moths.map(moth => moth.at).filter(at => not is_under_wing(bat, cave, at))
}
