// One bat's flight through one cave, a tick at a time.
import random { Rng }
import ./bat {
  Bat, Energy, can_call, energy_after_meals, energy_after_strikes, energy_after_tick,
  has_kept_course, has_turned, is_under_wing,
}
import ./cave { Cave }
import ./echo { Glimmers, are_possible, has_aged, is_touching, is_true_now, without_moth }
import ./geometry { Direction, Point, is_within_a_step }
import ./level { Level }
import ./moth { Moth }
import ./owl { Owl, are_idle, can_strike, have_stayed_put, have_struck, is_clear_of_rock }
import ./plans { is_enough }
import ./sound { Call, Ring, has_no_click, have_spread }
import ./tempo { ticks_in }
import ./top_up

// The bat roosts until the player's first move or call, and doesn't get hungry there. It's caught
// if an owl's strike leaves it no energy.
pub type Stage = roosting | flying | escaped | starved | caught

const crumb_ticks = ticks_in(0.4s)

// What's left, for a moment, where a moth was eaten.
pub data Crumbs { at: Point, age: Size = 0 }

pub type Game {
  pub readonly cave: Cave,
  pub readonly exit: Point,
  pub readonly bat: Bat,
  pub readonly moths: List<Moth>,
  pub readonly owls: List<Owl> = [],
  pub readonly rings: List<Ring> = [],
  pub readonly glimmers: Glimmers = Glimmers.new(),
  pub readonly crumbs: List<Crumbs> = [],
  pub readonly stage: Stage = :roosting,
  pub readonly moths_eaten: Size = 0,
  pub readonly ticks: Size = 0,
}
  // Neither the bat nor any moth or owl is ever inside the rock.
  claim @cave.is_open(@bat.at)
  claim every moth in @moths { @cave.is_open(moth.at) }
  claim every owl in @owls { is_clear_of_rock(owl, @cave) }
  // However old an echo is, it never shows rock as air, air as rock, or the exit where it isn't.
  claim are_possible(@glimmers, @cave, @exit)
  // Crumbs last only for a moment.
  claim every crumbs in @crumbs { crumbs.age < crumb_ticks }
  // The cave and its exit never change.
  claim every method { @cave == old @cave and @exit == old @exit }
  // Only a call starts a ring, and only time changes one.
  claim every method except [call, tick] { @rings == old @rings }
  // No key moves anything, or changes an echo.
  claim every pub method except [tick] {
    @bat.at == old @bat.at
      and @moths == old @moths
      and @owls == old @owls
      and @moths_eaten == old @moths_eaten
      and identical(@glimmers, old @glimmers)
      and @crumbs == old @crumbs
  }

// The bat keeps the energy that it arrives with. But every cave has to be one that it can finish,
// so a bat that would starve on the level's route gets just enough not to.
pub fn Game.new(level: Level, energy: Energy) -> Game {
  claim result.bat.energy >= energy and is_enough(level.plan, result.bat.energy)
  claim every less in energy..result.bat.energy { not is_enough(level.plan, less) }
  claim result.rings.is_empty() and result.glimmers.echoes.is_empty() and result.crumbs.is_empty()
  claim every owl in result.owls { owl.state is :asleep }

  Game {
    cave: level.plan.cave,
    exit: level.plan.exit,
    bat: Bat.new(level.plan.start, max(energy, top_up.least_energy(level))),
    moths: level.plan.moths.map(at => Moth.new(at)),
    owls: level.owls.map(at => Owl.new(at)),
  }
}

pub fn Game.is_over(self) -> Bool { @stage is :escaped | :starved | :caught }

pub fn Game.is_bat_hunted(self) -> Bool { not @is_over() and @owls.any(owl => owl.is_hunting()) }

pub fn Game.steer(edit self, way: Direction) {
  claim if (old self).is_over() {
    identical(self, old self)
  } else {
    @stage is :flying and has_turned(old @bat, @bat, way)
  }

  if @is_over() { return }
  @stage = :flying
  @bat.steer(way)
}

pub fn Game.call(edit self, call: Call) {
  // A call that the bat has the breath for starts one ring, where the bat is.
  claim if not (old self).is_over() and can_call(old @bat, call) {
    @rings == old @rings + [Ring.new(call, @bat.at)]
  } else {
    @rings == old @rings
  }

  claim if call is :cry and is_unheard(old self) { is_unheard(self) }

  if @is_over() { return }
  @stage = :flying
  if @bat.try_call(call) { @rings.push(Ring.new(call, @bat.at)) }
}

// Everything moves before the rings are heard, so that an echo shows where things are when the tick
// ends.
pub fn Game.tick(edit self, edit rng: Rng) {
  // Before a flight and after it, nothing happens.
  spec was_flying = old @stage is :flying
  claim if not was_flying { identical(self, Game { ..old self, ticks: @ticks }) }

  // In flight, each step follows its rule, in the order of the code.
  claim if was_flying { has_kept_course(old @bat, @bat, @cave) }
  claim if was_flying { have_spread(old @rings, @rings) }
  claim if was_flying { have_moths_played(old self, self) }
  claim if was_flying { have_owls_played(old self, self) }
  claim if was_flying { are_new_echoes_true(self) }
  claim if was_flying { is_at_right_stage(self) }

  // The bat flies no more than a cell, so it can't get through a wall.
  claim is_within_a_step(old @bat.at, @bat.at)

  // No moth appears from nowhere, or goes without being counted as eaten.
  claim @moths.size + @moths_eaten == old @moths.size + old @moths_eaten

  // Until the bat clicks, no owl moves or harms it.
  claim if is_unheard(old self) { is_unheard(self) and have_stayed_put(old @owls, @owls) }
  claim if was_flying and is_unheard(old self) {
    @stage is not :caught and @bat.energy == unstruck_energy(old self, self)
  }

  @ticks += 1
  if @stage is not :flying { return }

  @bat.fly(@cave)
  @glimmers.fade()
  @crumbs.retain(crumbs => crumbs.age + 1 < crumb_ticks)
  for edit crumbs in @crumbs { crumbs.age += 1 }

  sound.spread(edit @rings)
  prove if has_no_click(old @rings) { has_no_click(@rings) }
  moth.take_turns(edit @moths, @cave, @rings, edit rng)
  @feed()
  owl.take_turns(edit @owls, @cave, @rings)
  has_escaped = echo.is_in_exit(@bat.at, @exit)
  is_struck = not has_escaped and owl.strike(edit @owls, edit @bat, @cave)
  @glimmers.record_all(@rings, @cave, @moths, @owls, @exit)

  if has_escaped {
    @stage = :escaped
  } else if @bat.energy == 0 {
    @stage = if is_struck { :caught } else { :starved }
  }
}

// The moths' part of a tick.

// Each moth takes its own turn. Then those under the bat's wings are eaten, and the rest remain.
// A meal wipes the moth's echo and leaves crumbs, so the rules for those are here too.
spec fn have_moths_played(before: Game, after: Game) -> Bool {
  any moved: List<Moth> {
    moth.have_taken_turns(before.moths, moved, after.cave, after.rings)
      and after.moths == moved.filter(moth => not is_under_wing(after.bat.at, after.cave, moth.at))
      and have_lingered(before.glimmers, after, moved)
      and has_crumbs_of_meals(before.crumbs, after, moved)
  }
}

// Where no ring is touching, an echo stays until it fades, unless a moth is eaten there.
// `moths` includes those that were eaten on this tick.
spec fn have_lingered(before: Glimmers, game: Game, moths: [Moth]) -> Bool {
  every at: Point {
    if not game.rings.any(ring => is_touching(ring, game.cave, at)) {
      has_aged(
        without_moth(before.echoes.get(at), is_eaten_at(at, game.bat.at, game.cave, moths)),
        game.glimmers.echoes.get(at),
      )
    }
  }
}

// Only a meal leaves crumbs.
spec fn has_crumbs_of_meals(before: [Crumbs], game: Game, moths: [Moth]) -> Bool {
  every crumbs in game.crumbs {
    is_eaten_at(crumbs.at, game.bat.at, game.cave, moths)
      or any earlier in before { crumbs.at == earlier.at and crumbs.age == earlier.age + 1 }
  }
}

spec fn is_eaten_at(at: Point, bat: Point, cave: Cave, moths: [Moth]) -> Bool {
  is_under_wing(bat, cave, at) and any moth in moths { moth.at == at }
}

fn Game.feed(edit self) {
  claim every at: Point {
    @glimmers.echoes.get(at)
      == without_moth((old @glimmers).echoes.get(at), is_eaten_at(at, @bat.at, @cave, old @moths))
  }

  claim @moths == (old @moths).filter(moth => not is_under_wing(@bat.at, @cave, moth.at))
  claim @moths.size + @moths_eaten == old @moths.size + old @moths_eaten
  claim @bat.energy == energy_after_meals(old @bat.energy, @moths_eaten - old @moths_eaten)
  claim every crumbs in @crumbs {
    (old @crumbs).has(crumbs) or is_eaten_at(crumbs.at, @bat.at, @cave, old @moths)
  }

  eaten = @moths.filter(moth => @bat.can_eat(@cave, moth.at))
  prove eaten.size == @moths.count(moth => is_under_wing(@bat.at, @cave, moth.at))
  prove @moths.size == eaten.size + @moths.count(moth => not is_under_wing(@bat.at, @cave, moth.at))
  for done, moth in eaten {
    invariant @moths_eaten == old @moths_eaten + done
    invariant @bat.energy == energy_after_meals(old @bat.energy, done)
    invariant every at: Point {
      @glimmers.echoes.get(at)
        == without_moth((old @glimmers).echoes.get(at), any meal in eaten[..done] { meal.at == at })
    }

    @bat.eat()
    @moths_eaten += 1
    @glimmers.forget_moth(moth.at)
    @crumbs.push(Crumbs { at: moth.at })
  }

  @moths.retain(moth => not @bat.can_eat(@cave, moth.at))
  prove @moths.size == (old @moths).count(moth => not is_under_wing(@bat.at, @cave, moth.at))
}

// The owls' part of a tick.

// Each owl takes its own turn. Then those that can strike do so, unless the bat is at the exit.
// Only time, crashes and those strikes tire the bat, and each moth feeds it.
spec fn have_owls_played(before: Game, after: Game) -> Bool {
  any moved: List<Owl> {
    owl.have_taken_turns(before.owls, moved, after.cave, after.rings)
      and has_met_owls(after, moved, unstruck_energy(before, after))
  }
}

// `owls` and `energy` are as they were before any strike on this tick.
spec fn has_met_owls(game: Game, owls: [Owl], energy: Int) -> Bool {
  if game.stage is :escaped { return game.owls == owls and game.bat.energy == energy }
  strikes = owls.count(owl => can_strike(owl, game.cave, game.bat.at))
  have_struck(owls, game.owls, game.cave, game.bat.at)
    and game.bat.energy == energy_after_strikes(energy, strikes)
    and (game.stage is :caught) == (strikes > 0 and game.bat.energy == 0)
}

spec fn unstruck_energy(before: Game, after: Game) -> Int {
  energy_after_meals(
    energy_after_tick(before.bat, before.cave),
    after.moths_eaten - before.moths_eaten,
  )
}

// No click is in the air, and no owl is hunting. That's so in a new cave, and only a click ends it.
pub spec fn is_unheard(game: Game) -> Bool { has_no_click(game.rings) and are_idle(game.owls) }

// The end of a tick.

// A cell that a ring is touching shows what's there.
spec fn are_new_echoes_true(game: Game) -> Bool {
  every at: Point {
    if game.rings.any(ring => is_touching(ring, game.cave, at)) {
      is_true_now(game.glimmers.echoes.get(at), game.cave, game.moths, game.owls, game.exit, at)
    }
  }
}

// The flight ends at the exit, or else when the energy has run out, and at no other time.
spec fn is_at_right_stage(game: Game) -> Bool {
  if echo.is_in_exit(game.bat.at, game.exit) { return game.stage is :escaped }
  if game.bat.energy == 0 { game.stage is :starved | :caught } else { game.stage is :flying }
}
