// How the bat flies, and what feeds and tires it.
import ./cave { Cave, is_unobstructed }
import ./geometry { Direction, Point, is_within_a_step }
import ./sound { Call }
import ./tempo { ticks_in }

pub const ticks_per_cell = 4

// Energy is counted in ticks of flight.
pub const full_energy = ticks_in(40s)
pub const starting_energy = ticks_in(25s)
pub const moth_energy = ticks_in(9s)
const crash_energy = ticks_in(4s)
const strike_energy = ticks_in(8s)

// After a crash or a strike, the bat flashes red. That changes nothing but its look.
const hurt_flash_ticks = ticks_in(0.4s)

pub type Energy = Int where 0 <= it <= full_energy

// A call uses `energy`, and the bat can't make the same one again for `breath` ticks.
data Effort { energy: Size, breath: Size }

table effort_of(call: Call) -> Effort {
  :click => Effort { energy: 0, breath: ticks_in(0.2s) }
  :cry   => Effort { energy: ticks_in(1s), breath: ticks_in(0.6s) }
}

pub type Bat {
  pub readonly at: Point,
  pub readonly energy: Energy,
  // It hovers when this is none.
  pub readonly heading: Direction? = none,
  pub readonly flash_ticks_left: Size = 0,
  pub readonly ticks_in_cell: Size = 0,
  // Whether it has moved since it last hit rock. If not, a bump is harmless, or else a key that's
  // held against a wall would starve it in a moment.
  has_momentum: Bool = false,
  ticks_until_click: Size = 0,
  ticks_until_cry: Size = 0,
}

pub fn Bat.new(at: Point, energy: Energy) -> Bat { Bat { at, energy } }

// Turns to fly this way, or stops if it was flying the opposite way.
pub fn Bat.steer(edit self, way: Direction) {
  @heading = if @heading == some(way.opposite()) { none } else { some(way) }
}

pub spec fn has_turned(before: Bat, after: Bat, way: Direction) -> Bool {
  is_backward = before.heading is some(was) and was.dx == -way.dx and was.dy == -way.dy
  after == Bat { ..before, heading: if is_backward { none } else { some(way) } }
}

// Moves on by one tick.
pub fn Bat.fly(edit self, cave: Cave) {
  claim @at == old @at or cave.is_open(@at)
  claim is_within_a_step(old @at, @at)
  claim has_kept_course(old self, self, cave)
  claim @energy == energy_after_tick(old self, cave)

  @tire(1)
  count_down(edit @flash_ticks_left)
  count_down(edit @ticks_until_click)
  count_down(edit @ticks_until_cry)

  way = @heading else return
  @ticks_in_cell = (@ticks_in_cell + 1) % ticks_per_cell
  if @ticks_in_cell > 0 { return }

  if cave.is_open(@at.step(way)) {
    @at = @at.step(way)
    @has_momentum = true
  } else {
    @crash()
  }
}

// A bat hovers, or else flies on by a cell every few ticks until rock stops it.
pub spec fn has_kept_course(before: Bat, after: Bat, cave: Cave) -> Bool {
  if is_crashing(before, cave) { return after.at == before.at and after.heading is none }
  after.heading == before.heading
    and if before.heading is some(way) {
      after.ticks_in_cell == (before.ticks_in_cell + 1) % ticks_per_cell
        and after.at == if after.ticks_in_cell == 0 { before.at.step(way) } else { before.at }
    } else {
      after.ticks_in_cell == before.ticks_in_cell and after.at == before.at
    }
}

spec fn is_crashing(bat: Bat, cave: Cave) -> Bool {
  bat.heading is some(way)
    and (bat.ticks_in_cell + 1) % ticks_per_cell == 0
    and not cave.is_open(bat.at.step(way))
}

// This is before any meal.
pub spec fn energy_after_tick(bat: Bat, cave: Cave) -> Int {
  hurt = if is_crashing(bat, cave) and bat.has_momentum { crash_energy } else { 0 }
  max(bat.energy - 1 - hurt, 0)
}

pub spec fn energy_after_meals(energy: Int, meals: Int) -> Int {
  min(energy + meals * moth_energy, full_energy)
}

// 240 ticks is 8 seconds. It's repeated on purpose, so that a slip in strike_energy fails the
// proof.
pub spec fn energy_after_strikes(energy: Int, strikes: Int) -> Int {
  max(energy - strikes * 240, 0)
}

fn count_down(edit ticks: Size) {
  if ticks > 0 { ticks -= 1 }
}

fn Bat.crash(edit self) {
  if @has_momentum { @tire(crash_energy) }
  @flash_ticks_left = hurt_flash_ticks
  @heading = none
  @has_momentum = false
}

// An owl's strike hurts, but doesn't stop the bat as a crash does.
pub fn Bat.take_strike(edit self) {
  @tire(strike_energy)
  @flash_ticks_left = hurt_flash_ticks
}

fn Bat.tire(edit self, cost: Size) { @energy = max(@energy - cost, 0) }

// Returns false if the bat is out of breath, or the call would take the last of its energy.
pub fn Bat.try_call(edit self, call: Call) -> Bool {
  claim result == can_call(old self, call)
  claim @at == old @at
  claim if old @energy > 0 { @energy > 0 }

  effort = effort_of(call)
  edit wait = if call is :cry { @ticks_until_cry } else { @ticks_until_click }
  if wait > 0 or @energy <= effort.energy { return false }
  wait = effort.breath
  @tire(effort.energy)
  true
}

pub spec fn can_call(bat: Bat, call: Call) -> Bool {
  bat.energy > effort_of(call).energy and match call {
    :click => bat.ticks_until_click == 0
    :cry => bat.ticks_until_cry == 0
  }
}

// A moth is in reach if it's under the bat's wings, with no rock between them.
pub fn can_eat_from(bat: Point, cave: Cave, moth: Point) -> Bool {
  claim result == is_under_wing(bat, cave, moth)

  moth.squared_distance(bat) <= 5 and cave.has_clear_line(bat, moth)
}

pub fn Bat.can_eat(self, cave: Cave, moth: Point) -> Bool { can_eat_from(@at, cave, moth) }

// The reach is repeated on purpose, so that a slip in can_eat_from fails the proof.
pub spec fn is_under_wing(bat: Point, cave: Cave, moth: Point) -> Bool {
  (dx, dy) = (moth.x - bat.x, moth.y - bat.y)
  dx * dx + dy * dy <= 5 and is_unobstructed(cave, bat, moth)
}

pub fn Bat.eat(edit self) { @energy = min(@energy + moth_energy, full_energy) }
