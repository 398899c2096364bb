// An owl sleeps until it hears a click, and then flies to where that came from. It's told where the
// bat is only to see whether it's near enough to strike.
import ./bat { Bat, energy_after_strikes }
import ./cave { Cave, is_unobstructed, line_meets, next_on_line }
import ./geometry { Point, is_a_step_nearer, is_no_farther }
import ./sound { Call, Ring, has_arrived, has_no_click, heeds_rings }
import ./tempo { ticks_in }

// The specs below repeat the wait (24 ticks), the daze (120) and the range on purpose, so that a
// slip in one of these fails a proof.
const wait_ticks = ticks_in(0.8s)
const daze_ticks = ticks_in(4s)
const ticks_per_cell = bat.ticks_per_cell / 2
const strike_range = 3

// The owl flies along the straight line from `from` to `goal`, which is the place of a click.
pub data Hunt { goal: Point, from: Point, ticks_to_wait: Size, ticks_flown: Size = 0 }

pub type State = asleep | hunting(Hunt) | dazed(ticks_left: Size)

pub type Owl { pub readonly at: Point, pub readonly state: State = :asleep }

pub fn Owl.new(at: Point) -> Owl { Owl { at } }

pub fn Owl.is_hunting(self) -> Bool { @state is :hunting(_) }

// The owl is in the air, and so is the rest of any line that it's flying along.
pub spec fn is_clear_of_rock(owl: Owl, cave: Cave) -> Bool {
  :hunting(hunt) = owl.state else return cave.is_open(owl.at)
  cave.is_open(owl.at)
    and is_unobstructed(cave, hunt.goal, hunt.from)
    and line_meets(hunt.goal, hunt.from, owl.at)
}

pub fn take_turns(edit owls: [Owl], cave: Cave, rings: [Ring]) {
  proved require every owl in owls { is_clear_of_rock(owl, cave) }
  claim every owl in owls { is_clear_of_rock(owl, cave) }
  claim have_taken_turns(old owls, owls, cave, rings)
  claim if has_no_click(rings) and are_idle(old owls) {
    are_idle(owls) and have_stayed_put(old owls, owls)
  }

  for edit owl in owls { owl.tick(cave, rings) }
}

// The two lists have the same owls in the same order, before and after a tick.
pub spec fn have_taken_turns(before: [Owl], after: [Owl], cave: Cave, rings: [Ring]) -> Bool {
  after.size == before.size
    and every i in 0..before.size { has_taken_turn(before[i], after[i], cave, rings) }
}

pub spec fn are_idle(owls: [Owl]) -> Bool {
  every owl in owls { owl.state is not :hunting(_) }
}

pub spec fn have_stayed_put(before: [Owl], after: [Owl]) -> Bool {
  after.size == before.size and every i in 0..before.size { after[i].at == before[i].at }
}

// Moves on by one tick, and then heeds the rings that are reaching it.
fn Owl.tick(edit self, cave: Cave, rings: [Ring]) {
  claim has_taken_turn(old self, self, cave, rings)
  claim if is_clear_of_rock(old self, cave) { is_clear_of_rock(self, cave) }

  @fly(cave, rings)
  @listen(cave, rings)
}

// A cry dazes any owl, and a click sets one hunting unless it's dazed. Nothing else gives it a
// goal.
spec fn has_taken_turn(before: Owl, after: Owl, cave: Cave, rings: [Ring]) -> Bool {
  if not may_fly_to(before, after.at, cave, rings) { return false }
  if hears(:cry, rings, cave, after.at) { return after.state is :dazed(120) }
  is_dazed = before.state is :dazed(ticks_left) and ticks_left > 1
  if is_dazed or not hears(:click, rings, cave, after.at) { return has_carried_on(before, after) }
  after.state is :hunting(hunt)
    and hunt.ticks_to_wait == (wait_left(before) else 24)
    and any ring in rings {
      ring.call is :click and ring.origin == hunt.goal and has_arrived(ring, cave, after.at)
    }
}

// An owl only leaves its cell when it's hunting and its wait is over, by a step toward its goal.
spec fn may_fly_to(owl: Owl, to: Point, cave: Cave, rings: [Ring]) -> Bool {
  if to == owl.at { return true }
  owl.state is :hunting(hunt)
    and hunt.ticks_to_wait == 0
    and is_a_step_nearer(owl.at, to, hunt.goal)
    and heeds_rings(owl.at, to, cave, rings)
}

spec fn hears(call: Call, rings: [Ring], cave: Cave, at: Point) -> Bool {
  any ring in rings { ring.call == call and has_arrived(ring, cave, at) }
}

// Left to itself, an owl sleeps on, sleeps off its daze, or hunts until it's at its goal.
spec fn has_carried_on(before: Owl, after: Owl) -> Bool {
  match after.state {
    :asleep => wait_left(before) is none and not (before.state is :dazed(ticks) and ticks > 1)
    :dazed(ticks_left) => before.state is :dazed(ticks) and ticks > 1 and ticks_left == ticks - 1
    :hunting(later) => before.state is :hunting(hunt)
      and later.goal == hunt.goal
      and wait_left(before) == some(later.ticks_to_wait)
  }
}

// What will be left of an owl's wait after a tick, or none if it then has no hunt to go on with.
spec fn wait_left(owl: Owl) -> Int? {
  :hunting(hunt) = owl.state else return none
  if hunt.ticks_to_wait == 0 and owl.at == hunt.goal {
    none
  } else {
    max(hunt.ticks_to_wait - 1, 0)
  }
}

fn Owl.fly(edit self, cave: Cave, rings: [Ring]) {
  claim may_fly_to(old self, @at, cave, rings) and has_carried_on(old self, self)
  claim if is_clear_of_rock(old self, cave) { is_clear_of_rock(self, cave) }

  match edit @state {
    :asleep => {}
    :dazed(ticks_left) => if ticks_left > 1 { ticks_left -= 1 } else { @state = :asleep }
    :hunting(hunt) => if hunt.ticks_to_wait > 0 {
      hunt.ticks_to_wait -= 1
    } else if @at == hunt.goal {
      // This is a tick after it got here, so it has had its chance to strike.
      @state = :asleep
    } else {
      @at = hunt.advance(@at, cave, rings)
    }
  }
}

// Returns where the owl is after this tick. Its pace is measured along the line, so it's as fast on
// a slant as on the level.
fn Hunt.advance(edit self, at: Point, cave: Cave, rings: [Ring]) -> Point {
  next = next_on_line(@goal, @from, at)
  ticks = @ticks_flown + 1
  is_due = next.squared_distance(@from) * ticks_per_cell * ticks_per_cell <= ticks * ticks
  if is_due and sound.must_hold_still(rings, cave, at) { return at }
  @ticks_flown = ticks
  if is_due { next } else { at }
}

// A cry beats a click.
fn Owl.listen(edit self, cave: Cave, rings: [Ring]) {
  claim if is_clear_of_rock(old self, cave) { is_clear_of_rock(self, cave) }

  if last_heard(:cry, rings, cave, @at) is not none {
    @state = :dazed(daze_ticks)
    return
  }

  goal = last_heard(:click, rings, cave, @at) else return
  match @state {
    :asleep => @state = :hunting(Hunt { goal, from: @at, ticks_to_wait: wait_ticks })
    :hunting(hunt) => if goal != hunt.goal {
      @state = :hunting(Hunt { goal, from: @at, ticks_to_wait: hunt.ticks_to_wait })
    }
    :dazed(_) => {}
  }
}

// The place of the latest call of this kind whose ring is reaching a cell.
fn last_heard(call: Call, rings: [Ring], cave: Cave, at: Point) -> Point? {
  claim (result is not none) == hears(call, rings, cave, at)
  claim if result is some(place) {
    any ring in rings {
      ring.call == call and ring.origin == place and has_arrived(ring, cave, at)
    }
  }

  rings.last_where(ring => ring.call == call and ring.reaches(cave, at))?.origin
}

// Each owl that can strike does so. Returns whether any did.
pub fn strike(edit owls: [Owl], edit prey: Bat, cave: Cave) -> Bool {
  spec strikes = (old owls).count(owl => can_strike(owl, cave, old prey.at))
  claim result == (strikes > 0) and prey.energy == energy_after_strikes(old prey.energy, strikes)
  claim have_struck(old owls, owls, cave, prey.at)
  claim if are_idle(old owls) { strikes == 0 and owls == old owls }
  claim prey.at == old prey.at and prey.heading == old prey.heading
  claim prey.ticks_in_cell == old prey.ticks_in_cell

  var is_struck = false
  for done, edit owl in owls {
    invariant is_struck == ((old owls)[..done].count(other => can_strike(other, cave, prey.at)) > 0)

    if owl.try_strike(cave, prey.at) {
      prey.take_strike()
      is_struck = true
    }
  }

  is_struck
}

pub spec fn have_struck(before: [Owl], after: [Owl], cave: Cave, prey: Point) -> Bool {
  after.size == before.size
    and every i in 0..before.size { has_struck_if_able(before[i], after[i], cave, prey) }
}

// Returns whether it struck a bat that's at `prey`.
fn Owl.try_strike(edit self, cave: Cave, prey: Point) -> Bool {
  claim result == can_strike(old self, cave, prey)
  claim has_struck_if_able(old self, self, cave, prey)

  :hunting(hunt) = @state else return false
  if hunt.ticks_to_wait > 0 { return false }
  if not prey.is_within(strike_range, @at) or not cave.has_clear_line(@at, prey) { return false }
  @state = :dazed(daze_ticks)
  true
}

pub spec fn can_strike(owl: Owl, cave: Cave, prey: Point) -> Bool {
  owl.state is :hunting(hunt)
    and hunt.ticks_to_wait == 0
    and is_no_farther(3, prey, owl.at)
    and is_unobstructed(cave, owl.at, prey)
}

spec fn has_struck_if_able(before: Owl, after: Owl, cave: Cave, prey: Point) -> Bool {
  if not can_strike(before, cave, prey) { return after == before }
  after.at == before.at and after.state is :dazed(120)
}
