// An owl sleeps until it hears a click, and then flies to where that came from. It's told where the
// bat is only to see whether it's near enough to strike.
import ./bat
import ./cave { Cave, next_on_line }
import ./geometry { Point }
import ./sound { Call, Ring }

const wait_ticks = 24
const daze_ticks = 120
const ticks_per_cell = bat.ticks_per_cell / 2
const strike_range = 3

// The owl flies along the straight line from `from` to `goal`, which is the place of a click.
pub data Hunt { goal: Point, from: Point, ticks_to_wait: Size, ticks_flown: Size = 0 }

pub type State = asleep | hunting(Hunt) | dazed(ticks_left: Size)

pub type Owl { pub readonly at: Point, pub readonly state: State = :asleep }

pub fn Owl.new(at: Point) -> Owl { Owl { at } }

pub fn Owl.is_hunting(self) -> Bool { @state is :hunting(_) }

// Moves on by one tick.
pub fn Owl.fly(edit self, cave: Cave, rings: [Ring]) {
  match edit @state {
    :asleep => {}
    :dazed(ticks_left) => if ticks_left > 1 { ticks_left -= 1 } else { @state = :asleep }
    :hunting(hunt) => if hunt.ticks_to_wait > 0 {
      hunt.ticks_to_wait -= 1
    } else if @at == hunt.goal {
      // This is a tick after it got here, so it has had its chance to strike.
      @state = :asleep
    } else {
      @at = hunt.advance(@at, cave, rings)
    }
  }
}

// Returns where the owl is after this tick. Its pace is measured along the line, so it's as fast on
// a slant as on the level.
fn Hunt.advance(edit self, at: Point, cave: Cave, rings: [Ring]) -> Point {
  next = next_on_line(@goal, @from, at)
  ticks = @ticks_flown + 1
  is_due = next.squared_distance(@from) * ticks_per_cell * ticks_per_cell <= ticks * ticks
  if is_due and sound.must_hold_still(rings, cave, at) { return at }
  @ticks_flown = ticks
  if is_due { next } else { at }
}

// Heeds the rings that are reaching it. A cry beats a click.
pub fn Owl.listen(edit self, cave: Cave, rings: [Ring]) {
  if last_heard(:cry, rings, cave, @at) is not none {
    @state = :dazed(daze_ticks)
    return
  }

  goal = last_heard(:click, rings, cave, @at) else return
  match @state {
    :asleep => @state = :hunting(Hunt { goal, from: @at, ticks_to_wait: wait_ticks })
    :hunting(hunt) => if goal != hunt.goal {
      @state = :hunting(Hunt { goal, from: @at, ticks_to_wait: hunt.ticks_to_wait })
    }
    :dazed(_) => {}
  }
}

// The place of the latest call of this kind whose ring is reaching a cell.
fn last_heard(call: Call, rings: [Ring], cave: Cave, at: Point) -> Point? {
  rings.last_where(ring => ring.call == call and ring.reaches(cave, at))?.origin
}

// Returns whether it struck a bat that's at `prey`.
pub fn Owl.try_strike(edit self, cave: Cave, prey: Point) -> Bool {
  :hunting(hunt) = @state else return false
  if hunt.ticks_to_wait > 0 { return false }
  if not prey.is_within(strike_range, @at) or not cave.has_clear_line(@at, prey) { return false }
  @state = :dazed(daze_ticks)
  true
}
