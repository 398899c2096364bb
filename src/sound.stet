// The bat's calls, and the rings in which they spread.
import ./cave { Cave, is_unobstructed }
import ./geometry { Direction, Point, is_no_farther, is_within_a_step }

// A call shows what's within `reach` cells, and frightens the moths within `scare_reach`.
pub table Call | reach: Int | scare_reach: Int {
  click        | 12         | 4
  cry          | 36         | 36
}

// A ring and a moth or an owl can each move a cell in one tick, so they could pass through each
// other if the ring were any thinner.
pub const thickness = 2

pub type Ring { pub readonly call: Call, pub readonly origin: Point, pub readonly radius: Size = 0 }
  claim @radius <= @call.reach

pub fn Ring.new(call: Call, origin: Point) -> Ring {
  claim result.call == call and result.origin == origin and result.radius == 0

  Ring { call, origin }
}

// Grows each ring by a cell, and drops those that have gone as far as they carry.
pub fn spread(edit rings: List<Ring>) {
  claim have_spread(old rings, rings)

  rings.retain(ring => ring.radius < ring.call.reach)
  for edit ring in rings { ring.radius += 1 }
}

// Each ring that had farther to go is a cell wider, around the same origin, and there's no other.
pub spec fn have_spread(before: [Ring], after: [Ring]) -> Bool {
  lasting = before.filter(ring => ring.radius < ring.call.reach)
  after.size == lasting.size and every i in 0..after.size { has_grown(lasting[i], after[i]) }
}

pub spec fn has_grown(before: Ring, after: Ring) -> Bool {
  after.call == before.call and after.origin == before.origin and after.radius == before.radius + 1
}

pub spec fn has_no_click(rings: [Ring]) -> Bool {
  every ring in rings { ring.call is :cry }
}

// Nothing that moves by a cell in a tick can get from outside a ring to inside it unnoticed.
pub proof fn nothing_slips_through(before: Ring, after: Ring, from: Point, to: Point) {
  require has_grown(before, after), is_within_a_step(from, to)
  require not is_no_farther(before.radius, from, before.origin)

  claim is_in_band(after, to) or not is_no_farther(after.radius, to, after.origin)

  if after.radius >= thickness and is_no_farther(after.radius - thickness, to, after.origin) {
    geometry.a_step_adds_a_cell(after.radius - thickness, from, to, after.origin)
  }
}

// Whether the ring would be passing this cell now, if there were no rock in the cave.
pub fn Ring.is_passing(self, at: Point) -> Bool {
  claim result == is_in_band(self, at)

  at.is_within(@radius, @origin)
    and (@radius < thickness or not at.is_within(@radius - thickness, @origin))
}

pub spec fn is_in_band(ring: Ring, at: Point) -> Bool {
  is_no_farther(ring.radius, at, ring.origin) and not has_gone_by(ring, at)
}

pub spec fn has_gone_by(ring: Ring, at: Point) -> Bool {
  inner = ring.radius - thickness
  inner >= 0 and is_no_farther(inner, at, ring.origin)
}

// Whether the ring is in the air of this cell now. Sound goes straight, and stops at rock.
pub fn Ring.reaches(self, cave: Cave, at: Point) -> Bool {
  claim result == has_arrived(self, cave, at)

  @is_passing(at) and cave.has_clear_line(@origin, at)
}

pub spec fn has_arrived(ring: Ring, cave: Cave, at: Point) -> Bool {
  is_in_band(ring, at) and is_unobstructed(cave, ring.origin, at)
}

// Whether the ring reached this cell on the last tick, and so is still within a step of it.
fn Ring.just_reached(self, cave: Cave, at: Point) -> Bool {
  claim result == had_arrived(self, cave, at)

  @radius > 0 and Ring { ..self, radius: @radius - 1 }.reaches(cave, at)
}

pub spec fn had_arrived(ring: Ring, cave: Cave, at: Point) -> Bool {
  ring.radius > 0 and has_arrived(Ring { ..ring, radius: ring.radius - 1 }, cave, at)
}

// A moth or an owl waits for any ring to pass, which would otherwise wipe the echo that it had just
// made. It then waits one more tick, or it could fly into the back of that ring and make a second.
pub fn must_hold_still(rings: [Ring], cave: Cave, at: Point) -> Bool {
  claim result == rings.any(ring => has_arrived(ring, cave, at) or had_arrived(ring, cave, at))

  rings.any(ring => ring.reaches(cave, at) or ring.just_reached(cave, at))
}

// A moth or an owl stays in its cell, or moves by a step when no ring is passing or has just
// passed.
pub spec fn heeds_rings(from: Point, to: Point, cave: Cave, rings: [Ring]) -> Bool {
  if to == from { return true }
  is_within_a_step(from, to)
    and not rings.any(ring => has_arrived(ring, cave, from) or had_arrived(ring, cave, from))
}

// A ring finds a moth or an owl in one cell at most, so it never shows one as two. `before` and
// `after` are that ring on two ticks in a row, and the first claim carries the second on to every
// later tick.
pub proof fn is_found_once(
  before: Ring,
  after: Ring,
  from: Point,
  to: Point,
  cave: Cave,
  rings: [Ring],
) {
  require has_grown(before, after), rings.has(after), heeds_rings(from, to, cave, rings)
  require has_had_its_turn(before, cave, from)

  claim has_had_its_turn(after, cave, to)
  claim if has_arrived(after, cave, to) { to == from and has_arrived(before, cave, to) }

  if has_gone_by(before, from) {
    geometry.a_step_adds_a_cell(before.radius - thickness, to, from, before.origin)
  }
}

spec fn has_had_its_turn(ring: Ring, cave: Cave, at: Point) -> Bool {
  has_arrived(ring, cave, at) or has_gone_by(ring, at)
}

// Whether this cell is rock that the ring is hitting now. It's enough that sound gets to the air
// beside it, since a line to the middle of a wall's cell would usually clip the next one.
pub fn Ring.strikes(self, cave: Cave, at: Point) -> Bool {
  claim result == (is_in_band(self, at) and is_exposed_rock(cave, @origin, at))

  @is_passing(at)
    and not cave.is_open(at)
    and Direction.all.any(side => cave.has_clear_line(@origin, at.step(side)))
}

pub spec fn is_exposed_rock(cave: Cave, origin: Point, at: Point) -> Bool {
  not cave.is_open(at)
    and any side in Direction.all { is_unobstructed(cave, origin, at.step(side)) }
}

// The cells that the ring is passing, whether or not rock hides them.
pub fn Ring.cells(self) -> List<Point> {
  claim every at: Point {
    if is_in_band(self, at) { result.has(at) }
  }

  var cells = List<Point>()
  for y in @origin.y - @radius..@origin.y + @radius + 1 {
    for x in @origin.x - @radius..@origin.x + @radius + 1 {
      invariant every at: Point {
        if is_in_band(self, at) and (at.y < y or (at.y == y and at.x < x)) { cells.has(at) }
      }

      if @is_passing(Point { x, y }) { cells.push(Point { x, y }) }
    }
  }

  cells
}
