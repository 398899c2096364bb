// A moth rests until a ring frightens it, then flutters away and settles somewhere else.
import random { Rng }
import ./cave { Cave, has_air_around }
import ./geometry { Direction, Point, is_no_farther }
import ./routes { is_route }
import ./sound { Call, Ring, has_arrived, heeds_rings }

const ticks_per_flutter = 2

// A frightened moth settles at least this far from the spot, if it can fly to any such place.
const getaway = 4

// How far a moth flutters from the noise, unless it's cornered first.
table flutters_after(call: Call) -> Size {
  :click => 7
  :cry   => 14
}

// `spot` is where a ring last frightened the moth, and `noise` is where that ring came from.
pub data Flight { spot: Point, noise: Point, flutters_left: Size, ticks_in_cell: Size = 0 }

pub type Mood = resting | fleeing(Flight)

pub type Moth { pub readonly at: Point, pub readonly mood: Mood = :resting }

pub fn Moth.new(at: Point) -> Moth { Moth { at } }

// Each moth moves on by one tick, and then heeds the rings that are reaching it.
pub fn take_turns(edit moths: [Moth], cave: Cave, rings: [Ring], edit rng: Rng) {
  claim have_taken_turns(old moths, moths, cave, rings)

  for edit moth in moths {
    moth.fly(cave, rings, edit rng)
    moth.listen(cave, rings)
  }
}

// The two lists have the same moths in the same order, before and after a tick.
pub spec fn have_taken_turns(before: [Moth], after: [Moth], cave: Cave, rings: [Ring]) -> Bool {
  after.size == before.size
    and every i in 0..before.size { has_taken_turn(before[i], after[i], cave, rings) }
}

// A moth flees from where a ring last frightened it, and only settles once it has got away. So a
// resting moth that no ring frightens stays put.
spec fn has_taken_turn(before: Moth, after: Moth, cave: Cave, rings: [Ring]) -> Bool {
  if not may_fly_to(before, after.at, cave, rings) { return false }
  if rings.any(ring => is_loud_at(ring, cave, after.at)) {
    after.mood is :fleeing(flight) and flight.spot == after.at
  } else {
    has_carried_on(before, after, cave)
  }
}

// Takes fright at any ring that's reaching it loudly enough.
fn Moth.listen(edit self, cave: Cave, rings: [Ring]) {
  claim @at == old @at
  claim if rings.any(ring => is_loud_at(ring, cave, @at)) {
    @mood is :fleeing(flight) and flight.spot == @at
  } else {
    self == old self
  }

  for ring in rings {
    if @at.is_within(ring.call.scare_reach, ring.origin) and ring.reaches(cave, @at) {
      @mood =
        :fleeing(Flight { spot: @at, noise: ring.origin, flutters_left: flutters_after(ring.call) })
      return
    }
  }
}

spec fn is_loud_at(ring: Ring, cave: Cave, at: Point) -> Bool {
  has_arrived(ring, cave, at) and is_no_farther(ring.call.scare_reach, at, ring.origin)
}

// Moves on by one tick. A moth only goes where a bat has room to follow it.
fn Moth.fly(edit self, cave: Cave, rings: [Ring], edit rng: Rng) {
  claim may_fly_to(old self, @at, cave, rings)
  claim has_carried_on(old self, self, cave)

  if edit @mood is :fleeing(flight) {
    flight.ticks_in_cell += 1
    if flight.ticks_in_cell < ticks_per_flutter { return }

    if sound.must_hold_still(rings, cave, @at) { return }

    flight.ticks_in_cell = 0
    if flight.next_way(cave, @at, edit rng) is some(way) {
      @at = @at.step(way)
    } else {
      @mood = :resting
    }
  }
}

// A moth only leaves its cell for a roomy one beside it, while it's fleeing, and no ring is passing
// or has only just passed.
spec fn may_fly_to(moth: Moth, to: Point, cave: Cave, rings: [Ring]) -> Bool {
  if to == moth.at { return true }
  moth.mood is :fleeing(_) and has_air_around(cave, to) and heeds_rings(moth.at, to, cave, rings)
}

// A resting moth stays as it is. A fleeing one remembers where it was frightened, and doesn't
// settle until it has got away from there.
spec fn has_carried_on(before: Moth, after: Moth, cave: Cave) -> Bool {
  :fleeing(flight) = before.mood else return after == before
  match after.mood {
    :fleeing(later) => later.spot == flight.spot
    :resting => is_far(after.at, flight.spot) or is_shut_in(cave, after.at, flight.spot)
  }
}

// The 4 is repeated on purpose, so that a slip in getaway fails the proof.
spec fn is_far(at: Point, spot: Point) -> Bool {
  (at.x - spot.x) * (at.x - spot.x) + (at.y - spot.y) * (at.y - spot.y) >= 4 * 4
}

// Whether no route from `at`, however long, gets far from the spot.
spec fn is_shut_in(cave: Cave, at: Point, spot: Point) -> Bool {
  every route: [Point] {
    if is_route(cave, at, route) { not is_far(route[route.size - 1], spot) }
  }
}

// Returns none when it's time to settle. Once a moth is cornered, it gives up fluttering from the
// noise for good, or else each step out of the corner would be followed by one back in.
fn Flight.next_way(edit self, cave: Cave, at: Point, edit rng: Rng) -> Direction? {
  claim if result is some(way) { has_air_around(cave, at.step(way)) }
  claim if result is none { is_far(at, @spot) or is_shut_in(cave, at, @spot) }
  claim @spot == old @spot

  ways = Direction.all.filter(way => cave.is_roomy(at.step(way)))
  away = ways.filter(way => at.step(way).squared_distance(@noise) > at.squared_distance(@noise))
  if @flutters_left > 0 and not away.is_empty() {
    @flutters_left -= 1
    return rng.choice(away)
  }

  @flutters_left = 0
  if @is_clear(at) { return none }
  route = try @route_out(cave, at)
  ways.first_where(way => at.step(way) == route[1]) else panic("a route has room to fly")
}

fn Flight.is_clear(self, at: Point) -> Bool {
  claim result == is_far(at, @spot)

  at.squared_distance(@spot) >= getaway * getaway
}

// The route that gets clear of the spot at the place farthest from the noise. A tie goes to the
// shorter route, so the moth doesn't change its mind on the way.
fn Flight.route_out(self, cave: Cave, at: Point) -> List<Point>? {
  claim if result is none { is_shut_in(cave, at, @spot) }

  came_from = routes.explore(cave, at, cell => @is_clear(cell))
  ends = came_from.keys().filter(cell => @is_clear(cell))
  prove every route: [Point] {
    if ends.is_empty() and is_route(cave, at, route) { came_from.has(route[route.size - 1]) }
  } by {
    routes.stays_inside(cave, came_from, at, route)
  }

  routes.shortest_path(came_from, try ends.max_by(end => end.squared_distance(@noise)))
}
