// A moth rests until a ring frightens it, then flutters away and settles somewhere else.
import random { Rng }
import ./cave { Cave, has_air_around }
import ./geometry { Direction, Point, is_no_farther }
import ./sound { Call, Ring, has_arrived }

const ticks_per_flutter = 2

table flutters_after(call: Call) -> Size {
  :click => 7
  :cry   => 14
}

pub type Mood = resting | fleeing(from: Point, ticks_left: Size)

pub type Moth { pub readonly at: Point, pub readonly mood: Mood = :resting }

pub fn Moth.new(at: Point) -> Moth { Moth { at } }

// Takes fright at any ring that's reaching it loudly enough.
pub fn Moth.listen(edit self, cave: Cave, rings: [Ring]) {
  claim @at == old @at
  claim if rings.any(ring => is_loud_at(ring, cave, @at)) {
    @mood is :fleeing(_, _)
  } else {
    self == old self
  }

  for ring in rings {
    if @at.is_within(ring.call.scare_reach, ring.origin) and ring.reaches(cave, @at) {
      // The extra tick holds it still until the ring has passed, so that it leaves only one echo.
      @mood = :fleeing(ring.origin, flutters_after(ring.call) * ticks_per_flutter + 1)
      return
    }
  }
}

pub spec fn is_loud_at(ring: Ring, cave: Cave, at: Point) -> Bool {
  has_arrived(ring, cave, at) and is_no_farther(ring.call.scare_reach, at, ring.origin)
}

// Moves on by one tick. A moth only goes where a bat has room to follow it.
pub fn Moth.fly(edit self, cave: Cave, edit rng: Rng) {
  claim if old @mood is :resting { self == old self }
  claim @at == old @at or has_air_around(cave, @at)
  claim (@at.x - old @at.x).abs() + (@at.y - old @at.y).abs() <= 1

  :fleeing(from, ticks_left) = @mood else return
  @mood = if ticks_left > 1 { :fleeing(from, ticks_left - 1) } else { :resting }
  if ticks_left % ticks_per_flutter != 0 { return }

  if rng.choice(escapes(cave, @at, from)) is some(way) { @at = @at.step(way) }
}

// The ways that lead farther from the noise, or for a cornered moth, any way that it can go.
fn escapes(cave: Cave, at: Point, noise: Point) -> List<Direction> {
  claim every way in result { has_air_around(cave, at.step(way)) }

  ways = Direction.all.filter(way => cave.is_roomy(at.step(way)))
  away = ways.filter(way => at.step(way).squared_distance(noise) > at.squared_distance(noise))
  if away.is_empty() { ways } else { away }
}
