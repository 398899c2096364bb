import ./digging { Depth }
import ./geometry { cells_between }
import ./sketch { cave_of, place_of, room }
import ./sound

// The moth, once a call from `origin` has died away and it has had time to settle.
fn after_call(call: Call, origin: Point, cave: Cave, at: Point, seed: u16) -> Moth {
  var moth = Moth.new(at), rng = random.new(seed)
  var rings: List<Ring> = [Ring.new(call, origin)]
  for _ in 0..100 {
    sound.spread(edit rings)
    moth.fly(cave, rings, edit rng)
    moth.listen(cave, rings)
  }

  moth
}

const caller = Point { x: 20, y: 20 }

test "a cry drives a moth away, and it settles again" (seed: u16) {
  moth = after_call(:cry, caller, room(60, 41), caller.offset(10, 0), seed)
  expect moth.mood is :resting and not moth.at.is_within(13, caller)
}

test "a moth behind a pillar stays put" {
  cave = room(60, 41, [caller.offset(5, 0)])
  expect after_call(:cry, caller, cave, caller.offset(10, 0), 1) == Moth.new(caller.offset(10, 0))
}

test "a click only frightens a moth that's very near" {
  distance = each(1..=13)
  moth = after_call(:click, caller, room(60, 41), caller.offset(distance, 0), 1)
  expect (moth.at == caller.offset(distance, 0)) == (distance > 4)
}

test "a moth doesn't stir before the ring gets to it" {
  var moth = Moth.new(caller.offset(10, 0))
  var rings: List<Ring> = [Ring.new(:cry, caller)]
  for tick in 1..=10 {
    sound.spread(edit rings)
    moth.listen(room(60, 41), rings)
    expect (moth.mood is :resting) == (tick < 10)
  }
}

test "a moth with nowhere to go stays where it is" {
  nook = Point { x: 2, y: 2 }
  expect after_call(:cry, Point { x: 1, y: 1 }, room(5, 5), nook, 1) == Moth.new(nook)
}

test "in the open, a moth flutters 14 cells from a cry and 7 from a click" (seed: u16) {
  (call, cells) = each((Call.cry, 14), (Call.click, 7))
  perch = caller.offset(3, 0)
  moth = after_call(call, caller, room(60, 41), perch, seed)
  expect (moth.at.x - perch.x).abs() + (moth.at.y - perch.y).abs() == cells
}

test "a cornered moth leaves by the wall that's farther from the bat" (seed: u16) {
  corner = Point { x: 2, y: 2 }
  (bat, perch) =
    each((corner.offset(9, 3), corner.offset(0, 4)), (corner.offset(3, 9), corner.offset(4, 0)))
  expect after_call(:cry, bat, room(20, 20), corner, seed) == Moth.new(perch)
}

test "a moth finds a way out that turns a corner" (seed: u16) {
  hook = """
    #########
    #.......#
    #.......#
    #.......#
    #...#...#
    #.m.#...#
    #...#...#
    #########
    """
  spot = place_of(hook, 'm')
  moth = after_call(:click, spot.offset(0, -3), cave_of(hook), spot, seed)
  expect moth.mood is :resting and is_4_cells_from(moth.at, spot)
}

fn has_room(cave: Cave, at: Point) -> Bool { at.square(1).all(near => cave.is_open(near)) }

fn is_4_cells_from(a: Point, b: Point) -> Bool { a.squared_distance(b) >= 16 }

// Whether a moth could fly from this spot to any place that's 4 cells from it, by any route.
fn has_anywhere_to_go(cave: Cave, spot: Point) -> Bool {
  var places: List<Point> = [spot], done = 0
  while done < places.size {
    if is_4_cells_from(places[done], spot) { return true }
    for next in Direction.all.map(way => places[done].step(way)) {
      if has_room(cave, next) { places.push_unique(next) }
    }

    done += 1
  }

  false
}

// Puts a moth anywhere that it fits, and calls at it again and again from nearby, sometimes while
// it's still in flight. The last three seconds are quiet.
fn expect_to_get_away(cave: Cave, edit rng: Rng) {
  cells = cells_between(Point { x: 0, y: 0 }, Point { x: cave.width - 1, y: cave.height - 1 })
  var moth = Moth.new(rng.choice(cells.filter(at => has_room(cave, at))) else return)
  var rings = List<Ring>(), spot = moth.at, ticks_since_fright = 0
  for tick in 0..1000 {
    if tick < 890 and rng.chance(0.03) {
      origins = moth.at.square(rng.between(1, 8)).filter(at => cave.is_open(at))
      rings.push(Ring.new(Call.all[rng.below(2)], origins[rng.below(origins.size)]))
    }

    before = copy moth
    sound.spread(edit rings)
    moth.fly(cave, rings, edit rng)
    moth.listen(cave, rings)
    expect moth.at.is_within(1, before.at) and has_room(cave, moth.at)

    ticks_since_fright += 1
    if rings.any(ring => {
      ring.reaches(cave, moth.at) and (ring.call is :cry or moth.at.is_within(4, ring.origin))
    }) {
      spot = moth.at
      ticks_since_fright = 0
      expect moth.mood is not :resting
    } else if before.mood is :resting {
      expect moth == before
    } else if moth.mood is :resting {
      expect is_4_cells_from(moth.at, spot) or not has_anywhere_to_go(cave, spot)
    } else {
      expect ticks_since_fright < 90
    }
  }
}

test "in any dug cave, a frightened moth settles 4 cells away within three seconds" (
  depth: Depth,
  seed: Int,
) {
  var rng = random.new(seed)
  (cave, _) = digging.dig(48, 40, depth, edit rng)
  for _ in 0..4 { expect_to_get_away(cave, edit rng) }
}

// Scattered rocks make pockets, blind ends and ways out that double back.
test "among any rocks, a frightened moth gets away if there's anywhere to go" (seed: Int) {
  var rng = random.new(seed)
  for _ in 0..8 {
    (width, height) = (rng.between(5, 20), rng.between(5, 20))
    rocks = List.filled_by(rng.below(width * height / 12), _ => Point {
      x: rng.below(width),
      y: rng.below(height),
    })

    expect_to_get_away(room(width, height, rocks), edit rng)
  }
}
