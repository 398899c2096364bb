import ./sketch { cave_of, place_of, room }

// Every cell that a call gets to before it dies away, whether air or rock.
fn touched_by(call: Call, cave: Cave, origin: Point) -> Set<Point> {
  var rings: List<Ring> = [Ring.new(call, origin)], touched = Set<Point>()
  while not rings.is_empty() {
    spread(edit rings)
    for ring in rings {
      touched.extend(ring.cells().filter(at => ring.reaches(cave, at) or ring.strikes(cave, at)))
    }
  }

  touched
}

test "in the open, a call gets to every cell in its reach and no other" {
  (call, reach) = each((Call.click, 12), (Call.cry, 36))
  touched = touched_by(call, room(81, 81), Point { x: 40, y: 40 })
  for y in 0..81 {
    for x in 0..81 {
      is_near = (x - 40) * (x - 40) + (y - 40) * (y - 40) <= reach * reach
      expect touched.has(Point { x, y }) == is_near
    }
  }
}

test "a ring gets to near things first, and then leaves them behind" {
  var rings: List<Ring> = [Ring.new(:cry, Point { x: 1, y: 1 })]
  for tick in 1..=12 {
    spread(edit rings)
    expect rings[0].reaches(room(20, 3), Point { x: 8, y: 1 }) == (tick is 7 | 8)
  }
}

test "a cry strikes all four walls of a room, with no gaps" {
  touched = touched_by(:cry, room(30, 8), Point { x: 2, y: 1 })
  for x in 1..29 {
    expect touched.has(Point { x, y: 0 }) and touched.has(Point { x, y: 7 })
  }

  for y in 1..7 {
    expect touched.has(Point { x: 0, y }) and touched.has(Point { x: 29, y })
  }
}

test "nothing past a thin wall is touched" {
  drawing = """
    ###########
    #....#....#
    #.b..#....#
    #....#....#
    ###########
    """
  touched = touched_by(:cry, cave_of(drawing), place_of(drawing, 'b'))
  expect touched.has(Point { x: 5, y: 2 }) and touched.all(at => at.x <= 5)
}

test "a pillar casts a shadow on the air and the wall behind it" {
  touched = touched_by(:cry, room(21, 11, [Point { x: 6, y: 5 }]), Point { x: 2, y: 5 })
  expect touched.has(Point { x: 6, y: 5 })
  expect not touched.has(Point { x: each(7..21), y: 5 })
}
