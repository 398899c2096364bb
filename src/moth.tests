import ./sketch { room }
import ./sound

// The moth, once a call from `origin` has died away and it has had time to settle.
fn after_call(call: Call, origin: Point, cave: Cave, at: Point, seed: u16) -> Moth {
  var moth = Moth.new(at), rng = random.new(seed)
  var rings: List<Ring> = [Ring.new(call, origin)]
  for _ in 0..100 {
    moth.fly(cave, edit rng)
    sound.spread(edit rings)
    moth.listen(cave, rings)
  }

  moth
}

const caller = Point { x: 20, y: 20 }

test "a cry drives a moth away, and it settles again" (seed: u16) {
  moth = after_call(:cry, caller, room(60, 41), caller.offset(10, 0), seed)
  expect moth.mood is :resting and not moth.at.is_within(13, caller)
}

test "a moth behind a pillar stays put" {
  cave = room(60, 41, [caller.offset(5, 0)])
  expect after_call(:cry, caller, cave, caller.offset(10, 0), 1) == Moth.new(caller.offset(10, 0))
}

test "a click only frightens a moth that's very near" {
  distance = each(1..=13)
  moth = after_call(:click, caller, room(60, 41), caller.offset(distance, 0), 1)
  expect (moth.at == caller.offset(distance, 0)) == (distance > 4)
}

test "a moth doesn't stir before the ring gets to it" {
  var moth = Moth.new(caller.offset(10, 0))
  var rings: List<Ring> = [Ring.new(:cry, caller)]
  for tick in 1..=10 {
    sound.spread(edit rings)
    moth.listen(room(60, 41), rings)
    expect (moth.mood is :resting) == (tick < 10)
  }
}

test "a moth with nowhere to go stays where it is" {
  nook = Point { x: 2, y: 2 }
  expect after_call(:cry, Point { x: 1, y: 1 }, room(5, 5), nook, 1) == Moth.new(nook)
}
