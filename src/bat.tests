import ./sketch { room }

const middle = Point { x: 5, y: 5 }

fn Bat.fly_for(edit self, ticks: Int) {
  for _ in 0..ticks { @fly(room(11, 11)) }
}

test "it keeps flying the way it was steered, and tires" {
  way = each(Direction.all)
  var bat = Bat.new(middle, 500)
  bat.steer(way)
  bat.fly_for(12)
  expect bat.at == middle.offset(3 * way.dx, 3 * way.dy) and bat.energy == 488
}

test "steering backward stops it, and doing so again turns it around" {
  var bat = Bat.new(middle, 500)
  bat.steer(:right)
  bat.steer(:left)
  bat.fly_for(8)
  expect bat.at == middle and bat.energy == 492
  bat.steer(:left)
  bat.fly_for(8)
  expect bat.at == middle.offset(-2, 0)
}

test "a crash stops it and hurts, but only once however long the key is held" {
  var bat = Bat.new(middle, 500)
  for _ in 0..100 {
    bat.steer(:up)
    bat.fly_for(1)
  }

  expect bat.at == Point { x: 5, y: 1 } and bat.heading is none and bat.flash_ticks_left > 0
  expect bat.energy == 500 - 100 - 120
}

test "a cry costs energy and breath, and leaves the bat free to click" {
  var bat = Bat.new(middle, 500)
  expect bat.try_call(:cry) and not bat.try_call(:cry)
  expect bat.try_call(:click) and not bat.try_call(:click)
  expect bat.energy == 470
  bat.fly_for(18)
  expect bat.try_call(:cry)
}

test "a starving bat can click, but can't cry itself to death" {
  var bat = Bat.new(middle, 30)
  expect not bat.try_call(:cry) and bat.try_call(:click) and bat.energy == 30
}

test "it catches what's near, but not through rock" {
  bat = Bat.new(middle, 500)
  expect bat.can_eat(room(11, 11), middle.offset(2, 1))
  expect not bat.can_eat(room(11, 11), middle.offset(2, 2))
  expect not bat.can_eat(room(11, 11, [middle.offset(1, 0)]), middle.offset(2, 0))
}

test "a moth feeds it until it's full" {
  var bat = Bat.new(middle, 800)
  bat.eat()
  expect bat.energy == 1070
  bat.eat()
  expect bat.energy == 1200
}
