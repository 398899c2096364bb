import ./sketch { room }

const perch = Point { x: 15, y: 15 }

// One owl, and the rings around it.
type Roost { cave: Cave = room(31, 31), owl: Owl = Owl.new(perch), rings: List<Ring> = [] }

fn Roost.call(edit self, call: Call, dx: Int, dy: Int = 0) {
  @rings.push(Ring.new(call, perch.offset(dx, dy)))
}

fn Roost.run(edit self, ticks: Int) {
  for _ in 0..ticks {
    sound.spread(edit @rings)
    @owl.tick(@cave, @rings)
  }
}

test "from any side, a click in reach draws an owl straight there at 15 cells a second" {
  cave = room(31, 31)
  for goal in perch.square(13) {
    (dx, dy) = (goal.x - perch.x, goal.y - perch.y)
    length = F64(dx * dx + dy * dy).sqrt()
    var roost = Roost { cave }
    roost.call(:click, dx, dy)
    roost.run(max(length.ceil().to_int_clamped(0, 99), 1))
    expect roost.owl.is_hunting() == (length <= 12.0)
    if length > 12.0 { continue }

    roost.run(24)
    expect roost.owl.at == perch
    var ticks = 0
    while roost.owl.at != goal {
      roost.run(1)
      ticks += 1
      at = roost.owl.at
      expect 2 * ((at.x - perch.x) * dy - (at.y - perch.y) * dx).abs() <= dx.abs() + dy.abs()
      expect roost.owl.is_hunting() and F64(ticks) < 2.0 * length + 2.0
    }

    expect F64(ticks) >= 2.0 * length
    roost.run(1)
    expect roost.owl == Owl.new(goal)
  }
}

test "a later click turns a waiting owl, and neither restarts nor shortens its wait" {
  var roost = Roost {}
  roost.call(:click, 10)
  delay = each(6, 12, 18)
  roost.run(delay)
  roost.call(:click, 0, -10)
  roost.run(10 + 24 + 1 - delay)
  expect roost.owl.at == perch
  roost.run(1)
  expect roost.owl.at == perch.offset(0, -1)
  roost.run(19)
  expect roost.owl == Owl.new(perch.offset(0, -10))
}

test "a later click turns a flying owl, which doesn't wait again" {
  var roost = Roost {}
  roost.call(:click, 10)
  roost.run(36)
  roost.call(:click, 4, 6)
  roost.run(22)
  expect roost.owl == Owl.new(perch.offset(4, 6))
}

test "a cry dazes a flying owl where it is, and it forgets its hunt" {
  var roost = Roost {}
  roost.call(:click, 10)
  roost.run(36)
  roost.call(:cry, 10)
  roost.run(7)
  at = roost.owl.at
  expect at == perch.offset(4, 0) and roost.owl.state is :dazed(_)
  roost.run(200)
  expect roost.owl == Owl.new(at)
}

test "a daze lasts for 4 seconds from the latest cry, and clicks don't break it" {
  var roost = Roost {}
  roost.call(:cry, 10)
  roost.run(60)
  roost.call(:cry, 10)

  // The ring takes two ticks to pass.
  roost.run(11)
  for tick in 0..120 {
    expect roost.owl.state is :dazed(_)
    if tick % 10 == 0 and tick < 110 { roost.call(:click, 5) }
    roost.run(1)
  }

  expect roost.owl == Owl.new(perch)
}

test "a cry beats a click that arrives with it" {
  var roost = Roost {}
  for call in each([Call.click, Call.cry], [Call.cry, Call.click]) { roost.call(call, 10) }
  for _ in 0..20 {
    roost.run(1)
    expect not roost.owl.is_hunting()
  }
}

test "an owl behind a pillar hears nothing" {
  var roost = Roost { cave: room(31, 31, [perch.offset(3, 0)]) }
  roost.call(each(Call.all), 6)
  roost.run(20)
  expect roost.owl == Owl.new(perch)
}

test "it strikes once its wait is over, from within 3 cells, and never through rock" {
  var roost = Roost { cave: room(31, 31, [perch.offset(-1, 0)]) }
  expect not roost.owl.try_strike(roost.cave, perch)
  roost.call(:click, 10)
  roost.run(10 + 23)
  expect not roost.owl.try_strike(roost.cave, perch)
  roost.run(1)
  expect not roost.owl.try_strike(roost.cave, perch.offset(3, 1))
  expect not roost.owl.try_strike(roost.cave, perch.offset(-2, 0))
  expect roost.owl.try_strike(roost.cave, perch.offset(3, 0))
  expect not roost.owl.try_strike(roost.cave, perch)
  roost.run(119)
  expect roost.owl.state is :dazed(_)
  roost.run(1)
  expect roost.owl == Owl.new(perch)
}
