// What the bat knows of the cave: the fading glimmers that its rings have left.
import ./cave { Cave }
import ./geometry { Point }
import ./moth { Moth }
import ./owl { Owl }
import ./sound { Ring, has_arrived, is_exposed_rock, is_in_band }
import ./tempo { ticks_in }

// An echo lasts for `lifetime` ticks. An idle owl is one that's asleep or dazed.
pub table Thing | lifetime: Int {
  rock          | ticks_in(3.5s)
  moth          | ticks_in(3s)
  exit          | ticks_in(5s)
  idle_owl      | ticks_in(3s)
  hunting_owl   | ticks_in(3s)
}

pub fn Thing.is_owl(self) -> Bool { self is :idle_owl | :hunting_owl }

pub data Echo { thing: Thing, age: Size = 0 }

// The exit is a disc.
pub fn is_in_exit(at: Point, exit: Point) -> Bool { at.squared_distance(exit) <= 5 }

// An echo belongs to a cell and not to a moth or an owl, so it stays behind when they fly off.
pub type Glimmers { pub readonly echoes: Map<Point, Echo> = Map() }

pub fn Glimmers.new() -> Glimmers { Glimmers {} }

// Notes what's in each cell that any of the rings is touching.
pub fn Glimmers.record_all(
  edit self,
  rings: [Ring],
  cave: Cave,
  moths: [Moth],
  owls: [Owl],
  exit: Point,
) {
  claim every at: Point {
    if rings.any(ring => is_touching(ring, cave, at)) {
      is_true_now(@echoes.get(at), cave, moths, owls, exit, at)
    } else {
      @echoes.get(at) == (old @echoes).get(at)
    }
  }

  claim if are_possible(old self, cave, exit) { are_possible(self, cave, exit) }

  for done, ring in rings {
    invariant every at: Point {
      if rings[..done].any(earlier => is_touching(earlier, cave, at)) {
        is_true_now(@echoes.get(at), cave, moths, owls, exit, at)
      } else {
        @echoes.get(at) == (old @echoes).get(at)
      }
    }

    @record(ring, cave, moths, owls, exit)
  }
}

// Notes what's in each cell that the ring is touching. Where that's empty air, any older echo goes.
fn Glimmers.record(edit self, ring: Ring, cave: Cave, moths: [Moth], owls: [Owl], exit: Point) {
  claim every at: Point {
    if is_touching(ring, cave, at) {
      is_true_now(@echoes.get(at), cave, moths, owls, exit, at)
    } else {
      @echoes.get(at) == (old @echoes).get(at)
    }
  }

  cells = ring.cells()
  for done, at in cells {
    invariant every cell: Point {
      if cells[..done].has(cell) and is_touching(ring, cave, cell) {
        is_true_now(@echoes.get(cell), cave, moths, owls, exit, cell)
      } else {
        @echoes.get(cell) == (old @echoes).get(cell)
      }
    }

    if ring.strikes(cave, at) {
      @echoes[at] = Echo { thing: :rock }
    } else if ring.reaches(cave, at) {
      if owls.any(owl => owl.at == at and owl.is_hunting()) {
        @echoes[at] = Echo { thing: :hunting_owl }
      } else if owls.any(owl => owl.at == at) {
        @echoes[at] = Echo { thing: :idle_owl }
      } else if moths.any(moth => moth.at == at) {
        @echoes[at] = Echo { thing: :moth }
      } else if is_in_exit(at, exit) {
        @echoes[at] = Echo { thing: :exit }
      } else {
        _ = @echoes.swap_remove(at)
      }
    }
  }
}

pub spec fn is_touching(ring: Ring, cave: Cave, at: Point) -> Bool {
  has_arrived(ring, cave, at) or (is_in_band(ring, at) and is_exposed_rock(cave, ring.origin, at))
}

// Whether this is a new echo of what's really in the cell, or is none for a cell that's empty.
pub spec fn is_true_now(
  echo: Echo?,
  cave: Cave,
  moths: [Moth],
  owls: [Owl],
  exit: Point,
  at: Point,
) -> Bool {
  has_moth = any moth in moths { moth.at == at }
  has_owl = any owl in owls { owl.at == at }
  has_hunter = any owl in owls { owl.at == at and owl.state is :hunting(_) }
  heard =
    echo else return cave.is_open(at) and not has_moth and not has_owl and not is_in_exit(at, exit)
  heard.age == 0 and could_be_at(heard.thing, cave, exit, at) and match heard.thing {
    :rock => true
    :hunting_owl => has_hunter
    :idle_owl => has_owl and not has_hunter
    :moth => has_moth and not has_owl
    :exit => not has_moth and not has_owl
  }
}

pub spec fn are_possible(glimmers: Glimmers, cave: Cave, exit: Point) -> Bool {
  every at, heard in glimmers.echoes { could_be_at(heard.thing, cave, exit, at) }
}

// Rock and the exit never move, and moths and owls are always in the air.
spec fn could_be_at(thing: Thing, cave: Cave, exit: Point, at: Point) -> Bool {
  match thing {
    :rock => not cave.is_open(at)
    :moth | :idle_owl | :hunting_owl => cave.is_open(at)
    :exit => cave.is_open(at) and is_in_exit(at, exit)
  }
}

// Ages every echo by a tick, and drops those that have faded away.
pub fn Glimmers.fade(edit self) {
  claim every at: Point { has_aged((old @echoes).get(at), @echoes.get(at)) }

  @echoes.retain((_, echo) => echo.age + 1 < echo.thing.lifetime)
  for _, edit echo in @echoes { echo.age += 1 }
}

// A cell keeps its echo, a tick older, until that has lasted for its lifetime. No new one appears.
pub spec fn has_aged(before: Echo?, after: Echo?) -> Bool {
  earlier = before else return after is none
  if earlier.age + 1 >= earlier.thing.lifetime { return after is none }
  after is some(later) and later.thing == earlier.thing and later.age == earlier.age + 1
}

// Drops the echo of a moth that was eaten here, so that the bat doesn't turn back for it.
pub fn Glimmers.forget_moth(edit self, at: Point) {
  claim every cell: Point {
    @echoes.get(cell) == without_moth((old @echoes).get(cell), cell == at)
  }

  if @echoes.get(at)?.thing == some(:moth) { _ = @echoes.swap_remove(at) }
}

// What's left of a cell's echo, given whether a moth has just been eaten there.
pub spec fn without_moth(echo: Echo?, is_eaten: Bool) -> Echo? {
  if is_eaten and echo?.thing == some(:moth) { none } else { echo }
}
