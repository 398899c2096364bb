// A cave that's ready to play: with a start, an exit, moths, owls, and a route that shows it can be
// done.
import random { Rng }
import ./digging { Depth }
import ./drafting { bare_hall, draft }
import ./geometry { Point }
import ./perching { is_fair_perch, owls_due, perch_owls }
import ./plans { Plan, can_be_finished, is_winnable }

// A cave that can't be finished is thrown away, and another is dug, up to this many in all.
const max_drafts = 10

pub type Level { pub readonly plan: Plan, pub readonly owls: List<Point> = [] }
  claim is_winnable(@plan)
  claim every at in @owls { is_fair_perch(@plan, at) }

// Makes a level of this size in cells, or of the smallest size if that's larger.
pub fn Level.new(width: Size, height: Size, depth: Depth, edit rng: Rng) -> Level {
  level = first_winnable_draft(() => draft(width, height, depth, edit rng))
  Level { ..level, owls: perch_owls(level.plan, owls_due(depth), rng) }
}

// A bad draft mustn't panic. That would undo the key press, generator and all, so each later press
// would dig the same cave again, and the player could never go on.
fn first_winnable_draft(next_draft: fn() -> Plan?) -> Level {
  for _ in 0..max_drafts {
    if next_draft() is some(plan) and Level.of(plan) is some(level) { return level }
  }

  last_resort
}

fn Level.of(take plan: Plan) -> Level? {
  claim (result is not none) == is_winnable(plan)

  if can_be_finished(plan) { Level { plan } } else { none }
}

// This is checked as the program is built.
const last_resort: Level = Level.of(bare_hall()) else panic("a bare hall can be crossed")
