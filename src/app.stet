// One sitting: the cave that's being played, and the way from each cave to the next.
import random { Rng }
import ./bat { Energy }
import ./digging { Depth }
import ./game { Game }
import ./geometry { Direction }
import ./level { Level }
import ./sound { Call }

// What the player asks for by a key.
pub type Command = steer(Direction) | call(Call) | proceed | pause | quit | confirm

// Time stops during a pause, and while the game is asking whether to quit.
pub type Mode = playing | paused | asking

pub type App {
  // This is none until the player leaves the title screen.
  pub readonly game: Game? = none,
  pub readonly depth: Depth = 1,
  pub readonly mode: Mode = :playing,
  moths_in_earlier_caves: Size = 0,
  // Moths have their own generator, so that a seed gives the same caves however they're played.
  cave_rng: Rng,
  moth_rng: Rng,
}

pub fn App.new(seed: u64) -> App {
  App { cave_rng: random.stream(seed, 0), moth_rng: random.stream(seed, 1) }
}

pub fn App.moths_eaten(self) -> Int { @moths_in_earlier_caves + (@game?.moths_eaten else 0) }

// Whether time is passing in a cave.
pub fn App.is_running(self) -> Bool { @game?.stage == some(:flying) and @mode is :playing }

// A run lasts from the first move or call in cave 1 until the bat starves.
fn App.is_run_under_way(self) -> Bool {
  current = @game else return false
  match current.stage {
    :roosting => @depth > 1
    :flying | :escaped => true
    :starved => false
  }
}

// Returns whether the program should end. A new cave is `width` by `height` cells.
pub fn App.obey(edit self, command: Command, width: Size, height: Size) -> Bool {
  if @mode is :asking {
    if command is :pause | :proceed { @mode = :playing }
    return command is :confirm
  }

  match command {
    :steer(way) => @steer(way)
    :call(call) => @call(call)
    :proceed => @proceed(width, height)
    :pause => @toggle_pause()
    // Q is next to W and A, so it mustn't end a run by itself.
    :quit => if @is_run_under_way() { @mode = :asking } else { return true }
    :confirm => {}
  }

  false
}

// Goes on from whatever the game is waiting at.
fn App.proceed(edit self, width: Size, height: Size) {
  @mode = :playing
  current = @game else return @enter(1, width, height, bat.starting_energy)
  match current.stage {
    :roosting | :flying => {}
    :escaped => {
      @moths_in_earlier_caves += current.moths_eaten
      @enter(@depth + 1, width, height, current.bat.energy)
    }
    :starved => {
      @moths_in_earlier_caves = 0
      @enter(1, width, height, bat.starting_energy)
    }
  }
}

fn App.enter(edit self, depth: Depth, width: Size, height: Size, energy: Energy) {
  @depth = depth
  @game = Game.new(Level.new(width, height, depth, edit @cave_rng), energy)
}

fn App.toggle_pause(edit self) {
  @mode = if @is_running() { :paused } else { :playing }
}

fn App.steer(edit self, way: Direction) {
  if @mode is :playing and edit @game is some(current) { current.steer(way) }
}

fn App.call(edit self, call: Call) {
  if @mode is :playing and edit @game is some(current) { current.call(call) }
}

pub fn App.tick(edit self) {
  if @mode is :playing and edit @game is some(current) { current.tick(edit @moth_rng) }
}
