// One sitting: the cave that's being played, and the way from each cave to the next.
import random { Rng }
import ./bat { Energy }
import ./digging { Depth }
import ./game { Game }
import ./geometry { Direction }
import ./level { Level }
import ./sound { Call }
import ./tempo { ticks_per_second }

// What the player asks for by a key.
pub type Command = steer(Direction) | call(Call) | proceed | pause | quit | confirm

// Time stops during a pause, and while the game is asking whether to quit.
pub type Mode = playing | paused | asking

// A seed that the player gave begins every run. A random one begins only the first, and later runs
// go on to new caves.
pub type Seed = given(u64) | random(u64)

// Moths have their own generator, so that a seed gives the same caves however they're played.
data Generators { caves: Rng, moths: Rng }

fn Generators.new(seed: u64) -> Generators {
  Generators { caves: random.stream(seed, 0), moths: random.stream(seed, 1) }
}

pub type App {
  // This is none until the player leaves the title screen.
  pub readonly game: Game? = none,
  pub readonly depth: Depth = 1,
  pub readonly mode: Mode = :playing,
  moths_in_earlier_caves: Size = 0,
  seed: Seed,
  generators: Generators,
}
  // The question only shows when there's a run to lose.
  claim if @mode is :asking { @is_run_under_way() }
  // While it shows, neither keys nor time change anything behind it, and nor does going on.
  claim every pub method {
    if old @mode is :asking { identical(self, App { ..old self, mode: @mode }) }
  }

pub fn App.new(seed: Seed) -> App {
  claim not result.is_run_under_way()

  match seed {
    :given(number) | :random(number) => App { seed, generators: Generators.new(number) }
  }
}

pub fn App.moths_eaten(self) -> Int { @moths_in_earlier_caves + (@game?.moths_eaten else 0) }

// Time passes only during a flight, and not in a pause or at the question.
pub fn App.is_time_passing(self) -> Bool { @game?.stage == some(:flying) and @mode is :playing }

// A run lasts from the first move or call in cave 1 until the bat starves or is caught.
fn App.is_run_under_way(self) -> Bool {
  current = @game else return false
  match current.stage {
    :roosting => @depth > 1
    :flying | :escaped => true
    :starved | :caught => false
  }
}

spec fn App.energy(self) -> Int { @game?.bat.energy else 0 }

// Returns whether the program should end. A new cave is `width` by `height` cells.
pub fn App.obey(edit self, command: Command, width: Size, height: Size) -> Bool {
  // Only a yes to the question quits a run. With no run under way, there's no need to ask.
  claim result
    == if (old self).is_run_under_way() {
      old @mode is :asking and command is :confirm
    } else {
      command is :quit
    }

  // The question comes at a request to quit, and stays until the player goes on.
  claim (@mode is :asking)
    == if old @mode is :asking {
      command is not :pause | :proceed
    } else {
      command is :quit and (old self).is_run_under_way()
    }

  // Going on ends any pause too.
  claim if old @mode is :asking { @mode is not :paused }

  // Asking changes nothing else, and a yes changes nothing at all.
  claim if command is :quit { identical(self, App { ..old self, mode: @mode }) }
  claim if command is :confirm { identical(self, old self) }

  // A run begins at the first move or call, and no key leads from it to where one Q would quit.
  claim @is_run_under_way()
    == ((old self).is_run_under_way()
      or (command is :steer(_) | :call(_)
        and old @mode is :playing
        and (old self).game?.stage == some(:roosting)))

  // No key costs a bat any energy once it has escaped, and until then, only a call can.
  claim if (old self).game?.stage is some(:escaped) { @energy() >= (old self).energy() }
  claim if (old self).game?.stage is some(:roosting | :flying) and command is not :call(_) {
    @energy() == (old self).energy()
  }

  // The bat arrives in the next cave with what it had at the exit. A run starts with 25 seconds.
  claim if command is :proceed and old @mode is not :asking {
    match (old self).game?.stage {
      some(:escaped) => @depth == old @depth + 1
        and any level: Level { identical(@game, some(Game.new(level, (old self).energy()))) }
      none | some(:starved | :caught) => @depth == 1 and @energy() == 25 * ticks_per_second
      some(:roosting | :flying) => identical(@game, old @game)
    }
  }

  if @mode is :asking {
    if command is :pause | :proceed { @mode = :playing }
    return command is :confirm
  }

  match command {
    :steer(way) => @steer(way)
    :call(call) => @call(call)
    :proceed => @proceed(width, height)
    :pause => @toggle_pause()
    // Q is next to W and A, so it mustn't end a run by itself.
    :quit => if @is_run_under_way() { @mode = :asking } else { return true }
    :confirm => {}
  }

  false
}

// Goes on from whatever the game is waiting at.
fn App.proceed(edit self, width: Size, height: Size) {
  @mode = :playing
  current = @game else return @start_run(width, height)
  match current.stage {
    :roosting | :flying => {}
    :escaped => {
      @moths_in_earlier_caves += current.moths_eaten
      @enter(@depth + 1, width, height, current.bat.energy)
    }
    :starved | :caught => @start_run(width, height)
  }
}

fn App.start_run(edit self, width: Size, height: Size) {
  proved require @mode is :playing

  if @seed is :given(number) { @generators = Generators.new(number) }
  @moths_in_earlier_caves = 0
  @enter(1, width, height, bat.starting_energy)
}

fn App.enter(edit self, depth: Depth, width: Size, height: Size, energy: Energy) {
  proved require @mode is :playing

  @depth = depth
  @game = Game.new(Level.new(width, height, depth, edit @generators.caves), energy)
}

fn App.toggle_pause(edit self) {
  @mode = if @is_time_passing() { :paused } else { :playing }
}

fn App.steer(edit self, way: Direction) {
  if @mode is :playing and edit @game is some(current) { current.steer(way) }
}

fn App.call(edit self, call: Call) {
  if @mode is :playing and edit @game is some(current) { current.call(call) }
}

pub fn App.tick(edit self) {
  // Time neither asks the question nor answers it, and only ends a run if the bat starves or is
  // caught.
  claim @mode == old @mode
  claim @is_run_under_way()
    == ((old self).is_run_under_way() and @game?.stage is not some(:starved | :caught))

  // Waiting costs no energy, whether at the exit, at the start of a cave or in a pause.
  claim if not (old self).is_time_passing() {
    not @is_time_passing() and @energy() == (old self).energy()
  }

  if @mode is :playing and edit @game is some(current) { current.tick(edit @generators.moths) }
}
