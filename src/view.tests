import extra/tui { Frame }
import ./geometry { Point }
import ./player { Player, cave_2_notice, escape_notice, player_leaving, player_near_owl, question }
import ./sound { Call }

// Keys.

test "Enter starts a cave that fills the screen above the status line" {
  var player = Player {}
  expect player.sees("Press Enter")
  player.press("\r")
  expect (player.game().cave.width, player.game().cave.height) == (80, 46)
  expect player.sees("energy 25s") and player.sees("cave 1")
}

test "the arrows and WASD steer, and the bat flies on by itself" {
  (key, dx, dy) = each(
    ("\x1b[A", 0, -1),
    ("\x1b[B", 0, 1),
    ("\x1b[C", 1, 0),
    ("\x1b[D", -1, 0),
    ("w", 0, -1),
    ("s", 0, 1),
    ("D", 1, 0),
    ("a", -1, 0),
  )
  var player = Player {}
  player.press("\r")
  start = player.game().bat.at
  player.press(key)
  player.wait(8)
  expect player.game().bat.at == start.offset(2 * dx, 2 * dy)
}

test "Space cries, and C or K clicks" {
  (key, call) = each((" ", Call.cry), ("c", Call.click), ("k", Call.click))
  var player = Player {}
  player.press("\r{key}")
  expect player.game().rings.map(ring => ring.call) == [call]
}

test "P stops the clock" {
  var player = Player {}
  player.press("\rcp")
  player.wait(60)
  expect player.sees("Paused") and player.sees("energy 25s")
  player.press("p")
  player.wait(60)
  expect not player.sees("Paused") and player.sees("energy 23s")
}

test "P does nothing before the first move or call, and Enter ends a later pause" {
  var player = Player {}
  player.press("\r")
  opening = player.frame().runs()
  player.press("p")
  expect player.frame().runs() == opening and player.sees("Cave 1. Press Space")
  player.press("c")
  player.wait(5)
  before = player.game()
  player.press("p")
  expect player.sees("Paused")
  player.press("\r")
  expect not player.sees("Paused") and player.game() == before
  player.wait(3)
  expect player.game().bat.energy == before.bat.energy - 3
}

test "a starved bat is told so, and only Enter starts over" {
  var player = Player {}
  player.press("\rc")
  player.wait(750)
  player.press(" cwp")
  expect player.sees("Too hungry")
  player.press("\r")
  expect player.sees("energy 25s")
}

type Action = press(Pressed) | wait | resize(Extent, Extent)
type Pressed = Int where 0 <= it < 8
type Extent = Int where 0 <= it <= 100

test "no keys or resizing upset a cave" (actions: List<Action>) {
  var player = Player {}
  player.press("\r")
  exit = player.game().exit
  for action in actions.first_items(30) {
    match action {
      :press(key) => player.press(["w", "a", "s", "d", " ", "c", "p", "\r"][key])
      :wait => player.wait(3)
      :resize(columns, rows) => player.session.resize((columns, rows))
    }

    expect player.frame().rows <= 100 and player.game().exit == exit
  }
}

// The cave on the screen.

test "the first flight in README.md goes as it's shown there" {
  var player = Player {}
  player.press("\r")
  expect player.sees("Cave 1. Press Space to cry out, and an arrow to fly.")
  player.press(" ")
  player.wait(45)
  expect player.frame().text().lines().map(line => Text(line.trim_end())).join("\n") == """

                      ▄▄▄▄▄▀▀




                   ▄
                   ▀ ж   ▀
                         ▀
                        ▀▄
                         ▀▄
                          ▀
             ▄▄▄▄▀        ▀
           ▄▀             ▀▄
     ▄▀▀▀▀▀                 ▀▀▄
    ▀                         ▀                     ▀
    ▀                         ▀▀▀▀         ▄▄
     ▀          ▄▄▄                        ▀▀
      ▀▄
        ▀▄
         ▀               ▀▄▄▄▀▀▀
         ▀               ▄▀             ▄       ж  ▄▄
          ▀▄▄▄▄▄▄▄▄▄▄▄▄▄▀                  ▀▀  ▄▄▄▄▀
     energy 23s ━━━━━━━─────  cave 1  ж 0  exit →  Space cry  C click  P pause
    """
}

test "in mid-flight, the screen above the status line has the cave's picture and nothing else" {
  var player = Player {}
  player.press("\r")
  size = each((80, 24), (40, 12))
  player.session.resize(size)
  player.press(" d")
  for _ in 0..10 {
    player.wait(4)
    var cave_only = Frame.new((size.0, size.1 - 1))
    picture.draw(edit cave_only, player.game(), :true_color)
    expect player.frame().runs()[..size.1 - 1] == cave_only.runs()
  }
}

test "a second cry doesn't show a moth where the first one did" {
  var player = Player {}
  player.press("\r")
  for cry in 1..=2 {
    player.press(" ")
    player.wait(45)
    expect (player.frame().text().lines()[21].char_list().get(44) == some('ж')) == (cry == 1)
    player.wait(105)
  }
}

// Starting over.

test "after starting over with a seed, the same keys scatter the moths to the same places" {
  var player = Player {}, screens = List<Text>()
  for _ in 0..2 {
    player.press("\r ")
    while player.app.is_time_passing() { player.app.tick() }
    screens.push(player.frame().text())
  }

  expect screens[0].lines()[20].char_list()[47] == 'ж' and screens[1] == screens[0]
}

test "starting over on a larger terminal gives the cave 1 that a fresh start there does" {
  var player = Player {}, fresh = Player {}
  player.press("\r")
  player.starve()
  player.session.resize((100, 30))
  player.press("\r")
  fresh.session.resize((100, 30))
  fresh.press("\r")
  expect player.game() == fresh.game() and player.game().exit == Point { x: 96, y: 9 }
}

// Energy from cave to cave.

test "a bat lasts just as long as the energy that it carried over, and then starts over with 25s" {
  (depth, ticks, shown) = each((1, 420, "energy 14s"), (2, 585, "energy 20s"))
  var player = player_leaving(depth, ticks)
  expect player.sees(shown)
  player.press("\r")
  expect player.sees(shown) and player.status().contains("cave {depth + 1}")

  // Steering one way and then back makes the bat hover.
  player.press("da")
  player.wait(ticks - 1)
  expect player.app.is_time_passing()
  player.wait(1)
  expect player.sees("Too hungry")
  player.press("\r")
  expect player.sees("energy 25s") and player.sees("cave 1") and player.game().bat.energy == 750
}

test "waiting at the exit, at the next cave's start or at the question costs no energy" {
  var player = player_leaving(1, 16 * 30)
  player.wait(300)
  player.press("\r")
  player.wait(300)
  player.press("q")
  expect player.is_asked()
  player.press("p")
  expect player.sees(cave_2_notice) and player.sees("energy 16s")
  expect player.game().bat.energy == 16 * 30
}

// Owls.

type Hue = red | gray

// The hue of each place where the screen has this text.
fn Player.hues_of(edit self, text: Str) -> List<Hue> {
  @frame().runs().flat_map(row => row.filter(run => run.text.contains(text))).map(run => {
    :rgb(r, g, b) = run.style.color else panic("it has the terminal's own color")
    expect (r == g and g == b) or r > 3 * Int(max(g, b))
    if r == g { Hue.gray } else { Hue.red }
  })
}

test "a red owl and a warning show when a click gets there, and the warning goes at the strike" {
  var player = player_near_owl()
  player.press("c")
  player.wait(9)
  expect not player.sees("Ö") and not player.sees("Owl!") and player.sees("P pause")
  player.wait(1)
  expect player.hues_of("Ö") == [:red] and player.hues_of("Owl!") == [:red]
  expect player.status().trim() == "energy 20s ━━━━━━──────  cave 2  ж 0  exit →  Owl!"
  player.wait(37)
  expect player.sees("Owl!") and player.sees("energy 19s")
  player.wait(1)
  expect not player.sees("Owl!") and player.sees("energy 11s") and player.sees("P pause")
  expect player.hues_of("▄").has(:red) or player.hues_of("▀").has(:red)
}

test "a cry turns the owl gray and ends the warning, and clicks only wake it once its daze is over" {
  var player = player_near_owl()
  perch = player.game().owls[0].at
  player.press("c")
  player.wait(15)
  player.press(" ")
  player.wait(10)
  expect player.hues_of("Ö") == [:gray] and not player.sees("Owl!")
  player.wait(50)
  player.press("c")
  player.wait(10)
  expect player.hues_of("Ö") == [:gray] and not player.sees("Owl!")
  expect player.game().glimmers.echoes[perch].age == 0
  player.wait(110)
  player.press("c")
  player.wait(10)
  expect player.hues_of("Ö") == [:red] and player.sees("Owl!") and player.game().owls[0].at == perch
}

test "an owl stops for the question or a pause, and then flies on and ends the run" {
  var player = player_near_owl(180)
  perch = player.game().owls[0].at
  player.press("c")
  player.wait(40)
  before = player.game()
  expect before.owls[0].at == perch.offset(-3, 0)
  player.press(each("q", "p"))
  player.wait(300)
  player.press("p")
  expect player.game() == before
  player.wait(8)
  expect player.sees("An owl got you. Press Enter to start over, or Q to quit.")
  expect player.hues_of("Ö") == [:gray]

  // The room's ceiling is in the lower halves of a row.
  expect player.sees("▄".repeat(80))
  player.press("q")
  expect player.session.has_quit()
}

test "the warning goes when the flight ends, though the owl was still hunting" {
  var player = player_near_owl(20)
  player.press("c")
  player.wait(20)
  expect player.sees("Too hungry") and player.hues_of("Ö") == [:red] and not player.sees("Owl!")
}

// Quitting.

fn Player.is_asked(edit self) -> Bool { @sees(question) and not @session.has_quit() }

// The parts of a run.
type Scene = clicked | moved | paused | escaped | waiting_in_cave_2 | flying_in_cave_2

fn player_at(scene: Scene) -> Player {
  var player = Player {}
  if scene is :escaped | :waiting_in_cave_2 | :flying_in_cave_2 { player.escape() }
  player.press(match scene {
    :clicked => "\rc"
    :moved => "\rd"
    :paused => "\r p"
    :escaped => ""
    :waiting_in_cave_2 => "\r"
    :flying_in_cave_2 => "\r d"
  })

  player.wait(5)
  player
}

test "during a run, Q and Esc only ask, however often they're pressed, and Y quits" {
  var player = player_at(each(Scene.all))
  (quit, yes) = each(("q", "y"), ("Q", "Y"), ("\x1b", "y"))
  for key in [quit, "q", "q", "q", "q", "\x1b"] {
    player.press(key)
    expect player.is_asked()
  }

  player.press(yes)
  expect player.session.has_quit()
}

test "the question takes the place of any notice, and the rest of the screen stays" {
  var player = player_at(each(Scene.all))
  status = player.frame().runs()[23]
  var cave_only = Frame.new((80, 23))
  picture.draw(edit cave_only, player.game(), :true_color)
  player.press("q")
  frame = player.frame()
  row = frame.text().lines().find_where(line => line.contains(question))
    else panic("it isn't there")
  cave_only.put(20, row, " {question} ", tui.Style {
    color: :rgb(200, 200, 200),
    background: :rgb(0, 0, 0),
  })

  expect frame.runs()[..23] == cave_only.runs() and frame.runs()[23] == status
}

test "after the question, a ring grows on from where it was, and the wait has cost nothing" {
  var player = Player {}, unasked = Player {}
  player.press("\r ")
  player.wait(10)
  before = player.game()
  player.press("q")
  screen = player.frame().runs()
  player.wait(300)
  player.press("w c")
  expect player.is_asked() and player.frame().runs() == screen
  player.press("p")
  expect player.game() == before and before.rings.map(ring => ring.radius) == [10]
  player.wait(1)
  expect player.game().rings.map(ring => ring.radius) == [11]
  expect player.game().bat.heading is none and player.game().bat.energy == before.bat.energy - 1

  // The moths even flee the same way.
  player.wait(49)
  unasked.press("\r ")
  unasked.wait(60)
  expect player.game() == unasked.game()
}

test "no other key answers the question, or changes anything behind it" {
  var player = player_at(each(Scene.all))
  before = player.game()
  player.press("q")
  screen = player.frame().runs()
  for byte in 0..128 {
    if "yYpP\r\x03".has(u8(byte)) { continue }
    player.press("{Char(u8(byte))}")
    expect player.is_asked()
  }

  // These are the arrows, Alt-Y and a pasted y.
  player.press("\x1b[A\x1b[B\x1b[C\x1b[D\x1by\x1b[200~y\x1b[201~")
  player.wait(5)
  expect player.is_asked() and player.frame().runs() == screen and player.game() == before
}

test "Ctrl-Z can suspend the program, but not while the question shows" {
  var player = player_at(:clicked), was_passed_on = false
  is_asking = each(false, true)
  if is_asking { player.press("q") }
  player.session.send_keys("\x1a")
  _ = player.session.render((edit provider) => with ui.View = edit provider {
    show(edit player.app, :true_color, is_screen_stuck: false)
    if ui.is_pressed(:char('z'), mods: :ctrl) { was_passed_on = true }
  })

  expect was_passed_on == not is_asking
}

test "P or Enter only takes the question away" {
  scene = each(Scene.all)
  var player = player_at(scene)
  before = player.game()
  player.press("q{each("p", "P", "\r")}")
  expect not player.sees("Quit?") and not player.sees("Paused") and player.game() == before
  expect player.app.is_time_passing() == (scene is not :escaped | :waiting_in_cave_2)
}

test "after an escape, one Enter answers the question, and the next begins cave 2" {
  var player = player_at(:escaped)
  player.press("q")
  expect player.is_asked() and not player.sees("You found")
  player.press("\r")
  expect player.sees(escape_notice)
  player.press("\r")
  expect player.sees(cave_2_notice)
}

test "a bat that was waiting still waits after the question" {
  var player = player_at(:waiting_in_cave_2)
  energy = player.game().bat.energy
  player.press("qp")
  expect player.sees(cave_2_notice)
  player.wait(150)
  expect player.sees(cave_2_notice) and player.game().bat.energy == energy
}

test "Y does nothing without the question, and going on ends a pause too" {
  var player = player_at(:moved)
  before = player.game()
  player.press("y")
  expect player.app.is_time_passing() and player.game() == before
  player.press("py")
  expect player.sees("Paused") and not player.session.has_quit()
  player.press("q")
  expect player.is_asked() and not player.sees("Paused")
  player.press("p")
  player.wait(3)
  expect player.game().bat.energy == before.bat.energy - 3
}

// The times when no run is under way.
type Lull = title | first_wait | starved | starved_in_cave_2 | started_over

test "when no run is under way, Y does nothing, and one Q or Esc quits" {
  var player = Player {}
  lull = each(Lull.all)
  if lull is :starved_in_cave_2 | :started_over { player.escape() }
  if lull is not :title { player.press("\r") }
  if lull is :starved | :starved_in_cave_2 | :started_over { player.starve() }
  if lull is :started_over { player.press("\r") }

  screen = player.frame().runs()
  player.press("y")
  expect not player.session.has_quit() and player.frame().runs() == screen
  player.press(each("q", "Q", "\x1b"))
  expect player.session.has_quit()
}
