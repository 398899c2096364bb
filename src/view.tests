// A Session runs the view with no terminal.
import extra/tui { Frame }
import ./game { Game }
import ./sound { Call }

type Player { app: App = App.new(3), session: ui.Session = ui.Session.new((80, 24)) }

fn Player.frame(edit self) -> Frame {
  @session.render((edit provider) => with ui.View = edit provider { show(edit @app, :smooth) })
}

fn Player.press(edit self, keys: Str) {
  _ = @frame()
  @session.send_keys(keys)
  _ = @frame()
}

fn Player.wait(edit self, ticks: Int) {
  for _ in 0..ticks {
    @session.advance(1s / 30)
    _ = @frame()
  }
}

fn Player.sees(edit self, text: Str) -> Bool { @frame().text().contains(text) }

fn Player.game(self) -> Game { @app.game else panic("it's at the title") }

test "Enter starts a cave that fills the screen above the status line" {
  var player = Player {}
  expect player.sees("Press Enter")
  player.press("\r")
  expect (player.game().cave.width, player.game().cave.height) == (80, 46)
  expect player.sees("energy 25s") and player.sees("cave 1")
}

test "the arrows and WASD steer, and the bat flies on by itself" {
  (key, dx, dy) = each(
    ("\x1b[A", 0, -1),
    ("\x1b[B", 0, 1),
    ("\x1b[C", 1, 0),
    ("\x1b[D", -1, 0),
    ("w", 0, -1),
    ("s", 0, 1),
    ("D", 1, 0),
    ("a", -1, 0),
  )
  var player = Player {}
  player.press("\r")
  start = player.game().bat.at
  player.press(key)
  player.wait(8)
  expect player.game().bat.at == start.offset(2 * dx, 2 * dy)
}

test "Space cries, and C or K clicks" {
  (key, call) = each((" ", Call.cry), ("c", Call.click), ("k", Call.click))
  var player = Player {}
  player.press("\r{key}")
  expect player.game().rings.map(ring => ring.call) == [call]
}

test "P stops the clock" {
  var player = Player {}
  player.press("\rcp")
  player.wait(60)
  expect player.sees("Paused") and player.sees("energy 25s")
  player.press("p")
  player.wait(60)
  expect not player.sees("Paused") and player.sees("energy 23s")
}

test "a starved bat is told so, and only Enter starts over" {
  var player = Player {}
  player.press("\rc")
  player.wait(750)
  player.press(" cwp")
  expect player.sees("Too hungry")
  player.press("\r")
  expect player.sees("energy 25s")
}

type Action = press(Pressed) | wait | resize(Extent, Extent)
type Pressed = Int where 0 <= it < 8
type Extent = Int where 0 <= it <= 100

test "no keys or resizing upset a cave" (actions: List<Action>) {
  var player = Player {}
  player.press("\r")
  exit = player.game().exit
  for action in actions.first_items(30) {
    match action {
      :press(key) => player.press(["w", "a", "s", "d", " ", "c", "p", "\r"][key])
      :wait => player.wait(3)
      :resize(columns, rows) => player.session.resize((columns, rows))
    }

    expect player.frame().rows <= 100 and player.game().exit == exit
  }
}

test "a stray Q in mid-flight only pauses" {
  var player = Player {}
  player.press("\rcq")
  expect player.sees("Paused") and not player.session.has_quit()
  player.press("q")
  expect player.session.has_quit()
}

test "the title explains the calls, and keeps its prompt on a short screen" {
  var player = Player {}
  expect player.sees("scatter the moths") and player.sees("sneak up")
  player.session.resize((40, 5))
  expect player.sees("Press Enter")
}

test "the arrow points to the exit, and the first hint goes at the first call" {
  var player = Player {}
  player.press("\r")
  expect player.game().exit.x > player.game().bat.at.x + 40
  expect (player.sees("exit →") or player.sees("exit ↗")) and player.sees("Press Space")
  player.press(" ")
  expect not player.sees("Press Space")
}

test "a second cry doesn't show a moth where the first one did" {
  var player = Player {}
  player.press("\r")
  for cry in 1..=2 {
    player.press(" ")
    player.wait(45)
    expect (player.frame().text().lines()[21].char_list().get(44) == some('ж')) == (cry == 1)
    player.wait(105)
  }
}

test "in mid-flight, the screen above the status line has the cave's picture and nothing else" {
  var player = Player {}
  player.press("\r")
  size = each((80, 24), (40, 12))
  player.session.resize(size)
  player.press(" d")
  for _ in 0..10 {
    player.wait(4)
    var cave_only = Frame.new((size.0, size.1 - 1))
    picture.draw(edit cave_only, player.game(), :smooth)
    expect player.frame().runs()[..size.1 - 1] == cave_only.runs()
  }
}
