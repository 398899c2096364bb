// A player for tests, who presses keys and reads the screen. A Session runs the view with no
// terminal.
import extra/term_ui as ui
import extra/tui { Frame }
import ./app { App, app_with, leave_with }
import ./flights { fly, route_of }
import ./game { Game, from_bat, game_in_room }
import ./view

pub const question = "Quit? Press Y to quit, or P to go on."
pub const escape_notice = "You found the way on! Press Enter for cave 2."
pub const cave_2_notice = "Cave 2. Owls hunt by your clicks. Press Space to daze them."

pub data Player { app: App = App.new(:given(3)), session: ui.Session = ui.Session.new((80, 24)) }

pub fn Player.frame(edit self) -> Frame {
  @session.render((edit provider) => with ui.View = edit provider {
    view.show(edit @app, :true_color, is_screen_stuck: false)
  })
}

pub fn Player.press(edit self, keys: Str) {
  _ = @frame()
  @session.send_keys(keys)
  _ = @frame()
}

pub fn Player.wait(edit self, ticks: Int) {
  for _ in 0..ticks {
    @session.advance(1s / 30)
    _ = @frame()
  }
}

pub fn Player.sees(edit self, text: Str) -> Bool { @frame().text().contains(text) }

// The rows that aren't blank, without their margins.
pub fn Player.rows(edit self) -> List<Text> {
  @frame().text().lines().map(line => Text(line.trim())).filter(line => not line.is_empty())
}

pub fn Player.status(edit self) -> Text { @frame().text().lines().last() else panic("it's blank") }

pub fn Player.game(self) -> Game { @app.game else panic("it's at the title") }

// Flies the route that was planned for the first cave. The app is driven directly, since drawing
// every tick would be slow.
pub fn Player.escape(edit self) {
  @press("\r")
  fly(edit @app, route_of(3, 1))
  expect @sees(escape_notice)
}

pub fn Player.starve(edit self) {
  @press("c")
  while @app.is_time_passing() { @app.tick() }
  expect @sees("Too hungry")
}

// A player who has just left this cave, and each one before it, with this much energy.
pub fn player_leaving(depth: Int, energy: Int) -> Player {
  var player = Player {}
  for _ in 0..depth {
    player.press("\r")
    leave_with(edit player.app, energy)
  }

  player
}

// A player whose bat is 10 cells from a sleeping owl.
pub fn player_near_owl(energy: Int = 600) -> Player {
  Player { app: app_with(game_in_room(energy: energy, owls: [from_bat(10, 0)])) }
}
