// What the screen shows, and what each key does.
import colors { ColorSupport }
import extra/term_ui as ui
import extra/tui { Key }
import ./app { App, Command }
import ./picture
import ./signs
import ./tempo { ticks_per_second }

table command_for(key: Key) -> Command? {
  :up or :char('w' | 'W')      => :steer(:up)
  :down or :char('s' | 'S')    => :steer(:down)
  :left or :char('a' | 'A')    => :steer(:left)
  :right or :char('d' | 'D')   => :steer(:right)
  :char(' ')                   => :call(:cry)
  :char('c' | 'C' | 'k' | 'K') => :call(:click)
  :enter                       => :proceed
  :char('p' | 'P')             => :pause
  :escape or :char('q' | 'Q')  => :quit
  :char('y' | 'Y')             => :confirm
  else                         => none
}

// This runs again after every key or timer, so the state only changes inside a handler.
pub fn show(edit app: App, palette: ColorSupport, is_screen_stuck: Bool) {
  ui.with_size((columns, rows) => {
    ui.intercept_keys(event => {
      // Of the keys that term_ui acts on, such as Ctrl-Z, only Ctrl-C gets past the question.
      if event is :key(:char('c'), :ctrl) { return false }
      :key(key, :plain) = event else return app.mode is :asking
      command = command_for(key) else return false
      if app.obey(command, columns, 2 * rows) { ui.quit() }
      true
    })

    ui.canvas((edit frame) => {
      if app.game is some(current) { picture.draw(edit frame, current, palette) }
      signs.draw_notice(edit frame, app)
    })
  })

  ui.canvas(height: :fixed(1), (edit frame) => signs.draw_status(edit frame, app))

  // The bat doesn't fly on unseen.
  if app.is_time_passing() and ui.every("tick", 1s / ticks_per_second) and not is_screen_stuck {
    app.tick()
  }
}
