// bat [--seed N]
//
// Bat in a Black Cave: a game that's played by echoes, on the whole terminal.
import cli
import colors { ColorSupport }
import io
import screen_io { ScreenIo }
import terminal
import extra/term_ui as ui
import ./app { App }
import ./backlog { Backlog, Unsent, ViaBacklog }
import ./view

// Fly a bat through black caves, by the echoes of its calls.
data Options {
  seed: u64?,  // dig the same caves in every run, on a terminal of the same size
}

Options is cli.Cli { seed as "--seed N" }

// How long the program has to finish after a signal such as SIGTERM.
const time_to_stop = 5s

fn run_view(edit app: App, palette: ColorSupport) -> ui.Ending {
  ui.run(
    edit app,
    ui.Options { uses_mouse: false },
    (edit draft, edit provider) => with ui.View = edit provider {
      view.show(edit draft, palette, backlog.is_screen_stuck())
    },
  )
}

// Takes over the terminal, runs the view until it ends, and then puts the terminal back.
fn run_on_screen(edit app: App) -> ui.Ending {
  palette = terminal.palette(:output)
  (ending, received) = terminal.full_screen(time_to_stop, screen => {
    with ScreenIo = screen.io(), Backlog = Unsent.new() {
      backlog.send_during(() => with ScreenIo = ViaBacklog {} { run_view(edit app, palette) })
    }
  })

  // If a signal stopped the program, it exits by that signal once main has returned.
  if received is some(signal) { Signals.exit_with_signal(signal) }
  ending
}

fn main() -> u8 {
  options = cli.read<Options>("bat") catch e { return cli.report(e) }
  var app = App.new(match options.seed {
    some(number) => :given(number)
    none => :random(Random.bytes(8).load_le64(0))
  })

  ending = run_on_screen(edit app) catch e {
    return io.report(1, "bat: can't use the terminal: {e}")
  }

  match ending {
    :quit => 0
    :interrupted => 130  // as a shell reports Ctrl-C
  }
}
