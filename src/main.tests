// These tests run the real main on a fake terminal. Time is simulated, so waiting takes no time.
import sockets { FakeSignals }
import system { FakeEnv, FakeLog, FakeStdin, FakeStdout }
import tasks
import unix { FakeTerminal }
import extra/tui

with Env = FakeEnv.new(),
  Log = FakeLog.new(),
  Signals = FakeSignals.new(),
  Stdin = FakeStdin { input: [], stays_open: true },
  Stdout, Console = FakeStdout.new(),
  Terminal = FakeTerminal.new()

test "Q and then Y quits a run, and the terminal is put back" {
  // If the y were lost, the program would rightly keep running.
  run_as_written()
  Stdin.after(1s, "\rc")
  Stdin.after(2s, "qqqqq\x1b")
  Stdin.after(3s, "y")
  began = Clock.monotonic()
  expect main() == 0 and Terminal.mode is :normal
  expect Clock.monotonic() - began >= 3s
  expect Stdout.out.contains("energy") and Stdout.out.contains("Quit?")
}

test "one Q quits when no run is under way" {
  run_as_written()
  Stdin.after(1s, each("q", "\rq"))
  expect main() == 0 and Terminal.mode is :normal
}

test "Ctrl-C isn't a success" {
  run_as_written()

  // These lead to the title, a wait, a flight, a pause and the question.
  Stdin.after(1s, each("", "\r", "\rc", "\rcp", "\rcq"))
  Stdin.after(2s, "\x03")
  expect main() == 130
}

test "the terminal is put back after SIGTERM" {
  run_as_written()  // If the signal were lost, the program would rightly keep running.
  Signals.after(1s, :term)
  _ = main()
  expect Terminal.mode is :normal and Signals.exit_signal == :term
}

test "it says so if there's no terminal" {
  Terminal.attached = false
  expect main() == 1 and Log.lines.any(line => line.contains("can't use the terminal"))
}

test "a bad seed is refused, before the screen is taken over" {
  (seed, message) = each(
    ("x", "bat: --seed has to be an integer (see --help)"),
    ("-1", "bat: --seed is out of range (see --help)"),
  )
  Env.arguments = ["--seed", seed]
  expect main() == 2 and Log.lines == [message]
  expect not Terminal.has_set_mode and Stdout.out.is_empty()
}

// The way to a terminal, which takes no output from the start of each stall to its end, and takes
// `lag` over any other write.
type Link { opened: MonotonicTime, stalls: List<(Duration, Duration)>, lag: Duration }

fn Link.new(stalls: [(Duration, Duration)] = [], lag: Duration = 0s) -> Link {
  Link { opened: Clock.monotonic(), stalls, lag }
}

Link is Stdout {
  forward write, flush

  fn write_unbuffered(self, data: [u8], more_ms: Int) -> Stdout.write_unbuffered {
    now = Clock.monotonic() - @opened
    stall = @stalls.first_where(((start, end)) => start <= now < end)
    _ = tasks.sleep(if stall is some((_, end)) { end - now } else { @lag })
    Stdout.write_unbuffered(data, more_ms)
  }
}

// Runs main, and returns what the terminal shows at each of these times. Then it presses Ctrl-C.
fn screens_at(times: [Duration], link: Link) -> List<Text> {
  Stdin.after(times[times.size - 1] + 1s, "\x03")
  (exit_code, screens) = tasks.all(
    () => with Stdout = link { main() },
    () => times.map(time => {
      _ = tasks.sleep(link.opened + time - Clock.monotonic())
      var pane = tui.Pane.new(80, 24, 0)
      _ = pane.push(Stdout.out)
      pane.frame(0).text()
    }),
  )

  expect exit_code == 130
  screens
}

fn seconds_left(screen: Str) -> Int {
  (_, some(rest)) = screen.cut_text("energy") else panic("it has no status line")
  rest.cut('s').0.trim().to_int() else panic("it shows no energy")
}

test "P, Q or Esc stops the flight in time, though the screen is stuck for 30 seconds" {
  run_as_written()
  (key, notice) = each(("p", "Paused"), ("q", "Quit?"), ("\x1b", "Quit?"))
  Env.arguments = ["--seed", "3"]
  Stdin.after(1s, "\r ")
  Stdin.after(3100ms, key)
  Stdin.after(33s, "p")
  screens = screens_at([32s, 36s], Link([(1100ms, 31100ms)]))
  expect screens[0].contains(notice) and seconds_left(screens[0]) >= 21

  // The flight then goes on at its usual pace.
  expect seconds_left(screens[1]) == seconds_left(screens[0]) - 3
}

type Millis = Int where 0 <= it <= 3000
type Stop = p | q | escape

table Fidget | keys: Str {
  escape     | "\x1b"
  quit       | "q"
  letter     | "d"
  arrow      | "\x1b[A"
  cry        | " "
}

test "however the screen stalls or lags, a flight ends within a second of the key that stops it" (
  stalls: [(Millis, Millis); 3],
  lag: Millis?,
  flown: Millis,
  stop: Stop,
  fidgets: [Fidget?; 3],
) {
  run_as_written()
  Env.arguments = ["--seed", "3"]
  (Terminal.columns, Terminal.rows) = (44, 4)  // A small screen is quick to draw.
  Stdin.after(1s, "\r")
  for at in 0..=flown by 400 { Stdin.after(1s + at * 1ms, "c") }
  stopped = 1001ms + flown * 1ms
  Stdin.after(stopped, match stop {
    :p => "p"
    :q => "q"
    :escape => "\x1b"
  })

  // A player who sees nothing happen tries other keys. None of these means to go on.
  for i, fidget in fidgets {
    if fidget is some(tried) { Stdin.after(stopped + (i + 1) * 200ms, tried.keys) }
  }

  link = Link(
    stalls.map(((start, length)) => (1s + start * 1ms, 1s + (start + 3 * length) * 1ms)),
    (lag else 0) * 1ms,
  )

  screen = screens_at([60s], link)[0]
  expect screen.contains("Paused") or screen.contains("Quit?")
  expect seconds_left(screen) >= (25_000 - flown - 1000).ceil_div(1000)
}

test "a slow screen doesn't keep keys waiting, and Esc isn't taken for Alt with the next key" {
  run_as_written()
  Stdin.after(1s, "\rc")
  Stdin.after(2s, "\x1b")
  Stdin.after(3s, each(Fidget.all).keys)
  screen = screens_at([8s], each(Link([(1100ms, 5s)]), Link(lag: 1400ms)))[0]
  expect screen.contains("Quit?") and seconds_left(screen) >= 23
}

test "a key gets through, though each frame takes about a tick to send, or several" {
  run_as_written()
  Stdin.after(1s, "\r ")
  Stdin.after(1300ms, each("q", "\x1b"))
  screen = screens_at([6s], Link(lag: each(10ms, 30ms, 34ms, 50ms, 70ms, 100ms, 600ms)))[0]
  expect screen.contains("Quit?") and seconds_left(screen) >= 23
}

test "starting over brings the same cave with --seed, and a new one without" {
  run_as_written()
  has_seed = each(false, true)
  if has_seed { Env.arguments = ["--seed", "3"] }
  for start in [1s, 31s, 61s] { Stdin.after(start, "\rc") }

  // The whole cave is shown once the bat has starved.
  screens = screens_at([30s, 60s, 90s], Link())
  expect screens.all(screen => screen.contains("Too hungry"))
  expect Set.of(screens).size == if has_seed { 1 } else { 3 }
}
