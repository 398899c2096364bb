// Keeps a terminal that's slow to take output from holding up the keys.
//
// term_ui reads no key while it waits for a draw, though its timers go on. So here a task of its
// own does the waiting, and each draw only joins a backlog.
import screen_io { ScreenIo }
import tasks

const changed = tasks.Notify.new()

pub shared port Backlog = Unsent { count, oldest, add, drop_oldest }

// A draw stays here until the terminal has taken all of it.
pub type Unsent { draws: Deque<Text> = Deque() }

pub fn Unsent.new() -> Unsent { Unsent {} }

fn Unsent.count(self) -> Size { @draws.size }

fn Unsent.oldest(self) -> Text? { @draws.first() }

fn Unsent.add(edit self, text: Str) {
  if text.is_empty() { return }
  @draws.push_back(text)
  changed.wake_all()
}

fn Unsent.drop_oldest(edit self) {
  _ = @draws.pop_front()
  changed.wake_all()
}

// Whether a draw is waiting behind the one that's on its way.
pub fn is_screen_stuck() -> Bool { Backlog.count() > 1 }

pub data ViaBacklog {}

pub ViaBacklog is ScreenIo {
  forward size, palette, is_full_screen, hold, release, read, wait_for_resize

  fn draw(self, text: Str) -> ScreenIo.draw {
    Backlog.add(text)
    :done
  }

  fn write(self, text: Str) { Backlog.add(text) }

  // The shell mustn't get the terminal until term_ui's modes have been turned off.
  fn suspend(self) -> ScreenIo.suspend {
    if not changed.wait_until(forever, () => Backlog.count() == 0) { return :canceled }
    ScreenIo.suspend()
  }
}

// Sends the backlog to the terminal while `f` runs, and then whatever is left of it.
pub fn send_during<R>(f: fn() -> R) -> R {
  result = tasks.cancel_when(f, () => {
    while changed.wait_for_item(() => Backlog.oldest()) is :ok(text)
        and ScreenIo.draw(text) is :done {
      Backlog.drop_oldest()
    }
  })

  while Backlog.oldest() is some(text) {
    ScreenIo.write(text)
    Backlog.drop_oldest()
  }

  result
}
