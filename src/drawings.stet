// Keeps track of whether the terminal has taken what's been drawn. If it stops taking output, as
// over a stalled connection, term_ui only holds its timers for half a second, and then carries on
// without drawing. It reads no keys until the drawing has been taken, and then gets them all at
// once.
import screen_io { ScreenIo }
import tasks

// A freeze is long if it holds up one drawing for this long.
const long_freeze_time = 1s

// Keys that have piled up come with no gap between them. Even a key that's held has a longer one.
const gap_in_typing = 5ms

// How the terminal is keeping up.
pub data Lag {
  // It hasn't taken the last drawing.
  is_behind: Bool = false,
  // How many it has come out of, since the program started.
  long_freezes: Size = 0,
  // The keys that are coming in now were typed during one of those.
  has_stale_keys: Bool = false,
}

pub shared port Drawings = Backlog { begin, finish, end_long_freeze, take_stale_keys, lag }

pub type Backlog { count: Size, long_freezes: Size, stale_keys: List<u8>? }

pub fn Backlog.new() -> Backlog { Backlog { count: 0, long_freezes: 0, stale_keys: none } }

fn Backlog.begin(edit self) { @count += 1 }

fn Backlog.finish(edit self) { @count -= 1 }

fn Backlog.end_long_freeze(edit self, typed: [u8]) {
  @long_freezes += 1
  @stale_keys = (@stale_keys.take() else []) + without_escape_keys(typed)
}

// term_ui handles what it has read before it reads again, so keys count as stale until it asks for
// more and there are none.
fn Backlog.take_stale_keys(edit self, max_bytes: Size) -> List<u8>? {
  var keys = try @stale_keys.take()
  if keys.is_empty() { return none }
  @stale_keys = keys.split_off(min(max_bytes, keys.size))
  keys
}

fn Backlog.lag(self) -> Lag {
  Lag {
    is_behind: @count > 0,
    long_freezes: @long_freezes,
    has_stale_keys: @stale_keys is not none,
  }
}

// Leaves out each Escape that doesn't begin a sequence, such as an arrow's. term_ui would read it
// and a later Q as Alt-Q, or with nothing behind it, hold it back until it no longer seemed stale.
fn without_escape_keys(typed: [u8]) -> List<u8> {
  var kept = List<u8>()
  for at, byte in typed {
    if byte != 0x1b or typed.get(at + 1) is some('[' | 'O') { kept.push(byte) }
  }

  kept
}

// Passes everything on to the screen, and tells `Drawings` about each drawing. Stale keys are
// passed on too, since the view has to find a Q among them.
pub data TrackedScreen {}

pub TrackedScreen is ScreenIo {
  forward size, palette, is_full_screen, hold, release, write, wait_for_resize, suspend

  fn draw(self, text: Str) -> ScreenIo.draw {
    Drawings.begin()
    start = Clock.monotonic()
    outcome = ScreenIo.draw(text)
    if Clock.monotonic() - start >= long_freeze_time { Drawings.end_long_freeze(read_piled_keys()) }
    Drawings.finish()
    outcome
  }

  fn read(self, max_bytes: Size) -> ScreenIo.read {
    if Drawings.take_stale_keys(max_bytes) is some(keys) { return :bytes(keys) }
    ScreenIo.read(max_bytes)
  }
}

fn read_piled_keys() -> List<u8> {
  var typed = List<u8>()
  while tasks.limit_waits(gap_in_typing, () => ScreenIo.read(4096)) is :bytes(keys) {
    typed.extend(keys)
  }

  typed
}
