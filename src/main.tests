// These tests run the real main on a fake terminal. Time is simulated, so waiting takes no time.
import sim
import sockets { FakeSignals }
import system { FakeEnv, FakeLog, FakeStdin, FakeStdout }
import tasks
import unix { FakeTerminal }
import extra/tui
import ./keyboard { ctrl_z, down_arrow, enter, escape, every_key, right_arrow }

with Env = FakeEnv.new(),
  Log = FakeLog.new(),
  Signals = FakeSignals.new(),
  Stdin = FakeStdin { input: [], stays_open: true },
  Stdout, Console = FakeStdout.new(),
  Terminal = FakeTerminal.new()

test "q quits, and the terminal is put back" {
  // If the q were lost, the program would rightly keep running.
  run_as_written()
  Stdin.after(1s, "\r")
  Stdin.after(2s, "q")
  expect main() == 0 and Terminal.mode is :normal
  expect Stdout.out.contains("Spin faster with X")
}

test "Ctrl-C isn't a success" {
  run_as_written()
  Stdin.after(1s, "\x03")
  expect main() == 130
}

test "the terminal is put back after SIGTERM" {
  run_as_written()  // If the signal were lost, the program would rightly keep running.
  Signals.after(1s, :term)
  _ = main()
  expect Terminal.mode is :normal and Signals.exit_signal == :term
}

test "it says so if there's no terminal" {
  Terminal.attached = false
  expect main() == 1 and Log.lines.any(line => line.contains("can't use the terminal"))
}

const end_of_drawing = "\x1b[?2026l"

// What the terminal has shown after each drawing. A space may be sent as a move of the cursor, so
// this reads the output as a terminal would.
fn screens_shown() -> List<Text> {
  var pane = tui.Pane.new(80, 24, 0), screens = List<Text>()
  drawings = Stdout.out.utf8_lossy().split_text(end_of_drawing).map(drawing => "{drawing}")
  for drawing in drawings[..drawings.size - 1] {
    _ = pane.push("{drawing}{end_of_drawing}".bytes)
    screens.push(pane.frame(0).text())
  }

  screens
}

test "shrinking the terminal pauses the game" {
  run_as_written()
  Stdin.after(1s, "\rx")
  for (time, rows) in [(2s, 23), (3s, 24)] {
    Terminal.after(time, 80, rows)
    Signals.after(time, :winch)
  }

  Stdin.after(4s, "q")
  expect main() == 0
  shown = screens_shown().join("\n")
  expect shown.contains("at least 78 by 24") and shown.contains("Paused")
}

test "on a terminal with 16 colors, a warning isn't the color of a branch, and twigs stand out" {
  run_as_written()
  Env.vars["TERM"] = "xterm"
  Stdin.after(1s, "{enter}xxx")
  Stdin.after(3s, "q")
  expect main() == 0

  var pane = tui.Pane.new(80, 24, 0)
  (drawn, _) = Stdout.out.utf8_lossy().cut_text("\x1b[?1049l")
  _ = pane.push(drawn.bytes)
  runs = pane.frame(0).runs().flat_map(row => row)
  branch = runs.first_where(run => run.text.contains("█")) else panic("no branch")
  warning = runs.first_where(run => run.text.contains("░")) else panic("no warning")
  expect warning.style.background != branch.style.color
  expect runs.all(run => not run.text.contains("▓") or run.style.color != run.style.background)
}

data Freeze { start: Duration, end: Duration }

// A terminal that takes no output during its freezes, as over a bad connection.
type FreezingTerminal { opened: MonotonicTime, freezes: List<Freeze> }

FreezingTerminal is Stdout {
  forward write, flush

  fn write_unbuffered(self, data: [u8], more_ms: Int) -> Stdout.write_unbuffered {
    now = Clock.monotonic() - @opened
    thaw = @freezes.first_where(freeze => freeze.start <= now < freeze.end)?.end
    if thaw is some(end) and tasks.sleep(end - now) is not :woke { return :canceled }
    Stdout.write_unbuffered(data, more_ms)
  }
}

fn run_with_freezes(freezes: [Freeze]) -> u8 {
  with Stdout = FreezingTerminal { opened: Clock.monotonic(), freezes } { main() }
}

test "no string is lost while the terminal is frozen" {
  run_as_written()
  Stdin.after(1s, "{enter}{down_arrow}")
  Stdin.after(40s, "p")
  Stdin.after(41500ms, "q")
  expect run_with_freezes([Freeze { start: 2s, end: 32s }]) == 0

  // Of the 120 seconds of string, the player could only see two and a half go by.
  screens = screens_shown()
  expect screens[screens.size - 1].lines()[21].words().last() == "118s"
}

// How long the terminal works, and then how long it's frozen, in steps of 10 ms.
data Spell { working: u8, frozen: u8 }

test "however the terminal freezes, it's shown every frame in turn, and the game goes on after" (
  spells: List<Spell>,
) {
  run_as_written()

  // Both sides of the third card move, so no frame looks like the one before.
  Stdin.after(500ms, "{down_arrow}{down_arrow}{enter}{down_arrow}")
  var freezes = List<Freeze>(), time = 1s
  for spell in spells.first_items(4) {
    start = time + 10ms * Int(spell.working)
    time = start + 10ms * Int(spell.frozen)
    freezes.push(Freeze { start, end: time })
    if time - start >= 1s {
      Stdin.after(time + 200ms, down_arrow)
      time += 250ms
    }
  }

  Stdin.after(time + 1s, "q")
  expect run_with_freezes(freezes) == 0
  var shown = screens_shown().filter(screen => screen.contains("Flaps"))
  shown.dedup()

  // A freeze may have lasted for up to a frame before there's a drawing for it to hold up.
  lengths = freezes.map(freeze => (freeze.end - freeze.start).ms())
  pauses = shown.count(screen => screen.contains(pause_notice))
  expect lengths.count(ms => ms >= 1100) <= pauses <= lengths.count(ms => ms >= 1000)
  shown.retain(screen => not screen.contains(pause_notice))
  shown.dedup()

  var player = keyboard.at_card(2)
  expect shown[0] == player.press(down_arrow)
  for screen in shown[1..] { expect screen == player.press("", 1) }

  // Each freeze may also cost the beat that it ends in, and each pause lasts for two.
  time_in_sight = time + 500ms - lengths.sum() * 1ms
  expect shown.size >= time_in_sight.ms() / 100 - freezes.size - 2 * pauses
}

const pause_notice = "Paused. Press P to go on."

// Types each of these keys at its time, and quits at `end`. Returns the screens of the rounds, with
// no repeats.
fn play(keys: [(Duration, Text)], end: Duration, freezes: [Freeze] = []) -> List<Text> {
  run_as_written()
  for (time, typed) in keys { Stdin.after(time, typed) }
  Stdin.after(end, "q")
  expect run_with_freezes(freezes) == 0
  var shown = screens_shown().filter(screen => screen.contains("Flaps"))
  shown.dedup()
  shown
}

// The screens of the first card, with no repeats, if each of these keys is typed and then that many
// frames go by.
fn screens_for(steps: [(Text, Int)]) -> List<Text> {
  var player = keyboard.at_card(0)
  var screens: List<Text> = [player.screen()]
  for (keys, frames) in steps {
    screens.push(player.press(keys))
    for _ in 0..frames { screens.push(player.press("", 1)) }
  }

  screens.dedup()
  screens
}

// The fake terminal's shell brings a suspended program back after a second.
test "after Ctrl-Z the round is paused just as it was, and stays so" {
  shown = play([(1s, enter), (1050ms, right_arrow), (1350ms, ctrl_z)], end: 5350ms)
  expect shown == screens_for([(right_arrow, 3), ("p", 0)])
  expect shown[shown.size - 1].contains(pause_notice)
}

test "after Ctrl-Z, P goes on with the next frame, and the bird is still walking" {
  shown = play([(1s, enter), (1050ms, right_arrow), (1350ms, ctrl_z), (5350ms, "p")], end: 5750ms)
  expect shown == screens_for([(right_arrow, 3), ("p", 0), ("p", 4)])
}

test "a move that arrives just behind Ctrl-Z doesn't end the pause" {
  shown = play([(1s, enter), (1050ms, right_arrow), (1350ms, ctrl_z + right_arrow)], end: 5s)
  expect shown == screens_for([(right_arrow, 3), ("p", 0)])
}

test "a paused round is still paused after Ctrl-Z, and one P sets it going" {
  shown = play(
    [(1s, enter), (1050ms, down_arrow), (1350ms, "p"), (2s, ctrl_z), (4050ms, "p")],
    end: 4450ms,
  )
  expect shown == screens_for([(down_arrow, 3), ("p", 0), ("p", 4)])
}

test "a round that's waiting for its first move still waits after Ctrl-Z" {
  [screen] = play([(1s, enter), (2s, ctrl_z)], end: 6s) else panic("the screen changed")
  expect screen.contains("Spin faster with X") and screen.contains(" 120s")
  expect not screen.contains("Paused")
}

test "a win is still shown after Ctrl-Z, and Enter opens the next card" {
  var keys: List<(Duration, Text)> = [(1s, enter)], time = 1050ms
  for (typed, frames) in keyboard.first_card_win {
    keys.push((time, typed))
    time += 100ms * frames
  }

  shown = play(keys + [(time, ctrl_z), (time + 3s, enter)], end: time + 4s)
  expect shown[shown.size - 2].contains("★★★  Every seed is gathered.")
  expect shown[shown.size - 1].contains("2. The Sliding Bars")
  expect not shown.any(screen => screen.contains("Paused"))
}

test "an arrow whose first byte comes early pauses the round, and a whole one goes on" {
  gap = each(60ms, 200ms)
  keys: List<(Duration, Text)> = [
    (1s, enter),
    (1050ms, down_arrow),
    (1320ms, escape),
    (1320ms + gap, "[C"),
    (2s, escape),
    (2s + gap, "[C"),
    (3050ms, right_arrow),
  ]

  expect play(keys, end: 3450ms) == screens_for([(down_arrow, 3), ("p", 0), (right_arrow, 4)])
}

// Escape, and the arrows in both of the forms that terminals send.
const escape_and_arrows: List<Text> =
  [escape] + ["[A", "[B", "[C", "[D", "OA", "OB", "OC", "OD"].map(rest => escape + rest)

test "an arrow that's split in two pauses the round or does nothing" {
  arrow = escape_and_arrows[each(1..escape_and_arrows.size)]
  split = each(1, 2)
  keys = first_keys + [(1320ms, copy arrow[..split]), (1520ms, copy arrow[split..])]
  expect play(keys, end: 2050ms)
    == if split == 1 {
      screens_for([(down_arrow, 3), ("p", 0)])
    } else {
      screens_for([(down_arrow, 10)])
    }
}

// The parser waits 50 ms for what may follow an Escape, and a second for the rest of a sequence.
const byte_gaps: List<Duration> = [0ms, 30ms, 49ms, 50ms, 51ms, 60ms, 200ms, 1100ms]

// A key, and the gap before each of its bytes.
data Stutter { key: u8, gaps: [u8; 3] }

test "neither Escape nor an arrow abandons my round, however their bytes are spaced" (
  stutters: List<Stutter>,
) {
  var keys = copy first_keys, time = 2500ms
  for stutter in stutters.first_items(6) {
    for at, byte in escape_and_arrows[stutter.key % escape_and_arrows.size].bytes {
      time += byte_gaps[stutter.gaps[at] % byte_gaps.size]
      keys.push((time, "{Char(byte)}"))
    }
  }

  seconds_left = play(keys, end: time + 2s).map(screen => {
    screen.lines()[21].words().last()?.trim_suffix("s").to_int() else panic("there's no gauge")
  })

  // It never went back to the menu, or began again with all of its string.
  screens = screens_shown()
  opening = screens.find_where(screen => screen.contains("Flaps")) else panic("there's no round")
  expect screens[opening..].all(screen => screen.contains("Flaps"))
  expect seconds_left.reversed().is_sorted() and seconds_left[seconds_left.size - 1] < 120
}

// The round's second frame is the first to need a drawing, and it falls due at 1.2 seconds.
test "a round is paused once a drawing has waited a second, and P goes on with the next frame" {
  sim.set_max_delay(0ms)  // Otherwise each fake takes 2 ms, which blurs the full second.
  (waited, is_long) = each((999ms, false), (1s, true), (1010ms, true), (5s, true))
  thaw = 1200ms + waited
  shown = play(
    [(1s, enter), (1050ms, down_arrow), (thaw + 3050ms, "p")],
    end: thaw + 3450ms,
    freezes: [Freeze { start: 1150ms, end: thaw }],
  )
  expect shown
    == if is_long {
      screens_for([(down_arrow, 2), ("p", 0), ("p", 4)])
    } else {
      screens_for([(down_arrow, 33), ("p", 0)])
    }
}

test "short freezes don't add up" {
  freezes = List.filled_by(5, i => Freeze { start: 2s + 1500ms * i, end: 2500ms + 1500ms * i })
  shown = play([(1s, enter), (1050ms, down_arrow)], end: 9550ms, freezes: freezes)

  // Of these 85 beats, the freezes took at most 25.
  expect shown.size >= screens_for([(down_arrow, 60)]).size
  expect screens_for([(down_arrow, 85)]).first_items(shown.size) == shown
}

test "a round that's waiting for its first move still waits after a long freeze" {
  // If the freeze begins before the card is opened, it holds up the card's drawing.
  freeze = each(Freeze { start: 1020ms, end: 6020ms }, Freeze { start: 2s, end: 7s })
  [screen] = play([(1050ms, enter)], end: 10s, freezes: [freeze]) else panic("the screen changed")
  expect screen.contains("Spin faster with X") and screen.contains(" 120s")
  expect not screen.contains("Paused")
}

test "Q or Ctrl-C during a long freeze quits, once the terminal can be put back" {
  (key, status) = each(("q", 0), ("Q", 0), ("\x03", 130))
  run_as_written()
  Stdin.after(1s, "{enter}{down_arrow}")
  Stdin.after(4s, each("", "x", escape))
  Stdin.after(4500ms, key)
  expect run_with_freezes([Freeze { start: 2s, end: 7s }]) == status
  expect Terminal.mode is :normal and Stdout.out.contains("\x1b[?1049l")
}

// This holds up the drawing of the second frame of a round that begins as in `first_keys`.
const five_second_freeze = Freeze { start: 1150ms, end: 6150ms }
const first_keys: List<(Duration, Text)> = [(1s, enter), (1050ms, down_arrow)]

test "keys from a long freeze are dropped, and then one X ends the pause" {
  keys = first_keys + [(3300ms, "x"), (3400ms, "x"), (3500ms, "x"), (3600ms, "r"), (7050ms, "x")]
  shown = play(keys, end: 8050ms, freezes: [five_second_freeze])
  expect shown == screens_for([(down_arrow, 2), ("p", 0), ("x", 10)])
  paused = shown.first_where(screen => screen.contains(pause_notice)) else panic("no pause")
  expect paused.contains("Spin ▮▮·············· 2 ")
  expect shown[shown.size - 1].contains("Spin ▮▮▮▮············ 4 ")
}

// A key, and how far into the freeze it's typed, in steps of 19 ms.
data Tap { key: u8, time: u8 }

test "no drumming on a frozen screen changes the round or ends the pause" (taps: List<Tap>) {
  drumming = taps
    .sorted_by(tap => tap.time)
    .map(tap => (1300ms + 19ms * Int(tap.time), copy every_key[tap.key % every_key.size]))
  keys = first_keys + drumming + [(8050ms, "p")]
  expect play(keys, end: 8450ms, freezes: [five_second_freeze])
    == screens_for([(down_arrow, 2), ("p", 0), ("p", 4)])
}

test "a key is dropped just before a long freeze ends, and works just after" {
  keys = first_keys + [(6149ms, copy every_key[each(0..every_key.size)]), (6170ms, "x")]
  expect play(keys, end: 6550ms, freezes: [five_second_freeze])
    == screens_for([(down_arrow, 2), ("p", 0), ("x", 4)])
}

test "more stale keys than one read takes are all dropped, even through a second freeze" {
  keys = first_keys + [(3s, "x{right_arrow}r".repeat(1000)), (7s, "x")]
  freezes = [five_second_freeze, Freeze { start: 6155ms, end: 8s }]
  expect play(keys, end: 9s, freezes: freezes) == screens_for([(down_arrow, 2), ("p", 0)])
}

test "a key from a short freeze still counts" {
  freeze = Freeze { start: 1150ms, end: 2150ms }
  expect play(first_keys + [(1500ms, "x")], end: 2550ms, freezes: [freeze])
    == screens_for([(down_arrow, 2), ("x", 4)])
}

test "the menu comes back from a long freeze as it was" {
  keys: List<(Duration, Text)> = [(4s, down_arrow + enter), (7s, enter)]
  expect play(keys, end: 8s, freezes: [five_second_freeze]) == screens_for([])
}

test "Ctrl-Z during a long freeze still suspends the program, which comes back paused" {
  shown = play(first_keys + [(3s, "x{ctrl_z}x")], end: 9s, freezes: [five_second_freeze])
  expect shown == screens_for([(down_arrow, 2), ("p", 0)])

  // It left the full screen for the shell, and again at the end.
  expect Stdout.out.utf8_lossy().count("\x1b[?1049l") == 2
}

test "of Q, Ctrl-C and Ctrl-Z in a long freeze, only the first acts" {
  first = each("q", "\x03", ctrl_z)
  keys = first_keys + [(3400ms, first), (3700ms, each("q", "\x03", ctrl_z))]
  run_as_written()
  for (time, typed) in keys { Stdin.after(time, typed) }
  Signals.after(9s, :term)
  status = run_with_freezes([Freeze { start: 1150ms, end: 4150ms }])
  if first == ctrl_z {
    screens = screens_shown().filter(screen => screen.contains("Flaps"))
    expect Signals.exit_signal == :term and screens[screens.size - 1].contains(pause_notice)
  } else {
    expect Signals.exit_signal is none and status == if first == "q" { 0 } else { 130 }
  }

  expect Stdout.out.utf8_lossy().count("\x1b[?1049l") == if first == ctrl_z { 2 } else { 1 }
}
