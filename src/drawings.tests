// A terminal that freezes, and the keys that are typed at it.
import sim
import ./keyboard { ctrl_z, down_arrow, enter, escape, every_key, right_arrow }
import ./main {
  Freeze, first_keys, pause_notice, play, round_screens_shown, run_with_freezes, screens_for,
  screens_shown, seconds_of_string,
}

with main

// This holds up the drawing of the second frame of a round that begins with `first_keys`.
const five_second_freeze = Freeze { start: 1150ms, end: 6150ms }

// What a freeze does to the round

test "no string is lost while the terminal is frozen" {
  run_as_written()
  Stdin.after(1s, "{enter}{down_arrow}")
  Stdin.after(40s, "p")
  Stdin.after(41500ms, "q")
  expect run_with_freezes([Freeze { start: 2s, end: 32s }]) == 0

  // Of the 120 seconds of string, the player could only see two and a half go by.
  screens = screens_shown()
  expect seconds_of_string(screens[screens.size - 1]) == 118
}

// How long the terminal works, and then how long it's frozen, in steps of 10 ms.
data Spell { working: u8, frozen: u8 }

test "however the terminal freezes, it's shown every frame in turn, and the game goes on after" (
  spells: List<Spell>,
) {
  run_as_written()

  // Both sides of the third card move, so no frame looks like the one before.
  Stdin.after(500ms, "{down_arrow}{down_arrow}{enter}{down_arrow}")
  var freezes = List<Freeze>(), time = 1s
  for spell in spells.first_items(4) {
    start = time + 10ms * Int(spell.working)
    time = start + 10ms * Int(spell.frozen)
    freezes.push(Freeze { start, end: time })
    if time - start >= 1s {
      Stdin.after(time + 200ms, down_arrow)
      time += 250ms
    }
  }

  Stdin.after(time + 1s, "q")
  expect run_with_freezes(freezes) == 0
  var shown = round_screens_shown()

  // A freeze may have lasted for up to a frame before there's a drawing for it to hold up.
  lengths = freezes.map(freeze => (freeze.end - freeze.start).ms())
  pauses = shown.count(screen => screen.contains(pause_notice))
  expect lengths.count(ms => ms >= 1100) <= pauses <= lengths.count(ms => ms >= 1000)
  shown.retain(screen => not screen.contains(pause_notice))
  shown.dedup()

  var player = keyboard.at_card(2)
  expect shown[0] == player.press(down_arrow)
  for screen in shown[1..] { expect screen == player.press("", 1) }

  // Each freeze may also cost the beat that it ends in, and each pause lasts for two.
  time_in_sight = time + 500ms - lengths.sum() * 1ms
  expect shown.size >= time_in_sight.ms() / 100 - freezes.size - 2 * pauses
}

// The round's second frame is the first to need a drawing, and it falls due at 1.2 seconds.
test "a round is paused once a drawing has waited a second, and P goes on with the next frame" {
  sim.set_max_delay(0ms)  // Otherwise each fake takes 2 ms, which blurs the full second.
  (waited, is_long) = each((999ms, false), (1s, true), (1010ms, true), (5s, true))
  thaw = 1200ms + waited
  shown = play(first_keys + [(thaw + 3050ms, "p")], end: thaw + 3450ms, freezes: [
    Freeze { start: 1150ms, end: thaw },
  ])
  expect shown
    == if is_long {
      screens_for([(down_arrow, 2), ("p", 0), ("p", 4)])
    } else {
      screens_for([(down_arrow, 33), ("p", 0)])
    }
}

test "short freezes don't add up" {
  freezes = List.filled_by(5, i => Freeze { start: 2s + 1500ms * i, end: 2500ms + 1500ms * i })
  shown = play(first_keys, end: 9550ms, freezes: freezes)

  // Of these 85 beats, the freezes took at most 25.
  expect shown.size >= screens_for([(down_arrow, 60)]).size
  expect screens_for([(down_arrow, 85)]).first_items(shown.size) == shown
}

test "a round that's waiting for its first move still waits after a long freeze" {
  // If the freeze begins before the card is opened, it holds up the card's drawing.
  freeze = each(Freeze { start: 1020ms, end: 6020ms }, Freeze { start: 2s, end: 7s })
  [screen] = play([(1050ms, enter)], end: 10s, freezes: [freeze]) else panic("the screen changed")
  expect screen.contains("Spin faster with X") and screen.contains(" 120s")
  expect not screen.contains("Paused")
}

// The keys that are typed during a freeze

test "keys from a long freeze are dropped, and then one X ends the pause" {
  keys = first_keys + [(3300ms, "x"), (3400ms, "x"), (3500ms, "x"), (3600ms, "r"), (7050ms, "x")]
  shown = play(keys, end: 8050ms, freezes: [five_second_freeze])
  expect shown == screens_for([(down_arrow, 2), ("p", 0), ("x", 10)])
  paused = shown.first_where(screen => screen.contains(pause_notice)) else panic("no pause")
  expect paused.contains("Spin ▮▮·············· 2 ")
  expect shown[shown.size - 1].contains("Spin ▮▮▮▮············ 4 ")
}

// A key, and how far into the freeze it's typed, in steps of 19 ms.
data Tap { key: u8, time: u8 }

test "no drumming on a frozen screen changes the round or ends the pause" (taps: List<Tap>) {
  drumming = taps
    .sorted_by(tap => tap.time)
    .map(tap => (1300ms + 19ms * Int(tap.time), copy every_key[tap.key % every_key.size]))
  keys = first_keys + drumming + [(8050ms, "p")]
  expect play(keys, end: 8450ms, freezes: [five_second_freeze])
    == screens_for([(down_arrow, 2), ("p", 0), ("p", 4)])
}

test "a key is dropped just before a long freeze ends, and works just after" {
  keys = first_keys + [(6149ms, copy every_key[each(0..every_key.size)]), (6170ms, "x")]
  expect play(keys, end: 6550ms, freezes: [five_second_freeze])
    == screens_for([(down_arrow, 2), ("p", 0), ("x", 4)])
}

test "more stale keys than one read takes are all dropped, even through a second freeze" {
  keys = first_keys + [(3s, "x{right_arrow}r".repeat(1000)), (7s, "x")]
  freezes = [five_second_freeze, Freeze { start: 6155ms, end: 8s }]
  expect play(keys, end: 9s, freezes: freezes) == screens_for([(down_arrow, 2), ("p", 0)])
}

test "a key from a short freeze still counts" {
  freeze = Freeze { start: 1150ms, end: 2150ms }
  expect play(first_keys + [(1500ms, "x")], end: 2550ms, freezes: [freeze])
    == screens_for([(down_arrow, 2), ("x", 4)])
}

test "the menu comes back from a long freeze as it was" {
  keys: List<(Duration, Text)> = [(4s, down_arrow + enter), (7s, enter)]
  expect play(keys, end: 8s, freezes: [five_second_freeze]) == screens_for([])
}

test "Q or Ctrl-C during a long freeze quits, once the terminal can be put back" {
  (key, status) = each(("q", 0), ("Q", 0), ("\x03", 130))
  run_as_written()
  Stdin.after(1s, "{enter}{down_arrow}")
  Stdin.after(4s, each("", "x", escape))
  Stdin.after(4500ms, key)
  expect run_with_freezes([Freeze { start: 2s, end: 7s }]) == status
  expect Terminal.mode is :normal and Stdout.out.contains("\x1b[?1049l")
}

test "Ctrl-Z during a long freeze still suspends the program, which comes back paused" {
  shown = play(first_keys + [(3s, "x{ctrl_z}x")], end: 9s, freezes: [five_second_freeze])
  expect shown == screens_for([(down_arrow, 2), ("p", 0)])

  // It left the full screen for the shell, and again at the end.
  expect Stdout.out.utf8_lossy().count("\x1b[?1049l") == 2
}

test "of Q, Ctrl-C and Ctrl-Z in a long freeze, only the first acts" {
  first = each("q", "\x03", ctrl_z)
  keys = first_keys + [(3400ms, first), (3700ms, each("q", "\x03", ctrl_z))]
  run_as_written()
  for (time, typed) in keys { Stdin.after(time, typed) }
  Signals.after(9s, :term)
  status = run_with_freezes([Freeze { start: 1150ms, end: 4150ms }])
  if first == ctrl_z {
    screens = round_screens_shown()
    expect Signals.exit_signal == :term and screens[screens.size - 1].contains(pause_notice)
  } else {
    expect Signals.exit_signal is none and status == if first == "q" { 0 } else { 130 }
  }

  expect Stdout.out.utf8_lossy().count("\x1b[?1049l") == if first == ctrl_z { 2 } else { 1 }
}
