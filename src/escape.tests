// Escape, and the arrows, which begin with the same byte and may arrive in pieces.
import ./keyboard { after_crossing, at_card, at_menu, down_arrow, enter, escape, right_arrow }
import ./main { first_keys, is_round, play, screens_for, screens_shown, seconds_of_string }
import ./samples { gap_game }

with main

// Escape, and the arrows in both of the forms that terminals send.
const escape_and_arrows: List<Text> =
  [escape] + ["[A", "[B", "[C", "[D", "OA", "OB", "OC", "OD"].map(rest => escape + rest)

test "Escape pauses a round that I'm flying, and opens the menu once it's over" {
  var player = at_menu(gap_game())
  _ = player.press(enter + right_arrow, 10)
  paused = player.press(escape)
  expect paused.contains("Paused. Press P to go on.") and player.state.round.bird.cell().x + 1 == 8
  expect player.press(escape, 5) == paused
  expect player.press("p", 24).contains("Every seed is gathered.")
  expect (player.state.round.eye.frame, player.state.round.twists) == (34, 688)
  expect player.press(escape).contains("Enter play")
}

test "Escape opens the menu before my first move, after the end, and while watching" {
  (keys, frames) = each((enter, 5), (enter + right_arrow, 34), (enter + down_arrow, 73), ("w", 5))
  var player = after_crossing()
  _ = player.press(keys, frames)
  expect not player.press(each("", "p")).contains("Enter play")
  expect player.press(escape).contains("Enter play")
}

test "M opens the menu from a round that Escape paused" {
  var player = at_card(0)
  expect player.press(down_arrow + escape).contains("Paused")
  expect player.press("m").contains("Enter play")
}

test "an arrow whose first byte comes early pauses the round, and a whole one goes on" {
  gap = each(60ms, 200ms)
  keys = first_keys + [
    (1320ms, escape),
    (1320ms + gap, "[C"),
    (2s, escape),
    (2s + gap, "[C"),
    (3050ms, right_arrow),
  ]

  expect play(keys, end: 3450ms) == screens_for([(down_arrow, 3), ("p", 0), (right_arrow, 4)])
}

test "an arrow that's split in two pauses the round or does nothing" {
  arrow = escape_and_arrows[each(1..escape_and_arrows.size)]
  split = each(1, 2)
  keys = first_keys + [(1320ms, copy arrow[..split]), (1520ms, copy arrow[split..])]
  expect play(keys, end: 2050ms)
    == if split == 1 {
      screens_for([(down_arrow, 3), ("p", 0)])
    } else {
      screens_for([(down_arrow, 10)])
    }
}

// The parser waits 50 ms for what may follow an Escape, and a second for the rest of a sequence.
const byte_gaps: List<Duration> = [0ms, 30ms, 49ms, 50ms, 51ms, 60ms, 200ms, 1100ms]

// A key, and the gap before each of its bytes.
data Stutter { key: u8, gaps: [u8; 3] }

test "neither Escape nor an arrow abandons my round, however their bytes are spaced" (
  stutters: List<Stutter>,
) {
  var keys = copy first_keys, time = 2500ms
  for stutter in stutters.first_items(6) {
    for at, byte in escape_and_arrows[stutter.key % escape_and_arrows.size].bytes {
      time += byte_gaps[stutter.gaps[at] % byte_gaps.size]
      keys.push((time, "{Char(byte)}"))
    }
  }

  seconds_left = play(keys, end: time + 2s).map(screen => seconds_of_string(screen))

  // It never went back to the menu, or began again with all of its string.
  screens = screens_shown()
  opening = screens.find_where(screen => is_round(screen)) else panic("there's no round")
  expect screens[opening..].all(screen => is_round(screen))
  expect seconds_left.reversed().is_sorted() and seconds_left[seconds_left.size - 1] < 120
}
