// Ctrl-Z. The fake terminal's shell brings a suspended program back after a second.
import ./keyboard { ctrl_z, down_arrow, enter, right_arrow }
import ./main { first_keys, first_keys_walking, pause_notice, play, screens_for }

with main

test "after Ctrl-Z the round is paused just as it was, and stays so" {
  shown = play(first_keys_walking + [(1350ms, ctrl_z)], end: 5350ms)
  expect shown == screens_for([(right_arrow, 3), ("p", 0)])
  expect shown[shown.size - 1].contains(pause_notice)
}

test "after Ctrl-Z, P goes on with the next frame, and the bird is still walking" {
  shown = play(first_keys_walking + [(1350ms, ctrl_z), (5350ms, "p")], end: 5750ms)
  expect shown == screens_for([(right_arrow, 3), ("p", 0), ("p", 4)])
}

test "a move that arrives just behind Ctrl-Z doesn't end the pause" {
  shown = play(first_keys_walking + [(1350ms, ctrl_z + right_arrow)], end: 5s)
  expect shown == screens_for([(right_arrow, 3), ("p", 0)])
}

test "a paused round is still paused after Ctrl-Z, and one P sets it going" {
  shown = play(first_keys + [(1350ms, "p"), (2s, ctrl_z), (4050ms, "p")], end: 4450ms)
  expect shown == screens_for([(down_arrow, 3), ("p", 0), ("p", 4)])
}

test "a round that's waiting for its first move still waits after Ctrl-Z" {
  [screen] = play([(1s, enter), (2s, ctrl_z)], end: 6s) else panic("the screen changed")
  expect screen.contains("Spin faster with X") and screen.contains(" 120s")
  expect not screen.contains("Paused")
}

test "a win is still shown after Ctrl-Z, and Enter opens the next card" {
  var keys: List<(Duration, Text)> = [(1s, enter)], time = 1050ms
  for (typed, frames) in keyboard.first_card_win {
    keys.push((time, typed))
    time += 100ms * frames
  }

  shown = play(keys + [(time, ctrl_z), (time + 3s, enter)], end: time + 4s)
  expect shown[shown.size - 2].contains("★★★  Every seed is gathered.")
  expect shown[shown.size - 1].contains("2. The Sliding Bars")
  expect not shown.any(screen => screen.contains("Paused"))
}
