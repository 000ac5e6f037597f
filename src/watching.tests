// Watching a card's flight with W.
import server/scenarios { read_file, read_file_bytes, remove_file }
import ./keyboard { after_crossing, ctrl_z, enter, left_arrow, right_arrow, up_arrow }
import ./samples { gap_card }
import ./sittings { after_saving, flight_file, with_gap_card }

test "W does nothing without a flight" {
  var player = after_crossing()
  expect player.press(up_arrow) == player.press("w") and player.state.mode is :choosing
}

test "W shows the flight at normal speed, whatever moves are made, and Enter ends it" {
  var player = after_crossing()
  first = player.press(each("w", "W"))
  expect first.contains("Watching") and first.contains("R start over")
  for frame in 1..=34 {
    screen = player.press("{left_arrow} z{enter}", 1)
    expect player.state.round.eye.frame == frame
    expect screen.contains("★★★  Every seed is gathered. Press Enter for the menu.")
      == (frame == 34)
  }

  expect player.state.round.twists == 688
  expect player.press(enter).contains("Enter play")
  expect not player.press(enter, 5).contains("Watching") and player.state.mode is :ready
}

test "R starts the flight over, and M leaves it" {
  var player = after_crossing()
  fifth = player.press("w", 5)
  _ = player.press(each("", "p"), each(3, 40))
  expect player.press("r", 5) == fifth
  expect player.press("m").contains("Enter play")
}

type Break = pause_key | suspend | long_freeze | shrink

test "a flight is paused as a round is, and only P sets it going" {
  var player = after_crossing()
  _ = player.press("w", 5)
  match each(Break.all) {
    :pause_key => player.session.send_keys("p")
    :suspend => player.suspend()
    :long_freeze => player.lag.long_freezes += 1
    :shrink => player.resize((78, 23))
  }

  _ = player.press("", 1)
  player.resize((80, 24))
  paused = player.press(right_arrow, 10)
  expect paused.contains("Paused") and paused.contains("Watching")
  expect player.state.round.eye.frame == 5
  expect player.press("p", 29).contains("★★★") and player.state.round.twists == 688
}

test "watching takes no moves, comes back paused after Ctrl-Z, and saves nothing" with scenarios {
  with_gap_card(() => {
    var sitting = after_saving()
    if each(false, true) { remove_file(flight_file) }
    before = read_file_bytes(flight_file)
    expect sitting.press("w", 500ms).contains("Watching")
    _ = sitting.press("{left_arrow} z", 500ms)
    paused = sitting.press(ctrl_z, 3s)
    expect paused.contains("Paused") and sitting.press(right_arrow, 1s) == paused
    expect sitting.press("p", 3s).contains("★★★  Every seed is gathered.")
    expect sitting.choice(enter) == "7. The Gap ★★★"
    expect read_file_bytes(flight_file) == before and read_file("gap.card") == gap_card
  })
}
