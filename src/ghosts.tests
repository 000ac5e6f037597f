// Races on The Gap, played by keys and read from the screen. Columns count from 1.
import bytes
import server/scenarios { write_file }
import ./keyboard { down_arrow, enter, in_round, right_arrow }
import ./samples { gap_game, quick_flight, slow_flight }
import ./sittings { flight_file, saved_flight, sit_down, with_gap_card }

// The column of the tile in row 13 that has this glyph, which is nowhere else on the screen.
fn column_of(glyph: Char, screen: Str) -> Int? {
  at = screen.lines()[14].char_list().find(glyph)
  expect screen.count("{glyph}") == if at is none { 0 } else { 1 }

  // The card's first tile comes after the margin and the rim.
  (try at) / 2
}

fn ghost(screen: Str) -> Int? { column_of('◇', screen) }

fn bird_and_ghost(screen: Str) -> (Int?, Int?) { (column_of('►', screen), ghost(screen)) }

const key_hint = "G ghost"

test "the ghost is off until G, and then flies ahead of a slower round, which it doesn't change" {
  var player = in_round(gap_game(quick_flight))
  for frame in 0..44 {
    expect ghost(player.press(if frame < 10 { down_arrow } else { right_arrow }, 1)) is none
  }

  alone = copy player.state
  waiting = player.press("r")
  expect player.press(each("g", "G"), 20) == waiting and player.state.round.twists == 1300
  expect bird_and_ghost(player.press(down_arrow, 10)) == (3, 8)
  expect bird_and_ghost(player.press(right_arrow, 10)) == (8, 13)
  ghost_wins = player.press("", 14)
  expect ghost(ghost_wins) == 20 and column_of('●', ghost_wins) == 21
  expect ghost_wins.contains("Seeds ○") and ghost_wins.contains("Walk right.")
  expect ghost(player.press("", 1)) is none
  expect player.press("", 9).contains("★★☆  Every seed is gathered.")
  expect (player.state.round.eye.frame, player.state.round.twists) == (44, 508)
  expect player.state.round == alone.round and player.state.entries == alone.entries
}

test "G shows and hides the ghost in a pause, and doesn't end it" {
  var player = in_round(gap_game(quick_flight))
  _ = player.press(down_arrow, 10)
  if each(false, true) { player.suspend() } else { _ = player.press("p") }
  hidden = player.screen()
  shown = player.press("g")
  expect ghost(hidden) is none and ghost(shown) == 8 and shown.contains("Paused")
  expect player.press("g") == hidden and player.press("g", 50) == shown
  expect ghost(player.press("p", 2)) == 9
}

test "a ghost that I beat stays where it was, and the next round races my new flight" {
  var player = in_round(gap_game(slow_flight))
  expect bird_and_ghost(player.press("g{right_arrow}", 10)) == (8, 3)
  won = player.press("", 24)
  expect won.contains("★★★  Every seed is gathered.") and player.state.round.twists == 688
  expect ghost(won) == 15 and player.press("", 20) == won
  expect ghost(player.press("g")) is none and player.press("g") == won
  expect ghost(player.press("r{down_arrow}", 10)) == 8
}

test "the ghost keeps its own spin, and flies on when I fall" {
  var player = in_round(gap_game(quick_flight))
  fallen = player.press("gzzzz{right_arrow}", 16)
  expect bird_and_ghost(fallen) == (3, 11) and fallen.contains("You fell off the card")
  expect ghost(player.press("", 18)) == 20
}

test "G does nothing, and isn't named, in a round that began without a flight" {
  var player = in_round(gap_game())
  expect not player.press("g").contains(key_hint)
  won = player.press(right_arrow, 34)
  expect won.contains("Every seed is gathered.") and not won.contains(key_hint)
  if each(false, true) { expect player.press("g") == won }
  retry = player.press("r{down_arrow}", 10)
  expect ghost(retry) is none and retry.contains(key_hint)
  expect ghost(player.press("g")) == 8
}

test "there's no ghost while watching, and G does nothing there or in the menu" {
  var player = in_round(gap_game(quick_flight))
  _ = player.press(each("gmw", "gmgw"))
  watched = player.press("", 10)
  expect bird_and_ghost(watched) == (8, none) and not watched.contains(key_hint)
  expect player.press("g") == watched
  expect ghost(player.press("m{enter}{down_arrow}", 10)) == 8
}

test "my choice lasts from one card to another" {
  var player = in_round(gap_game(quick_flight))
  _ = player.press("gm{down_arrow}{enter}")
  for (keys, frames) in keyboard.first_card_win { expect ghost(player.press(keys, frames)) is none }

  expect player.screen().contains("1. The Passing Twig") and player.state.stars() == 3
  expect ghost(player.press("r{down_arrow}", 24)) == 8
}

test "G still works once the ghost has gone, and the whole line of keys fits" {
  var player = in_round(gap_game(quick_flight))
  player.resize((78, 24))
  expect player.press(down_arrow, 40).lines()[23]
    == "←→ go  ↓ stop  Space flap  Z/X spin  G ghost  P pause  R retry  M menu  Q quit"
  expect player.press("gr{down_arrow}", 10).contains("◇▷")
}

test "the ghost stops when my string runs out" {
  var late = Flight.new()
  late.record(30, :steer(:head(:right)))
  var player = in_round(gap_game(late))
  _ = player.press("gzzzz{right_arrow}", 16)
  unwound = player.press(right_arrow, 60)
  expect unwound.contains("The string has unwound")
  expect ghost(unwound) == 3 + (player.state.round.eye.frame - 30) / 2
}

test "G does nothing in a terminal that's too small, or from a long freeze" {
  var player = in_round(gap_game(quick_flight))
  _ = player.press(down_arrow, 10)
  if each(false, true) { player.resize((77, 24)) } else { player.lag.has_stale_keys = true }
  _ = player.press("g")
  player.resize((80, 24))
  expect ghost(player.screen()) is none
}

test "I can race a flight from disk, and save the same bytes as without its ghost" with scenarios {
  (flight, frames) = each((quick_flight, 10), (slow_flight, 0))
  is_ghost_on = each(false, true)
  with_gap_card(() => {
    write_file(flight_file, bytes.encode(flight))
    var sitting = sit_down()
    expect sitting.press(enter + if is_ghost_on { "g" } else { "" }).contains("G ghost")
    if frames > 0 { _ = sitting.press(down_arrow, 100ms * frames) }
    expect sitting.press(right_arrow, 1s).contains("◇▷") == is_ghost_on
    expect sitting.press("", 3s).contains("Every seed is gathered.")
    expect saved_flight() == bytes.encode(quick_flight)

    var next = sit_down()
    expect not next.press(enter + down_arrow, 1s).contains("◇")
  })
}
