// A Session runs the view with no terminal.

const right_arrow = "\x1b[C"
const down_arrow = "\x1b[B"

data Player { state: App, session: ui.Session }

fn at_first_card() -> Player {
  Player { state: App.new(), session: ui.Session.new((80, 24)) }
}

fn Player.screen(edit self) -> Text {
  @session.render((edit provider) => with ui.View = edit provider { show(edit @state) }).text()
}

// Types the keys, lets this many frames go by, and returns the screen.
fn Player.press(edit self, keys: Str, frames: Int = 0) -> Text {
  _ = @screen()
  @session.send_keys(keys)
  for _ in 0..frames {
    _ = @screen()
    @session.advance(frame_time)
  }

  @screen()
}

test "the toy waits for the first move" {
  var player = at_first_card()
  first = player.screen()
  expect first.contains("1. The Passing Twig") and first.contains("Spin faster with X")
  expect player.press("", 20) == first
  expect player.press(down_arrow, 3) != first and player.state.game.scene.frame == 3
}

test "X speeds the card up until the twigs make a bridge, and Z slows it" {
  var player = at_first_card()
  expect player.press("xX+=").contains("Spin ▮▮·············· 2→10")
  screen = player.press("", 12)
  expect screen.contains("Spin ▮▮▮▮▮▮▮▮▮▮······ 10 ") and screen.contains("▓▓".repeat(26))
  expect not player.press("z", 10).contains("▓▓".repeat(26))
}

test "the gauges show flaps, seeds and string" {
  var player = at_first_card()
  expect player.screen().contains("String §§§§§§§§§§§§§§§§§§ 120s")
  expect player.press(" ", 1).contains("Flaps ▲▲·")
  _ = player.press("xxxx", 12)
  expect player.press(right_arrow, 30).contains("Seeds ●○○○○○○○")
}

test "a fall is explained for a little while" {
  var player = at_first_card()
  _ = player.press(right_arrow)
  for _ in 0..100 {
    if player.press("", 1).contains("You fell off the card") { break }
  }

  expect player.press("", 24).contains("You fell off the card")
  expect player.press("", 1).contains("Spin faster with X")
}

test "P pauses the game, with the card still in sight" {
  var player = at_first_card()
  _ = player.press("x", 5)
  paused = player.press("p")
  expect paused.contains("Paused") and paused.contains("◆►") and player.press("", 20) == paused
  expect not player.press("p", 1).contains("Paused") and player.state.game.scene.frame == 6
}

test "the round ends when the string has unwound, and R winds it up again" {
  var player = at_first_card()
  first = player.screen()
  last = player.press("xxxxxxx", 510)
  expect last.contains("The string has unwound") and last.contains("──────────────────   0s")
  expect player.press("z ", 5) == last
  expect player.press("r", 5) == first
}

test "a terminal that's too small for the whole card pauses the game" {
  var player = at_first_card()
  _ = player.press("x", 5)
  player.session.resize(each((77, 24), (78, 23)))
  expect player.press("x", 20).contains("at least 78 by 24")
  player.session.resize((78, 24))
  expect player.press("", 20).contains("Paused") and player.state.game.scene.frame == 5
  expect player.state.game.dial == 4
}

test "a terminal of any size can be drawn on, and Q quits" (columns: u8, rows: u8) {
  var player = at_first_card()
  player.session.resize((Int(columns), Int(rows)))
  _ = player.press("xq", 1)
  expect player.session.has_quit()
}
