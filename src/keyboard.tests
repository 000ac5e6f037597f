// Plays the game by its keys. A Session runs the view with no terminal.
import extra/term_ui as ui
import extra/tui { Frame }
import ./app { App }
import ./drawings { Lag }
import ./round { frame_time }
import ./samples { gap_game }
import ./view

pub const enter = "\r"
pub const up_arrow = "\x1b[A"
pub const left_arrow = "\x1b[D"
pub const right_arrow = "\x1b[C"
pub const down_arrow = "\x1b[B"
pub const escape = "\x1b"
pub const ctrl_z = "\x1a"

pub const every_key: List<Text> = [
  enter,
  up_arrow,
  down_arrow,
  left_arrow,
  right_arrow,
  " ",
  "z",
  "x",
  "p",
  "r",
  "m",
  "w",
  "g",
  escape,
]

// Keys that win the first card, each with the number of frames that go by after it.
pub const first_card_win: List<(Text, Int)> = [
  ("xxxxx", 14),
  (right_arrow, 74),
  (" ", 2),
  (" {left_arrow}", 8),
  (" ", 2),
  (" ", 26),
  ("{down_arrow} ", 2),
  (" ", 12),
  (left_arrow, 40),
]

pub data Player {
  state: App,
  session: ui.Session,
  columns: Int = 80,
  rows: Int = 24,
  lag: Lag = Lag {},
}

pub fn at_menu(take state: App = App.new()) -> Player {
  Player { state, session: ui.Session.new((80, 24)) }
}

pub fn at_card(index: Size) -> Player {
  var player = at_menu()
  _ = player.press(down_arrow.repeat(index) + enter)
  player
}

// Opens the card that's chosen in this game's menu.
pub fn in_round(take state: App) -> Player {
  var player = at_menu(state)
  _ = player.press(enter)
  player
}

pub fn Player.render(edit self) -> Frame {
  @session.render((edit provider) => with ui.View = edit provider {
    view.show(edit @state, @columns, @rows, @lag)
  })
}

pub fn Player.resize(edit self, terminal: (Int, Int)) {
  (@columns, @rows) = terminal
  @session.resize(terminal)
}

// Presses Ctrl-Z and comes back. A Session can't be resumed, so a new one takes over.
pub fn Player.suspend(edit self) {
  _ = @press(ctrl_z)
  @session = ui.Session.new((@columns, @rows))
}

pub fn Player.screen(edit self) -> Text { @render().text() }

// Types the keys, lets this many frames go by, and returns the screen.
pub fn Player.press(edit self, keys: Str, frames: Int = 0) -> Text {
  _ = @screen()
  @session.send_keys(keys)
  for _ in 0..frames {
    _ = @screen()
    @session.advance(frame_time)
  }

  @screen()
}

// The Gap has been won by walking right, and the player is back in the menu.
pub fn after_crossing() -> Player {
  var player = at_menu(gap_game())
  _ = player.press(enter + right_arrow, 34)
  expect player.press(enter).contains("7. The Gap               ★★★")
  player
}
