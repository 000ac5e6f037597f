// Keeps the beat, says what each key does, and puts the game in the middle of the terminal.
import extra/term_ui as ui
import extra/tui { Frame, Key }
import ./app { App }
import ./drawings { Lag }
import ./menu_screen
import ./play_screen { height, width }
import ./round { Move, frame_time }

// This runs again after every key or timer, so it only changes the state inside a handler.
//
// It's given the terminal's size because `ui.with_size` has the size from the last drawing, and
// would let a frame be played after the terminal had shrunk.
pub fn show(edit state: App, columns: Int, rows: Int, lag: Lag) {
  // **A frame is only played on a beat of the timer, with room to see it,** and only one at a time.
  claim before App.advance(_) { last ui.every(_, period) returned true and period == 100ms }
  claim App.advance.calls.size <= 1
  claim if columns < 78 or rows < 24 or lag.is_behind { App.advance never called }

  // **After a long freeze, the round is stopped before the next beat can move it.**
  claim before App.advance(app) { ui.has_changed returned false or app.mode is not :playing }

  // **Only M or R abandons a round that I'm flying.** These are App's three ways to leave one.
  claim before App.open_menu(app) {
    not app.is_player_mid_round() or is_letter_pressed('m') returned true
  }

  claim before App.start_round(app) {
    not app.is_player_mid_round() or is_letter_pressed('r') returned true
  }

  claim before App.watch(app) { not app.is_player_mid_round() }

  if is_letter_pressed('q') { ui.quit() }

  // This comes before the beat and the moves, so that none gets in between a freeze and its pause.
  if ui.has_changed("long freezes", "{lag.long_freezes}") { state.pause() }

  // Keys from a long freeze are dropped here, except for those that leave the program. Ctrl-Z is
  // passed on too, so that term_ui still suspends it.
  ui.intercept_keys(event => {
    if event is :key(:char('z'), :ctrl) { state.pause() }
    lag.has_stale_keys and not is_way_out(event)
  })

  if columns >= width and rows >= height {
    if state.mode is :choosing { menu(edit state) } else { play(edit state, lag.is_behind) }
  } else {
    // Part of the card would be out of sight, so the game waits.
    if ui.every("too small", frame_time) { state.pause() }
    ui.text("Make the terminal at least {width} by {height}, or press Q to quit.")
  }
}

fn is_way_out(event: tui.Event) -> Bool {
  event is :key(:char('q' | 'Q'), :plain) | :key(:char('c' | 'z'), :ctrl)
}

fn menu(edit state: App) {
  // The timer's only job is to redraw the toy.
  _ = ui.every("toy", frame_time)
  if ui.is_pressed(:up) { state.choose(-1) }
  if ui.is_pressed(:down) { state.choose(1) }
  if ui.is_pressed(:enter) or ui.is_pressed(:char(' ')) { state.start_round() }
  if is_letter_pressed('w') { state.watch() }
  frame = ui.elapsed().ms() / frame_time.ms()
  centered((edit screen) => menu_screen.draw(edit screen, state, frame))
}

fn play(edit state: App, is_behind: Bool) {
  if ui.every("frame", frame_time) and not is_behind { state.advance() }
  ui.intercept_keys(event => {
    :key(key, :plain) = event else return false
    move = move_for(key) else return false
    state.make_move(move)
    true
  })

  if is_letter_pressed('p') { state.toggle_pause() }
  if is_letter_pressed('g') { state.toggle_ghost() }
  if is_letter_pressed('r') { state.start_over() }
  if is_letter_pressed('m') { state.open_menu() }

  // An arrow begins with the same byte, and is read as Escape if the rest of it is late.
  if ui.is_pressed(:escape) {
    if state.is_player_mid_round() { state.pause() } else { state.open_menu() }
  }

  if ui.is_pressed(:enter) { state.go_on() }
  centered((edit screen) => play_screen.draw(edit screen, state))
}

fn centered(draw: fn(edit Frame)) {
  ui.canvas((edit terminal) => {
    var screen = Frame.new((width, height))
    draw(edit screen)
    terminal.put_frame(margin(terminal.columns, width), margin(terminal.rows, height), screen)
  })
}

fn margin(room: Size, needed: Size) -> Size { max(room - needed, 0) / 2 }

fn move_for(key: Key) -> Move? {
  match key {
    :left => :steer(:head(:left))
    :right => :steer(:head(:right))
    :down => :steer(:stop)
    :up | :char(' ') => :steer(:flap)
    :char('z' | 'Z' | '-') => :spin(:slower)
    :char('x' | 'X' | '+' | '=') => :spin(:faster)
    else => none
  }
}

// The screen names keys by their capitals, so both cases work.
fn is_letter_pressed(letter: Char) -> Bool {
  ui.is_pressed(:char(letter)) or ui.is_pressed(:char(letter.upper_ascii()))
}
