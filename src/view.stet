// What the screen shows, and what each key does.
import extra/term_ui as ui
import ./round { Round }
import ./tiles

const frame_time = 100ms

// This runs again after every key or timer, so it only changes the state inside a handler.
pub fn show(edit game: Round) {
  if ui.every("frame", frame_time) { game.advance() }
  if ui.is_pressed(:left) { game.command(:head(:left)) }
  if ui.is_pressed(:right) { game.command(:head(:right)) }
  if ui.is_pressed(:down) { game.command(:stop) }
  if ui.is_pressed(:char(' ')) { game.command(:flap) }
  if ui.is_pressed(:char('z')) { game.turn_dial(:slower) }
  if ui.is_pressed(:char('x')) { game.turn_dial(:faster) }
  if ui.is_pressed(:char('q')) { ui.quit() }
  ui.canvas((edit screen) => tiles.draw(edit screen, 0, 0, game))
}
