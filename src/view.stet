// What the screen shows, and what each key does.
import extra/term_ui as ui
import extra/tui { Frame, Style }
import ./deck
import ./grid { Cell, columns, rows }

const frame_time = 100ms

// This runs again after every key or timer, so it only changes the state inside a handler.
pub fn show(edit frame: Int) {
  if ui.every("frame", frame_time) { frame += 1 }
  if ui.is_pressed(:char('q')) { ui.quit() }
  ui.canvas((edit screen) => draw_picture(edit screen, frame))
}

fn draw_picture(edit screen: Frame, frame: Int) {
  for y in 0..rows {
    for x in 0..columns {
      if deck.passing_twig.shows(frame, Cell { x, y }) { screen.put(2 * x, y, "██", Style {}) }
    }
  }
}
