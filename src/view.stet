// What the screen shows, and what each key does.
import extra/term_ui as ui
import extra/tui { Frame, Style }
import ./eye { Eye, Spin, max_spin, min_spin }
import ./grid { Cell, columns, rows }

const frame_time = 100ms

pub data Toy { eye: Eye, dial: Spin }

// This runs again after every key or timer, so it only changes the state inside a handler.
pub fn show(edit toy: Toy) {
  if ui.every("frame", frame_time) { toy.eye.advance(toy.dial) }
  if ui.is_pressed(:char('z')) { toy.dial = max(toy.dial - 2, min_spin) }
  if ui.is_pressed(:char('x')) { toy.dial = min(toy.dial + 2, max_spin) }
  if ui.is_pressed(:char('q')) { ui.quit() }
  ui.canvas((edit screen) => draw_scene(edit screen, toy.eye))
}

fn draw_scene(edit screen: Frame, seen: Eye) {
  for y in 0..rows {
    for x in 0..columns {
      match seen.look(Cell { x, y }) {
        :clear => {}
        :lasting(_, _) => screen.put(2 * x, y, "██", Style {})
        :vanishing => screen.put(2 * x, y, "░░", Style { color: :yellow })
      }
    }
  }
}
