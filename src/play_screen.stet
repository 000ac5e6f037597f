// The screen during a round: the card, with its name above and the gauges below. Nothing is ever
// drawn over the card, since it could hide something solid.
import extra/tui { Frame, Run, Style }
import ./app { App }
import ./bird { Mishap, max_flaps }
import ./eye { max_spin }
import ./grid { rows }
import ./lettering { faint, plain, put_centered, star_text, strong }
import ./round { Round }
import ./tiles

pub const width = tiles.width + 2
pub const height = rows + 6

const card_top = 2
const gauge_row = card_top + rows + 1
const string_gauge_width = 18
const setback_notice_frames = 25
const low_string_time = 10s

const good_news = Style { color: :green, bold: true, reverse: true }
const bad_news = Style { color: :red, bold: true, reverse: true }
const watching_label = Run { text: " Watching ", style: Style { bold: true, reverse: true } }

pub fn draw(edit screen: Frame, state: App) {
  screen.put(1, 0, "{state.chosen + 1}. {state.card().name}", strong)
  if state.is_watching() { put_centered(edit screen, 0, watching_label) }
  put_at_right(edit screen, 0, seed_gauge(state))
  draw_rim(edit screen)
  tiles.draw(edit screen, 1, card_top, state.round, state.ghost_in_sight())
  if state.saving is :failed(reason) {
    notice = Run { text: " The flight couldn't be saved: {reason}. ", style: bad_news }
    put_centered(edit screen, card_top + rows, notice)
  }

  screen.put_row(1, gauge_row, spin_gauge(state.round) + flap_gauge(state.round))
  put_at_right(edit screen, gauge_row, string_gauge(state))
  put_centered(edit screen, gauge_row + 1, message(state))
  put_centered(edit screen, gauge_row + 2, Run {
    text: key_help(state.is_watching(), state.has_ghost()),
    style: faint,
  })
}

table key_help(is_watching: Bool, has_ghost: Bool) -> Str {
  false | false => "←→ go  ↓ stop  Space flap  Z/X spin  P pause  R retry  M menu  Q quit"
  false | true  => "←→ go  ↓ stop  Space flap  Z/X spin  G ghost  P pause  R retry  M menu  Q quit"
  true  | _     => "P pause  R start over  M menu  Q quit"
}

// The rim stops the bird, except at the bottom, where it's open.
fn draw_rim(edit screen: Frame) {
  screen.put(0, card_top - 1, "╭{"─".repeat(tiles.width)}╮", plain)
  for row in card_top..card_top + rows {
    screen.put(0, row, "│", plain)
    screen.put(width - 1, row, "│", plain)
  }

  screen.put(0, card_top + rows, "╵{" ".repeat(tiles.width)}╵", plain)
}

fn seed_gauge(state: App) -> List<Run> {
  left = state.round.seeds.size
  gathered = state.card().layout.seeds.size - left
  [Run { text: "Seeds " }] + pips(gathered, left, "●", "○", Style { color: :yellow })
}

// There's a pip for each lingering picture, and a mark where the spin is heading.
fn spin_gauge(round: Round) -> List<Run> {
  spin = round.eye.spin()
  target = if round.dial == spin { "" } else { "→{round.dial}" }
  [Run { text: "Spin " }]
    + pips(spin, max_spin - spin, "▮", "·", Style { color: :magenta })
    + [Run { text: " {spin}{target}".pad_end(8) }]
}

fn flap_gauge(round: Round) -> List<Run> {
  flaps = round.bird.flaps
  [Run { text: "Flaps " }] + pips(flaps, max_flaps - flaps, "▲", "·", Style { color: :cyan })
}

// The twisted part of the string shrinks, and the time is how long it would last at this spin.
fn string_gauge(state: App) -> List<Run> {
  twisted = (state.round.twists * string_gauge_width).ceil_div(state.card().twists)
  time = round.frame_time * state.round.frames_left()
  style = if time <= low_string_time { Style { color: :red, bold: true } } else { plain }
  [Run { text: "String " }]
    + pips(twisted, string_gauge_width - twisted, "§", "─", style)
    + [Run { text: "{time.ms().ceil_div(1000)}s".pad_start(5), style }]
}

fn pips(full: Int, empty: Int, full_glyph: Str, empty_glyph: Str, style: Style) -> List<Run> {
  [
    Run { text: full_glyph.repeat(full), style },
    Run { text: empty_glyph.repeat(empty), style: faint },
  ]
}

fn message(state: App) -> Run {
  round = state.round
  if round.outcome() is some(outcome) {
    return match outcome {
      :won => Run { text: win_notice(state), style: good_news }
      :unwound => Run {
        text: " The string has unwound. Press Enter to wind it up again. ",
        style: bad_news,
      }
    }
  }

  if state.mode is :paused(_) {
    return Run { text: "Paused. Press P to go on.", style: strong }
  }

  if round.last_setback is some(setback)
      and round.eye.frame - setback.frame < setback_notice_frames {
    return Run { text: mishap_notice(setback.mishap), style: bad_news }
  }

  Run { text: state.card().hint, style: if state.mode is :ready { strong } else { plain } }
}

fn win_notice(state: App) -> Text {
  next = if state.is_watching() {
    "Press Enter for the menu."
  } else if state.is_last_card() {
    "The bird is free! Press Enter."
  } else {
    "Press Enter for the next card."
  }

  " {star_text(state.stars())}  Every seed is gathered. {next} "
}

table mishap_notice(mishap: Mishap) -> Str {
  :fell  => " You fell off the card, and the string slipped. "
  :caged => " You were caged with no way out, and the string slipped. "
}

fn put_at_right(edit screen: Frame, row: Int, runs: [Run]) {
  screen.put_row(width - 1 - runs.sum(run => run.text.char_count()), row, runs)
}
