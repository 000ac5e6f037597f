import colors { ColorSupport }
import extra/tui
import ./bird { Command }
import ./deck
import ./eye { Spin, max_spin, min_spin, warning_frames }
import ./keyboard { enter }
import ./main
import ./round { Notch }
import ./samples { layout_with }

fn drawn(round: Round, ghost: Bird? = none) -> Frame {
  var screen = Frame.new((width, rows))
  draw(edit screen, 0, 0, round, ghost)
  screen
}

fn top_line(round: Round, ghost: Bird? = none) -> Text {
  drawn(round, ghost).text().lines()[0].trim_end()
}

test "each kind of thing has a glyph of its own" {
  round = Round.new(layout_with(["@o=#>>>>>>}}}}}}}}", "="]), 6, 100)
  expect top_line(round) == "◆►● ████░░▓▓▓▓    ░░░░║║"
}

test "a seed hides only half of a solid cell" {
  expect top_line(Round.new(layout_with(["*@", ".="]), 10, 100)) == "●▓◆►"
  expect top_line(Round.new(layout_with(["*@", ".="]), 2, 100)) == "●░◆►"
}

test "the bird shows which way it faces, and leaves its nest behind" {
  var round = Round.new(layout_with(["o..@", "===="]), 2, 100)
  round.command(:head(:left))
  round.advance()
  round.advance()
  expect top_line(round) == `●   ◄◆\/`
}

test "the ghost gives way to the bird and a seed, and hides only half of a solid cell" {
  (x, line) = each(
    (0, "◆►●     ░░▓▓▓▓    ░░░░║║"),
    (1, "◆►●     ░░▓▓▓▓    ░░░░║║"),
    (4, "◆►●     ◇░▓▓▓▓    ░░░░║║"),
    (5, "◆►●     ░░◇▓▓▓    ░░░░║║"),
    (7, "◆►●     ░░▓▓▓▓◇▷  ░░░░║║"),
    (11, "◆►●     ░░▓▓▓▓    ░░░░◇║"),
  )
  round = Round.new(layout_with(["@o..>>>>>>}}}}}}}}", "="]), 6, 100)
  expect top_line(round, Bird.new(Cell { x, y: 0 })) == line
}

test "the ghost shows which way it faces" {
  var ghost = Bird.new(Cell { x: 2, y: 0 })
  ghost.obey(:head(:left))
  expect top_line(Round.new(layout_with(["@o", "="]), 2, 100), ghost) == "◆►● ◁◇"
}

// A move, or a turn of the card without one.
type Action = steer(Command) | spin(Notch) | wait

const busy_corner: List<Text> = [
  "..}}}}vv^^..#o",
  "o.}}}}vv^^..#.",
  "@.}}}}vv^^..#.",
  "=>*>>>++<<<<==",
  "..}}}}vv^^....",
]

// The right half of each tile in the busy corner, as the player sees it.
fn halves_on_screen(round: Round) -> List<Char> {
  lines = drawn(round).text().lines().map(line => line.pad_end(width).char_list())
  List.filled_by(14 * 5, at => lines[at / 14][at % 14 * 2 + 1])
}

// This reads the screen, and knows no more of the rules than SPEC.md says.
test "the screen shows the union of the last pictures, and warns before any of it goes" (
  first: Spin,
  actions: List<Action>,
) {
  layout = layout_with(busy_corner)
  var round = Round.new(layout, first, 1_000_000), earlier = List<List<Char>>()
  for action in actions.first_items(30) {
    match action {
      :steer(command) => round.command(command)
      :spin(notch) => round.turn_dial(notch)
      :wait => {}
    }

    for _ in 0..2 {
      round.advance()
      frames = List.filled_by(round.eye.spin(), age => round.eye.frame - age)
      halves = halves_on_screen(round)
      for at, half in halves {
        cell = Cell { x: at % 14, y: at / 14 }
        is_solid = frames.any(frame => layout.pictures.shows(frame, cell))
        expect is_inked(half) == is_solid
        if is_solid { continue }
        for seen in earlier.last_items(warning_frames) {
          expect seen[at] == '░' or not is_inked(seen[at])
        }
      }

      earlier.push(halves)
    }
  }
}

fn is_inked(half: Char) -> Bool { half is '█' | '▓' | '║' | '░' }

// The style that a terminal with these colors is really sent.
fn as_sent(style: Style, palette: ColorSupport) -> Style {
  var pane = tui.Pane.new(2, 1, 0)
  _ = pane.push(tui.format_runs([Run { text: "x", style }], palette).bytes)
  pane.frame(0).runs()[0][0].style
}

// Each way that a solid cell is drawn on some card, at some spin.
fn solid_inks() -> List<Ink> {
  var inks = List<Ink>()
  for card in deck.cards {
    for spin in min_spin..=max_spin {
      eye = Eye.new(card.layout.pictures, spin)
      for y in 0..rows {
        for x in 0..columns {
          if eye.is_solid(Cell { x, y }) { inks.push_unique(ink_at(eye, Cell { x, y })) }
        }
      }
    }
  }

  inks
}

test "however many colors the terminal has, a solid tile shows, and only a warning is amber" {
  palette = each(ColorSupport.ansi16, ColorSupport.ansi256, ColorSupport.true_color)
  clear = as_sent(Style { background: paper }, palette).background
  warning = as_sent(warning_style, palette)
  inks = solid_inks()
  expect Fill.all.all(fill => fill is :air or inks.any(ink => ink.fill == fill))
  for ink in inks {
    sent = as_sent(ink.style, palette)
    expect sent.color != sent.background and sent.color != clear
    for color in [sent.color, sent.background] {
      expect (color == warning.color or color == warning.background) == (ink.fill is :warning)
    }
  }
}

test "however many colors the terminal has, the ghost shows on any tile, and isn't amber" {
  palette = each(ColorSupport.ansi16, ColorSupport.ansi256, ColorSupport.true_color)
  warning = as_sent(warning_style, palette)
  for background in solid_inks().map(ink => ink.style.background) + [paper] {
    sent = as_sent(Style { color: ghost_color, background }, palette)
    expect sent.color != sent.background
    expect sent.color != warning.color and sent.color != warning.background
  }
}

test "on a terminal with 16 colors, a warning isn't the color of a branch, and twigs stand out"
    with main {
  run_as_written()
  Env.vars["TERM"] = "xterm"
  Stdin.after(1s, "{enter}xxx")
  Stdin.after(3s, "q")
  expect main.main() == 0

  var pane = tui.Pane.new(80, 24, 0)
  (drawn, _) = Stdout.out.utf8_lossy().cut_text("\x1b[?1049l")
  _ = pane.push(drawn.bytes)
  runs = pane.frame(0).runs().flat_map(row => row)
  branch = runs.first_where(run => run.text.contains("█")) else panic("no branch")
  warning = runs.first_where(run => run.text.contains("░")) else panic("no warning")
  expect warning.style.background != branch.style.color
  expect runs.all(run => not run.text.contains("▓") or run.style.color != run.style.background)
}
