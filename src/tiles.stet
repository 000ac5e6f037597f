// Draws the card. Each cell is a tile of two characters, which makes it about square.
import extra/tui { Color, Frame, Run, Style }
import ./bird { Bird, Heading }
import ./eye { Eye }
import ./grid { Cell, columns, rows }
import ./pictures { Side, always_inked }
import ./round { Round }

pub const width = 2 * columns

// The card brings its own background, so that its shades read the same on a light terminal.
const paper: Color = :numbered(233)

// What a cell is filled with. The glyphs differ as well as the colors, for terminals that have
// none.
table Fill | glyph: Str {
  air      | " "
  fixture  | "█"
  twig     | "▓"
  bar      | "║"
  warning  | "░"
}

// A terminal with 16 colors rounds all of these shades. Browns and olives then become the warning's
// yellow, so nothing else that's solid may use them.
const warning_style = Style { color: :numbered(215), background: :numbered(130) }
const seed_color: Color = :numbered(226)
const ghost_color: Color = :numbered(252)
const bird_style = Style { color: :numbered(123), background: paper, bold: true }

// A smear darkens with each turn since it was inked.
const twig_shades: [u8; 8] = [157, 120, 77, 71, 71, 65, 65, 65]
const bar_shades: [u8; 8] = [111, 69, 68, 61, 61, 60, 60, 60]

data Ink { fill: Fill, style: Style }

fn ink_at(eye: Eye, cell: Cell) -> Ink {
  // **Anything solid is drawn,** and the warning shade is for just what's about to vanish.
  claim (result.fill is not :air) == eye.is_solid(cell)
  claim (result.fill is :warning) == (eye.look(cell) is :vanishing)
  claim (result.style == warning_style) == (result.fill is :warning)

  // No shade is lost against its background, and the glyphs say the same without any color.
  claim result.style.color != result.style.background
  claim (result.fill.glyph != " ") == eye.is_solid(cell)
  claim (result.fill.glyph == "░") == (eye.look(cell) is :vanishing)

  match eye.look(cell) {
    :clear => Ink { fill: :air, style: Style { background: paper } }
    :vanishing => Ink { fill: :warning, style: warning_style }
    :lasting(side, _) if eye.pictures.rhythm(side, cell) == always_inked => fixture_ink(side)
    :lasting(side, age) => smear_ink(side, age / 2)
  }
}

fn fixture_ink(side: Side) -> Ink {
  shade: u8 = match side {
    :garden => 65
    :cage => 244
  }

  Ink { fill: :fixture, style: Style { color: :numbered(shade), background: paper } }
}

fn smear_ink(side: Side, turns: Size) -> Ink {
  match side {
    :garden => Ink {
      fill: :twig,
      style: Style { color: :numbered(twig_shades[turns]), background: paper },
    }
    :cage => Ink {
      fill: :bar,
      style: Style { color: :numbered(195), background: :numbered(bar_shades[turns]) },
    }
  }
}

// Draws the card with its top left corner at this column and row.
pub fn draw(edit screen: Frame, left: Int, top: Int, round: Round, ghost: Bird? = none) {
  for y in 0..rows {
    for x in 0..columns {
      draw_tile(edit screen, left + 2 * x, top + y, round, ghost, Cell { x, y })
    }
  }
}

fn draw_tile(edit screen: Frame, column: Int, row: Int, round: Round, ghost: Bird?, cell: Cell) {
  ink = ink_at(round.eye, cell)
  screen.put(column, row, ink.fill.glyph.repeat(2), ink.style)

  // The bird and its nest are never in a solid cell. A seed can be, so it covers only half of one.
  if cell == round.bird.cell() {
    screen.put(column, row, bird_glyphs(round.bird, round.eye), bird_style)
  } else if ghost is some(rival) and cell == rival.cell() and not round.seeds.has(cell) {
    style = Style { color: ghost_color, background: ink.style.background }
    screen.put(column, row, ghost_glyphs(rival.facing, ink.fill), style)
  } else if cell == round.nest {
    screen.put(column, row, `\/`, Style { color: :numbered(180), background: paper })
  } else if round.seeds.has(cell) {
    screen.put(column, row, "●", Style { color: seed_color, background: ink.style.background })
  }
}

fn bird_glyphs(bird: Bird, eye: Eye) -> Text {
  body = if bird.is_perched(eye) { "◆" } else if bird.is_rising() { "▲" } else { "▼" }
  match bird.facing {
    :left => "◄{body}"
    :right => "{body}►"
  }
}

// The ghost is hollow. It flies at its own spin, so its cell may be solid for the player, and then
// it covers only half of it.
table ghost_glyphs(facing: Heading, fill: Fill) -> Str {
  :left  | :air => "◁◇"
  :right | :air => "◇▷"
  _      | _    => "◇"
}

// A row of sample tiles, each with its name.
pub fn legend() -> List<Run> {
  samples: List<(Ink, Str)> = [
    (smear_ink(:garden, 1), "twig"),
    (smear_ink(:cage, 1), "bars"),
    (Ink { fill: :warning, style: warning_style }, "vanishing: gives no flaps back"),
  ]

  samples.flat_map(((ink, name)) => [
    Run { text: ink.fill.glyph.repeat(2), style: ink.style },
    Run { text: " {name}    " },
  ])
}
