// The first screen: the old toy, the rules in brief, and the cards to choose from.
import extra/tui { Frame, Run, Style }
import ./app { App }
import ./card_file { max_name_size }
import ./lettering { faint, plain, put_centered, star_text, strong }
import ./pictures { Side }
import ./tiles

const toy_top = 2
const toy_left = 28
const rules_top = 10
const list_top = 16
const list_left = 24
const list_rows = 6

const rim_picture: List<Text> = [
  "╭────────────────────╮",
  "│                    │",
  "│                    │",
  "┤                    ├",
  "│                    │",
  "│                    │",
  "╰────────────────────╯",
]

const cage_picture: List<Text> = [
  "..╭──┬─┴─┬──╮",
  "╭─┤..│...│..├─╮",
  "│.│..│...│..│.│",
  "│.│..│...│..│.│",
  "╘═╧══╧═══╧══╧═╛",
]

const bird_style = Style { color: :cyan, bold: true }
const bird_picture: List<Text> = [`.`, `........_`, `...\\__(o>`, `....\___)`]

// The toy is flipped faster and faster, until both of its sides are seen at once.
const toy_cycle_frames = 80

table sides_in_sight(frame: Int) -> List<Side> {
  0..=9 or 20..=25 or 32..=35 or 40..=41   => [:garden]
  10..=19 or 26..=31 or 36..=39 or 42..=43 => [:cage]
  else                                     => [:cage, :garden]
}

pub fn draw(edit screen: Frame, state: App, frame: Int) {
  put_centered(edit screen, 0, Run { text: "T H E   A F T E R I M A G E   C A G E", style: strong })
  draw_toy(edit screen, frame)
  draw_rules(edit screen)
  draw_list(edit screen, state)
  keys = Run { text: "↑↓ choose  Enter play  W watch  Q quit", style: faint }
  put_centered(edit screen, screen.rows - 1, keys)
}

// The list scrolls to keep the chosen card near its middle.
fn draw_list(edit screen: Frame, state: App) {
  count = state.entries.size
  first = (state.chosen - list_rows / 2).clamp(0, count - list_rows)
  for row in 0..list_rows {
    index = first + row
    entry = state.entries[index]
    number = "{index + 1}".pad_start("{count}".size)
    rating = if state.is_draft(index) { "draft" } else { star_text(entry.stars()) }
    line = " {number}. {entry.card.name.pad_end(max_name_size)} {rating} "
    screen.put(list_left, list_top + row, line, Style { reverse: index == state.chosen })
  }

  if first > 0 { screen.put(list_left - 2, list_top, "↑", faint) }
  if first + list_rows < count {
    screen.put(list_left - 2, list_top + list_rows - 1, "↓", faint)
  }
}

fn draw_toy(edit screen: Frame, frame: Int) {
  put_centered(edit screen, toy_top + 3, Run { text: "o" + "§".repeat(50) + "o", style: faint })
  put_picture(edit screen, toy_left, toy_top, rim_picture, plain)
  for side in sides_in_sight(frame % toy_cycle_frames) {
    match side {
      :garden => put_picture(edit screen, toy_left + 3, toy_top + 1, bird_picture, bird_style)
      :cage => put_picture(edit screen, toy_left + 3, toy_top + 1, cage_picture, plain)
    }
  }
}

// A dot lets what's behind it show through.
fn put_picture(edit screen: Frame, left: Int, top: Int, lines: [Text], style: Style) {
  for y, line in lines {
    for x, char in line.char_list() {
      if char != '.' { screen.put(left + x, top + y, "{char}", style) }
    }
  }
}

fn draw_rules(edit screen: Frame) {
  rules = [
    "Whatever lingers in the eye is solid. A faster spin smears twigs into",
    "bridges, but bars into walls, and it unwinds the string sooner.",
    "Gather every seed before it runs out. Land to get your three flaps back.",
  ]

  for at, rule in rules {
    put_centered(edit screen, rules_top + at, Run { text: rule })
  }

  screen.put_row(13, rules_top + 4, tiles.legend())
}
