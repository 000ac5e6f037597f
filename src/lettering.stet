// Text that both screens use.
import extra/tui { Frame, Run, Style }
import ./entries { Stars, max_stars }

pub const plain = Style {}
pub const faint = Style { dim: true }
pub const strong = Style { bold: true }

pub fn put_centered(edit screen: Frame, row: Int, run: Run) {
  screen.put((screen.columns - run.text.char_count()) / 2, row, run.text, run.style)
}

pub fn star_text(stars: Stars) -> Text { "★".repeat(stars) + "☆".repeat(max_stars - stars) }
