// Small cards for tests.
import ./card { Card }
import ./grid { Cell, columns, rows }
import ./sketch { Stream }

// Twigs are marked by the way that they move, and so are bars: { and } sweep, and v slides down.
const streams: List<Stream> = [
  Stream { marks: ">+", side: :garden, flow: :right, length: 2, period: 6 },
  Stream { marks: "<", side: :garden, flow: :left, length: 2, period: 6 },
  Stream { marks: "^", side: :garden, flow: :up, length: 1, period: 6 },
  Stream { marks: "\{", side: :cage, flow: :left, length: 1, period: 12 },
  Stream { marks: "}", side: :cage, flow: :right, length: 1, period: 12 },
  Stream { marks: "v+", side: :cage, flow: :down, length: 2, period: 6 },
]

// Returns a card with these lines in its top left corner, and nothing else.
pub fn card_with(corner: [Str]) -> Card {
  lines = List.filled_by(rows, y => (corner.get(y) else "").pad_end(columns, '.'))
  sketch.to_card(lines.join("\n"), streams)
}

// Draws the start of a row, with an x for each cell that passes the test.
pub fn row_text(y: Int, width: Int, is_marked: fn(Cell) -> Bool) -> Text {
  var text = ""
  for x in 0..width {
    text.add(if is_marked(Cell { x, y }) { "x" } else { "." })
  }

  text
}
