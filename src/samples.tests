// Small cards for tests, and games that have them.
import ./app { App }
import ./card_file
import ./entries { Entry }
import ./flights { Flight }
import ./grid { Cell, columns, rows }
import ./pictures { Pictures }
import ./round { Layout, Move }
import ./sketch { Stream }

// Twigs are marked by the way that they move, and so are bars: { and } sweep, and v slides down.
// A * is a > with a seed, a + is both a > and a v, and a w is a wheel with one spoke.
const streams: List<Stream> = [
  Stream { mark: '>', side: :garden, flow: :right, length: 2, period: 6 },
  Stream { mark: '+', side: :garden, flow: :right, length: 2, period: 6 },
  Stream { mark: '*', side: :garden, flow: :right, length: 2, period: 6 },
  Stream { mark: '<', side: :garden, flow: :left, length: 2, period: 6 },
  Stream { mark: '^', side: :garden, flow: :up, length: 1, period: 6 },
  Stream { mark: '{', side: :cage, flow: :left, length: 1, period: 12 },
  Stream { mark: '}', side: :cage, flow: :right, length: 1, period: 12 },
  Stream { mark: 'v', side: :cage, flow: :down, length: 2, period: 6 },
  Stream { mark: '+', side: :cage, flow: :down, length: 2, period: 6 },
  Stream { mark: 'w', side: :garden, flow: :around(Cell { x: 1, y: 1 }), length: 1, period: 48 },
]

// Lays out a card with these lines in its top left corner, and nothing else.
pub fn layout_with(corner: [Str]) -> Layout {
  lines = List.filled_by(rows, y => (corner.get(y) else "").pad_end(columns, '.'))
  sketch.to_layout(lines.join("\n"), streams)
}

// The same for lines that have no nest. It goes out of the way, at the end of the first one.
pub fn pictures_with(corner: [Str]) -> Pictures {
  var lines: List<Text> = [(corner.first() else "").pad_end(columns - 1, '.') + "@"]
  for y in 1..corner.size { lines.push(corner[y]) }
  layout_with(lines).pictures
}

// A bird that walks right at once wins this card in frame 34.
pub const gap_card = """
  name The Gap
  hint Walk right.
  spin 10
  string 1300
  stream < garden left 2 6
  card
  ......................................
  ......................................
  ......................................
  ......................................
  ......................................
  ......................................
  ......................................
  ......................................
  ......................................
  ......................................
  ......................................
  ......................................
  ..@.................o.................
  ======<<<<<<<<<<======================
  ......................................
  ......................................
  ......................................
  ......................................

  """

// These win The Gap in frames 34 and 44.
const walk: List<Move> = [:steer(:head(:right))]
pub const quick_flight = Flight { moves: [walk] }
pub const slow_flight = Flight { moves: List.filled(10, List<Move>()) + [walk] }

// The same file, with other text in place of one line. Lines count from 1.
pub fn gap_card_with(line_number: Int, text: Str) -> Text {
  var lines = gap_card.lines().map(line => "{line}\n")
  lines[line_number - 1] = "{text}\n"
  lines.join("")
}

// A game whose one card of my own is The Gap, or this edit of it. That card is chosen in the menu.
pub fn gap_game(best: Flight? = none, file: Str = gap_card) -> App {
  var entry = Entry.new(card_file.parse(file))
  if best is some(flight) { entry.offer(flight) }
  App.new([entry])
}

// Where W has the bird after each number of frames, up to its win.
pub fn watched_path(take state: App) -> List<Cell> {
  state.watch()
  var path: List<Cell> = [state.round.bird.cell()]
  while state.round.outcome() is none {
    state.advance()
    path.push(state.round.bird.cell())
  }

  path
}

// Draws the start of a row, with an x for each cell that passes the test.
pub fn row_text(y: Int, width: Int, is_marked: fn(Cell) -> Bool) -> Text {
  var text = ""
  for x in 0..width {
    text.add(if is_marked(Cell { x, y }) { "x" } else { "." })
  }

  text
}
