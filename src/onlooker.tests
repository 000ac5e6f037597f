// Watches a round on the whole terminal, and checks every tile of the card against the rules. It
// finds the card by its rim and reads the spin from the gauge, as a player does, and it shares
// nothing with the code that works out or draws what's solid.
import extra/tui { Color, Frame, Run, Style }
import ./grid { Cell, columns, rows }
import ./keyboard { Player }
import ./pictures { Pictures }
import ./round { Round, frame_time }

const paper: Color = :numbered(233)
const amber: Color = :numbered(130)
const warning_time_frames = 4

type Sight = clear | solid | warned

// `seen` has what each cell looked like in the latest frames, oldest first. `ghost_path` has
// where a ghost must be shown after each number of frames.
pub data Onlooker { player: Player, seen: List<List<Sight>> = [], ghost_path: List<Cell> = [] }

pub fn watch_card(index: Size, terminal: (Int, Int) = (80, 24)) -> Onlooker {
  var onlooker = Onlooker { player: keyboard.at_card(index) }
  onlooker.player.resize(terminal)
  _ = onlooker.look()
  onlooker
}

// Types the keys, watches for this many frames' time, and returns the last screen. The keys mustn't
// leave the round.
pub fn Onlooker.press(edit self, keys: Str, frames: Int = 1) -> Text {
  @player.session.send_keys(keys)
  var screen = if keys.is_empty() { "" } else { @look() }
  for _ in 0..frames {
    @player.session.advance(frame_time)
    screen = @look()
  }

  screen
}

// Lets frames go by without drawing them, which is much quicker.
pub fn Onlooker.look_away(edit self, frames: Int) {
  for _ in 0..frames { @player.state.advance() }
  @seen = []
}

fn Onlooker.look(edit self) -> Text {
  frame_before = @player.state.round.eye.frame
  screen = @player.render()
  ghost = @ghost_path.get(@player.state.round.eye.frame)
  sights = read_card(screen, @player.state.card().layout.pictures, @player.state.round, ghost)
  if @player.state.round.eye.frame == frame_before and @seen.last() is some(last) {
    expect sights == last
  } else {
    @seen.push(sights)
    check_warnings(@seen)
    if @seen.size > warning_time_frames { _ = @seen.remove(0) }
  }

  screen.text()
}

// Whatever has gone was warned of in every frame of the warning time, and whatever was warned of
// that long ago has gone at some point since.
fn check_warnings(seen: [List<Sight>]) {
  for at, sight in seen[seen.size - 1] {
    if sight is :clear { expect seen.all(sights => sights[at] is not :solid) }
    if seen.size > warning_time_frames and seen[0][at] is :warned {
      expect seen.any(sights => sights[at] is :clear)
    }
  }
}

// One character on the terminal, which is half of a tile.
data Half { glyph: Char, style: Style }

fn halves_of(run: Run) -> List<Half> {
  run.text.char_list().map(glyph => Half { glyph, style: run.style })
}

fn read_card(screen: Frame, pictures: Pictures, round: Round, ghost: Cell?) -> List<Sight> {
  lines = screen.runs().map(runs => runs.flat_map(halves_of))
  rim_row = lines.find_where(line => line.any(half => half.glyph == '╭')) else panic("no rim")
  rim_column = lines[rim_row].find_where(half => half.glyph == '╭') else panic("no rim")
  spin = screen.text().count("▮")
  lingering = List.filled_by(spin, age => round.eye.frame - age)

  var sights = List<Sight>()
  for y in 0..rows {
    for x in 0..columns {
      cell = Cell { x, y }
      line = lines[rim_row + 1 + y]
      column = rim_column + 1 + 2 * x
      sight = read_tile(line[column], line[column + 1], cell, round, ghost)
      expect (cell, sight is not :clear)
        == (cell, lingering.any(shown => pictures.shows(shown, cell)))
      sights.push(sight)
    }
  }

  sights
}

// Only the bird, the ghost, the nest and the seeds may be drawn on the card, each in its own cell.
fn read_tile(left: Half, right: Half, cell: Cell, round: Round, ghost: Cell?) -> Sight {
  sight: Sight = match right.glyph {
    '█' | '▓' | '║' => :solid
    '░' => :warned
    else => :clear
  }

  for half in [left, right] {
    expect half.style.color != half.style.background and not half.style.reverse
    expect (half.style.background == amber) == (sight is :warned)
    if sight is :clear { expect half.style.background == paper }
  }

  if cell == round.bird.cell() {
    expect (left.glyph, right.glyph) is ('◄', '◆' | '▲' | '▼') | ('◆' | '▲' | '▼', '►')
  } else if cell == ghost and not round.seeds.has(cell) {
    expect if sight is :clear {
      (left.glyph, right.glyph) is ('◁', '◇') | ('◇', '▷')
    } else {
      left.glyph == '◇'
    }
  } else if cell == round.nest {
    expect "{left.glyph}{right.glyph}" == `\/`
  } else {
    expect (cell, left.glyph) == (cell, if round.seeds.has(cell) { '●' } else { right.glyph })
    if sight is :clear { expect (cell, right.glyph) == (cell, ' ') }
  }

  sight
}
