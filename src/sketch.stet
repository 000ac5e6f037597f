// Lays out a card from a drawing in text, which has a mark for each cell.
import math { tau }
import ./grid { Cell, columns, rows }
import ./pictures { Pictures, Rhythm, Scene, Side, always_inked, never_inked }
import ./round { Layout }

// A character of a drawing. One that isn't a fixed mark is on the path of the streams that name it.
pub type Mark = u8

// These mean the same on every card, so no stream can have one as its mark.
const air: Mark = '.'
const branch: Mark = '='
const iron: Mark = '#'
const nest: Mark = '@'
const seed: Mark = 'o'
pub const fixed_marks: [Mark; 5] = [air, branch, iron, nest, seed]

// This one needs a stream like any other, and puts a seed in its path.
const seed_in_stream: Mark = '*'

pub fn is_nest(mark: Mark) -> Bool { mark == nest }

pub fn holds_seed(mark: Mark) -> Bool { mark == seed or mark == seed_in_stream }

// A wheel turns clockwise `around` its hub, in this many steps. Its period has to divide them.
pub const steps_per_revolution = 48

pub type Flow = left | right | up | down | around(Cell)

// A procession of things that are `length` steps long, and pass a point once in `period` turns.
// They move a step at each turn, and are only seen in the cells that have their `mark`.
pub data Stream { mark: Mark, side: Side, flow: Flow, length: u8, period: u8 }
  where 0 < length < period

// A mistake in the drawing panics, so card_file.stet looks for those first.
pub fn to_layout(drawing: Str, streams: [Stream]) -> Layout {
  lines = drawing.lines()
  if lines.size != rows or lines.any(line => line.size != columns) {
    panic("a drawing has to be {columns} by {rows}")
  }

  blank: Scene = [[never_inked; columns]; rows]
  var pictures = Pictures { garden: blank, cage: blank }
  for y in 0..rows {
    for x in 0..columns {
      paint_mark(edit pictures, Cell { x, y }, lines[y][x], streams)
    }
  }

  [nest_cell] = cells_marked(lines, is_nest) else panic("a drawing has to have one nest")
  Layout { pictures, nest: nest_cell, seeds: cells_marked(lines, holds_seed) }
}

fn cells_marked(lines: [Str], is_wanted: fn(Mark) -> Bool) -> List<Cell> {
  var cells = List<Cell>()
  for y, line in lines {
    for x, mark in line.bytes {
      if is_wanted(mark) { cells.push(Cell { x, y }) }
    }
  }

  cells
}

fn paint_mark(edit pictures: Pictures, cell: Cell, mark: Mark, streams: [Stream]) {
  if mark == branch { paint(edit pictures, :garden, cell, always_inked) }
  if mark == iron { paint(edit pictures, :cage, cell, always_inked) }
  if fixed_marks.has(mark) { return }

  passing = streams.filter(stream => stream.mark == mark)
  if passing.is_empty() { panic("no stream has the mark {Char(mark)}") }
  for stream in passing {
    paint(edit pictures, stream.side, cell, stream.rhythm_at(cell))
  }
}

fn paint(edit pictures: Pictures, side: Side, cell: Cell, rhythm: Rhythm) {
  match side {
    :garden => pictures.garden[cell.y][cell.x] = rhythm
    :cage => pictures.cage[cell.y][cell.x] = rhythm
  }
}

fn Stream.rhythm_at(self, cell: Cell) -> Rhythm {
  distance = match @flow {
    :left => -cell.x
    :right => cell.x
    :up => -cell.y
    :down => cell.y
    :around(hub) => steps_around(hub, cell)
  }

  Rhythm { start: u8(distance.floor_mod(Int(@period))), length: @length, period: @period }
}

fn steps_around(hub: Cell, cell: Cell) -> Int {
  angle = F64(cell.y - hub.y).atan2(F64(cell.x - hub.x))
  (angle / tau * F64(steps_per_revolution)).round().to_int() else panic("an angle is finite")
}
