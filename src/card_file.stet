// Reads a card file, which has a few settings and then the drawing. README.md gives the format.
import ./card { Card }
import ./eye { Spin, max_spin, min_spin }
import ./grid { Cell, columns, rows }
import ./pictures { Side }
import ./sketch { Flow, Mark, Stream, fixed_marks, holds_seed, is_nest, steps_per_revolution }

pub const max_name_size = 21
const max_hint_size = 76
const min_twists = 100
const max_twists = 60_000
const max_period = 48
const max_seeds = 20

// `line` counts from 1, and is none if no line is to blame. A reason only repeats what's printable.
pub data Mistake { line: Size?, reason: Text }

pub fn Mistake.report(self, file: Str) -> Text {
  if @line is some(number) { "{file}:{number}: {@reason}" } else { "{file}: {@reason}" }
}

// What's wrong with the line that's being read.
data Fault { reason: Text }

// What the lines above the drawing have said so far.
data Settings {
  name: Text? = none,
  hint: Text? = none,
  spin: Spin? = none,
  twists: Size? = none,
  streams: List<Stream> = [],
}

// Fails with the file's first mistake.
pub fn parse(contents: [u8]) -> Card {
  lines = contents.lines()
  card_at = lines.find_where(line => line.trim_end() == "card".bytes) else lines.size
  var settings = Settings {}
  for at, line in lines[..card_at] {
    settings.read(line) catch Fault(fault) { fail Mistake { line: at + 1, reason: fault.reason } }
  }

  name = settings.name else fail missing("name")
  spin = settings.spin else fail missing("spin")
  twists = settings.twists else fail missing("string")
  if card_at == lines.size { fail missing("card") }

  var drawing = List<Text>()
  for at in card_at + 1..lines.size {
    add_row(edit drawing, lines[at], settings.streams) catch Fault(fault) {
      fail Mistake { line: at + 1, reason: fault.reason }
    }
  }

  if drawing.size < rows {
    fail Mistake { line: none, reason: "the card has only {drawing.size} of its {rows} rows" }
  }

  if count_marks(drawing, is_nest) == 0 {
    fail Mistake { line: none, reason: "the card has no nest" }
  }

  if count_marks(drawing, holds_seed) == 0 {
    fail Mistake { line: none, reason: "the card has no seed" }
  }

  layout = sketch.to_layout(drawing.join("\n"), settings.streams)
  Card { name, hint: settings.hint else "", spin, twists, layout }
}

fn missing(keyword: Str) -> Mistake {
  Mistake { line: none, reason: "there's no `{keyword}` line" }
}

fn Settings.read(edit self, line: [u8]) {
  if line.trim().is_empty() { return }
  (keyword, rest) = printable(line).cut(' ')
  value = rest else ""
  is_repeated = match keyword {
    "name" => replace(edit @name, to_name(value)) is not none
    "hint" => replace(edit @hint, to_hint(value)) is not none
    "spin" => replace(edit @spin, to_spin(value)) is not none
    "string" => replace(edit @twists, to_twists(value)) is not none
    "stream" => return @add_stream(to_stream(value))
    else => fail Fault { reason: "expected `name`, `hint`, `spin`, `string`, `stream` or `card`" }
  }

  if is_repeated { fail Fault { reason: "this is a second `{keyword}` line" } }
}

fn Settings.add_stream(edit self, take stream: Stream) {
  if @streams.any(other => other.mark == stream.mark and other.side == stream.side) {
    fail Fault {
      reason: "`{Char(stream.mark)}` already has a stream on the {stream.side.name} side",
    }
  }

  @streams.push(stream)
}

fn printable(line: [u8]) -> Str {
  if line.find_where(byte => byte is not ' '..='~') is some(at) {
    fail Fault { reason: "column {at + 1} isn't printable ASCII" }
  }

  line.utf8() else panic("ASCII is UTF-8")
}

fn to_name(value: Str) -> Text {
  if 1 <= value.size <= max_name_size { return value }
  fail Fault { reason: "a name has 1 to {max_name_size} characters" }
}

fn to_hint(value: Str) -> Text {
  if value.size <= max_hint_size { return value }
  fail Fault { reason: "a hint has at most {max_hint_size} characters" }
}

fn to_spin(value: Str) -> Spin {
  if number_in(value, min_spin, max_spin) is some(spin) and spin % 2 == 0 { return spin }
  fail Fault { reason: "the spin is an even number from {min_spin} to {max_spin}" }
}

fn to_twists(value: Str) -> Size {
  number_in(value, min_twists, max_twists)
    else fail Fault { reason: "the string has {min_twists} to {max_twists} twists" }
}

fn to_stream(value: Str) -> Stream {
  [mark_text, side_name, flow_name, length_digits, period_digits] = value.words().list()
    else fail Fault { reason: "expected `stream MARK SIDE FLOW LENGTH PERIOD`" }

  mark = to_stream_mark(mark_text)
  side = Side.from_name(side_name) else fail Fault { reason: "a side is `garden` or `cage`" }
  flow = to_flow(flow_name)
  period = number_in(period_digits, 2, max_period)
    else fail Fault { reason: "a stream's period is from 2 to {max_period}" }
  length = number_in(length_digits, 1, period - 1)
    else fail Fault { reason: "a stream's length is at least 1, and less than its period" }
  if flow is :around(_) and steps_per_revolution % period != 0 {
    fail Fault { reason: "a wheel's period has to divide {steps_per_revolution}" }
  }

  Stream { mark, side, flow, length: u8(length), period: u8(period) }
}

fn to_stream_mark(word: Str) -> Mark {
  if word.bytes is [mark] and not fixed_marks.has(mark) { return mark }
  fail Fault {
    reason: "a stream's mark is one character, and isn't one of `{fixed_marks.utf8_lossy()}`",
  }
}

fn to_flow(word: Str) -> Flow {
  match word.cut(':') {
    ("left", none) => :left
    ("right", none) => :right
    ("up", none) => :up
    ("down", none) => :down
    ("around", some(hub)) => :around(to_cell(hub)
      else fail Fault { reason: "a wheel's hub is from 1,1 to {columns},{rows}" })
    else => fail Fault { reason: "a flow is `left`, `right`, `up`, `down` or `around:COLUMN,ROW`" }
  }
}

fn to_cell(place: Str) -> Cell? {
  (column, row) = place.cut(',')
  Cell { x: (try number_in(column, 1, columns)) - 1, y: (try number_in(try row, 1, rows)) - 1 }
}

fn number_in(digits: Str, low: Int, high: Int) -> Int? {
  number = try digits.trim().parse_digits(10)
  if low <= number <= high { number } else { none }
}

fn add_row(edit drawing: List<Text>, line: [u8], streams: [Stream]) {
  if drawing.size == rows {
    if line.trim().is_empty() { return }
    fail Fault { reason: "the card already has its {rows} rows" }
  }

  row = printable(line)
  if row.size != columns {
    fail Fault { reason: "a row has {columns} characters, and this has {row.size}" }
  }

  for x, mark in row.bytes {
    if not fixed_marks.has(mark) and not streams.any(stream => stream.mark == mark) {
      fail Fault { reason: "no stream has the mark `{Char(mark)}` in column {x + 1}" }
    }
  }

  drawing.push(row)
  if count_marks(drawing, is_nest) > 1 { fail Fault { reason: "a card has only one nest" } }
  if count_marks(drawing, holds_seed) > max_seeds {
    fail Fault { reason: "a card has at most {max_seeds} seeds" }
  }
}

fn count_marks(drawing: [Text], is_wanted: fn(Mark) -> Bool) -> Int {
  drawing.sum(row => row.bytes.count(is_wanted))
}
