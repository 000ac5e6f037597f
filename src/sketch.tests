import ./samples { pictures_with, row_text }

fn picture(line: Str, frame: Int) -> Text {
  pictures = pictures_with([line])
  row_text(0, line.size, cell => pictures.shows(frame, cell))
}

test "the card shows its two sides in turn" {
  expect picture("==.##", each(-2, 0, 2)) == "xx..."
  expect picture("==.##", each(-1, 1, 3)) == "...xx"
}

test "a stream moves one cell at each turn, the way that it flows" {
  expect picture(">>>>>>>>", 2) == "xx....xx"
  expect picture(">>>>>>>>", 4) == ".xx....x"
  expect picture("<<<<<<<<", 0) == "xx....xx"
  expect picture("<<<<<<<<", 2) == "x....xx."
}

test "streams rise and fall" {
  pictures = pictures_with(["^v", "^v", "^v", "^v"])
  expect pictures.shows(6, Cell { x: 0, y: 3 }) and pictures.shows(8, Cell { x: 0, y: 2 })
  expect not pictures.shows(3, Cell { x: 1, y: 2 }) and pictures.shows(5, Cell { x: 1, y: 2 })
}

test "a stream is only seen on its own path" { expect picture(">.....>.", 2) == "x.....x." }

test "one cell can be on a path on each side" {
  expect picture("+", each(0, 1, 2, 3)) == "x"
  expect picture("+", each(4, 5)) == "."
}

test "a drawing places the nest and the seeds" {
  layout = samples.layout_with([".o", "*@"])
  expect layout.nest == Cell { x: 1, y: 1 }
  expect layout.seeds == [Cell { x: 1, y: 0 }, Cell { x: 0, y: 1 }]
}

test "a wheel turns clockwise" {
  (turn, x, y) = each((0, 2, 1), (12, 1, 2), (24, 0, 1), (36, 1, 0))
  pictures = pictures_with(["www", "w.w", "www"])
  for row in 0..3 {
    expect row_text(row, 3, cell => pictures.shows(2 * turn, cell))
      == row_text(row, 3, cell => cell == Cell { x, y })
  }
}
