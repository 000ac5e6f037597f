import ./samples { gap_card, gap_card_with }

fn row(start: Str) -> Text { start.pad_end(38, '.') }

fn mistake_in(contents: [u8]) -> Mistake? {
  _ = parse(contents) catch mistake { return mistake }
  none
}

test "a file gives the card's settings, its nest and its seeds" {
  card = parse(gap_card)
  expect (card.name, card.hint, card.spin, card.twists) == ("The Gap", "Walk right.", 10, 1300)
  expect card.layout.nest == Cell { x: 2, y: 12 } and card.layout.seeds == [Cell { x: 20, y: 12 }]
  expect samples.row_text(13, 18, cell => card.layout.pictures.shows(0, cell))
    == "xxxxxxxx....xx..xx"
}

test "the order of the settings, blank lines and Windows line endings make no difference" {
  lines = gap_card.lines()
  shuffled = "\n" + lines[..5].reversed().join("\n \n") + "\n\n" + lines[5..].join("\n")
  same = each(shuffled, gap_card.replace("\n", "\r\n"), gap_card + "\n\r\n")
  expect parse(same) == parse(gap_card)
}

test "spaces may follow the word card" {
  expect parse(gap_card_with(6, "card  ")) == parse(gap_card)
}

test "the hint is optional" {
  expect parse(gap_card_with(2, each("", "hint", "hint "))).hint == ""
}

test "each setting may reach its limits" {
  (line, text) = each(
    (1, "name x"),
    (1, "name {"~ ".repeat(10)}!"),
    (2, "hint {"x".repeat(76)}"),
    (3, "spin 2"),
    (3, "spin  16 "),
    (4, "string 100"),
    (4, "string 60000"),
    (5, "stream < cage up 1 2"),
    (5, "stream <  cage down 47 48"),
    (5, "stream < cage around:1,1 1 48"),
    (5, "stream < cage around:38,18 2 3"),
    (24, row("o".repeat(19))),
  )
  expect mistake_in(gap_card_with(line, text)) is none
}

test "a mark may have a stream on each side, and * holds a seed too" {
  streams = "stream * garden right 1 4\nstream * cage around:3,2 5 12"
  layout = parse(gap_card_with(2, streams).replace("@.", "@*")).layout
  cell = Cell { x: 3, y: 12 }
  expect layout.seeds == [cell, Cell { x: 20, y: 12 }]
  expect layout.pictures.rhythm(:garden, cell) == pictures.Rhythm { start: 3, length: 1, period: 4 }
  expect layout.pictures.rhythm(:cage, cell) == pictures.Rhythm { start: 11, length: 5, period: 12 }
}

test "a line with a mistake is named, with the reason" {
  (line, text, reason) = each(
    (1, "name", "1 to 21"),
    (1, "name {"x".repeat(22)}", "1 to 21"),
    (1, "name The\x1bGap", "column 9 isn't printable"),
    (1, "name Caf\u{e9}", "printable"),
    (1, "name \x7f", "printable"),
    (1, "Name The Gap", "expected `name`"),
    (2, "hint {"x".repeat(77)}", "at most 76"),
    (2, "name Again", "second `name`"),
    (3, "hint Again", "second `hint`"),
    (4, "spin 10", "second `spin`"),
    (5, "string 1300", "second `string`"),
    (3, "spin {each("7", "0", "18", "-2", "+2", "2 2", "two", "")}", "even number from 2 to 16"),
    (4, "string {each("99", "60001", "1e3", "9".repeat(30))}", "100 to 60000"),
    (5, "stream < garden left {each("2", "2 6 1")}", "expected `stream MARK"),
    (5, "stream {each(".", "=", "#", "@", "o", "<<")} garden left 2 6", "isn't one of `.=#@o`"),
    (5, "stream < sky left 2 6", "side"),
    (5, "stream < garden {each("back", "around", "left:1,1")} 2 6", "flow"),
    (5, "stream < garden around:{each("0,1", "39,1", "1,0", "1,19", "1", "1,1,1")} 2 6", "hub"),
    (5, "stream < garden left {each("0 6", "6 6", "258 6")}", "length"),
    (5, "stream < garden left {each("1 49", "1 0", "2 262")}", "period"),
    (5, "stream < garden around:1,1 2 7", "divide 48"),
    (6, "stream < garden right 1 3", "already has a stream on the garden side"),
    (6, "card 1", "expected"),
    (7, ".".repeat(37), "this has 37"),
    (7, ".".repeat(39), "this has 39"),
    (8, "", "this has 0"),
    (24, row("..x"), "mark `x` in column 3"),
    (24, row(each("*", " ")), "no stream has the mark"),
    (24, row("@"), "one nest"),
    (24, row("o".repeat(20)), "at most 20 seeds"),
  )
  expect parse(gap_card_with(line, text)) fails mistake
    and mistake.line == line
    and mistake.reason.contains(reason)
}

test "nothing may follow the last row" { expect mistake_in(gap_card + row(""))?.line == 25 }

test "no line is blamed for something that's missing" {
  (contents, reason) = each(
    ("", "there's no `name` line"),
    (gap_card_with(3, ""), "there's no `spin` line"),
    (gap_card_with(4, ""), "there's no `string` line"),
    (gap_card.lines()[..5].join("\n"), "there's no `card` line"),
    (gap_card.lines()[..23].join("\n"), "the card has only 17 of its 18 rows"),
    (gap_card_with(19, row("o")), "the card has no nest"),
    (gap_card_with(19, row("@")), "the card has no seed"),
  )
  expect mistake_in(contents) == Mistake { line: none, reason }
}

test "only the first mistake is reported" {
  expect mistake_in(gap_card_with(7, "x").replace("spin 10", "spin 7"))?.line == 3
  expect mistake_in(gap_card_with(24, "x").replace(".@.", "@@."))?.line == 19
}

test "a damaged file is read or refused, and a reason is safe to print" (changes: List<(u16, u8)>) {
  var contents = copy gap_card.bytes
  for (at, byte) in changes.first_items(3) { contents[Int(at) % contents.size] = byte }
  if mistake_in(contents) is some(mistake) {
    expect mistake.reason.bytes.all(byte => byte is ' '..='~')
  }
}
