import ./samples { pictures_with, row_text }

fn solid_row(eye: Eye) -> Text { row_text(0, 12, cell => eye.is_solid(cell)) }

fn twigs_at(spin: Spin) -> Eye { Eye.new(pictures_with([">>>>>>>>>>>>"]), spin) }

test "a faster spin smears twigs into a bridge" {
  expect solid_row(twigs_at(2)) == "x....xx....x"
  expect solid_row(twigs_at(6)) == "x..xxxx..xxx"
  expect solid_row(twigs_at(10)) == "xxxxxxxxxxxx"
}

test "a faster spin smears bars into a wall" {
  bars = pictures_with(["v"])
  var slow = Eye.new(bars, 8), fast = Eye.new(bars, 10), open_frames = 0
  for _ in 0..12 {
    slow.advance(8)
    fast.advance(10)
    if not slow.is_solid(Cell { x: 0, y: 0 }) { open_frames += 1 }
    expect fast.is_solid(Cell { x: 0, y: 0 })
  }

  expect open_frames == 2
}

test "both sides linger at the slowest spin" {
  var eye = Eye.new(pictures_with(["==..##"]), min_spin)
  for _ in 0..4 {
    eye.advance(min_spin)
    expect solid_row(eye) == "xx..xx......"
  }
}

test "what's solid matches a stack of the last pictures" (first: Spin, wishes: List<Spin>) {
  pictures = pictures_with([">>>+<<}}}v=#"])
  picture_count = Int(first)
  var eye = Eye.new(pictures, first)
  var stack = List.filled_by(picture_count, at => at + 1 - picture_count)
  for wanted in wishes {
    eye.advance(wanted)
    stack.push(eye.frame)
    expect stack.size >= eye.spin()  // Otherwise a picture has come back.
    stack.remove_range(0, stack.size - eye.spin())
    expect solid_row(eye)
      == row_text(0, 12, cell => stack.any(shown => pictures.shows(shown, cell)))
  }
}

fn warned_row(eye: Eye) -> Text { row_text(0, 12, cell => eye.look(cell) is :vanishing) }

test "the tail of a smear has a warning, and a whole bridge has none" {
  expect warned_row(twigs_at(6)) == "...xx....xx."
  expect warned_row(twigs_at(10)) == "............"
}

test "slowing down gives a bridge the whole warning before it breaks" {
  var eye = twigs_at(10)
  for _ in 0..warning_frames {
    eye.advance(min_spin)
    expect solid_row(eye) == "xxxxxxxxxxxx"
  }

  eye.advance(min_spin)
  expect eye.spin() == 9 and solid_row(eye) == "xxx.xxxxx.xx"
}

test "a cell looks like the newest picture that inked it" {
  eye = Eye.new(pictures_with(["=#."]), max_spin)
  expect eye.look(Cell { x: 0, y: 0 }) == :lasting(:garden, 0)
  expect eye.look(Cell { x: 1, y: 0 }) == :lasting(:cage, 1)
  expect eye.look(Cell { x: 2, y: 0 }) == :clear
}
