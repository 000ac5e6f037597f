import ./samples { layout_with }

fn walking_right(corner: [Str], twists: Size, spin: Spin = 2) -> Round {
  var round = Round.new(layout_with(corner), spin, twists)
  round.command(:head(:right))
  round
}

fn Round.play(edit self, frames: Int) {
  for _ in 0..frames { @advance() }
}

test "gathering every seed wins" {
  var round = walking_right(["@.o.o", "====="], 1000)
  round.play(2)
  expect round.seeds.size == 1 and round.outcome() is none
  round.play(4)
  expect round.outcome() == :won and round.twists == 940
}

test "the last seed counts on the last twist, and not after it" {
  twists = each(50, 51)
  var round = walking_right(["@...o", "====="], twists)
  round.play(10)
  expect round.twists == 0 and round.outcome() == if twists == 51 { :won } else { :unwound }
}

test "the beak reaches the next cell, but not round a corner or into a smear" {
  var round = Round.new(layout_with([".oo", "o@*", ".="]), 10, 1000)
  round.advance()
  expect round.seeds == [Cell { x: 2, y: 0 }, Cell { x: 2, y: 1 }]
}

test "a faster spin unwinds the string sooner" {
  (spin, frames) = each((2, 24), (16, 10))
  var round = walking_right(["@#o", "==="], 240, spin)
  expect round.frames_left() == frames
  round.play(frames - 1)
  expect round.outcome() is none
  round.advance()
  expect round.outcome() == :unwound
}

test "a fall costs string and sends the bird to its nest, with the seeds that it had" {
  var round = walking_right(["o.@.o", "====="], 1000)
  while round.last_setback is none { round.advance() }
  expect round.last_setback?.mishap == :fell and round.seeds == [Cell { x: 0, y: 0 }]
  expect round.bird.cell() == round.nest and not round.bird.is_moving
  expect round.twists == 1000 - 10 * round.eye.frame - 400
}

test "so does being caged" {
  var round = walking_right(["@}}}}#o", "======="], 1000, 6)
  while round.last_setback is none and round.outcome() is none { round.advance() }
  expect round.last_setback?.mishap == :caged and round.bird.cell() == round.nest
}

test "the dial stops at each end, and the spin follows it" {
  var round = walking_right(["@#o", "==="], 10_000)
  round.turn_dial(:slower)
  expect round.dial == 2
  for _ in 0..9 { round.turn_dial(:faster) }
  round.play(18)
  expect round.dial == 16 and round.eye.spin() == 16
}
