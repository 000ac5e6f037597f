import ./samples { layout_with }

fn walking_right(corner: [Str], twists: Size, spin: Spin = 2) -> Round {
  var game = Round.new(layout_with(corner), spin, twists)
  game.command(:head(:right))
  game
}

fn Round.play(edit self, frames: Int) {
  for _ in 0..frames { @advance() }
}

test "gathering every seed wins" {
  var game = walking_right(["@.o.o", "====="], 1000)
  game.play(2)
  expect game.seeds.size == 1 and game.outcome() is none
  game.play(4)
  expect game.outcome() == :won and game.twists == 940
}

test "the last seed counts on the last twist, and not after it" {
  twists = each(50, 51)
  var game = walking_right(["@...o", "====="], twists)
  game.play(10)
  expect game.twists == 0 and game.outcome() == if twists == 51 { :won } else { :unwound }
}

test "the beak reaches the next cell, but not round a corner or into a smear" {
  var game = Round.new(layout_with([".oo", "o@*", ".="]), 10, 1000)
  game.advance()
  expect game.seeds == [Cell { x: 2, y: 0 }, Cell { x: 2, y: 1 }]
}

test "a faster spin unwinds the string sooner" {
  (spin, frames) = each((2, 24), (16, 10))
  var game = walking_right(["@#o", "==="], 240, spin)
  expect game.frames_left() == frames
  game.play(frames - 1)
  expect game.outcome() is none
  game.advance()
  expect game.outcome() == :unwound
}

test "a fall costs string and sends the bird to its nest, with the seeds that it had" {
  var game = walking_right(["o.@.o", "====="], 1000)
  while game.last_setback is none { game.advance() }
  expect game.last_setback?.mishap == :fell and game.seeds == [Cell { x: 0, y: 0 }]
  expect game.flier.cell() == game.nest and not game.flier.is_moving
  expect game.twists == 1000 - 10 * game.scene.frame - 400
}

test "so does being caged" {
  var game = walking_right(["@}}}}#o", "======="], 1000, 6)
  while game.last_setback is none and game.outcome() is none { game.advance() }
  expect game.last_setback?.mishap == :caged and game.flier.cell() == game.nest
}

test "the dial stops at each end, and the spin follows it" {
  var game = walking_right(["@#o", "==="], 10_000)
  game.turn_dial(:slower)
  expect game.dial == 2
  for _ in 0..9 { game.turn_dial(:faster) }
  game.play(18)
  expect game.dial == 16 and game.scene.spin() == 16
}
