import ./eye { Spin }
import ./grid
import ./samples { pictures_with }

// A bird on a card, with no seeds or string.
data Trial { eye: Eye, bird: Bird }

fn start(corner: [Str], x: Int, y: Int, spin: Spin = 2) -> Trial {
  Trial { eye: Eye.new(pictures_with(corner), spin), bird: Bird.new(Cell { x, y }) }
}

// Stops at the first mishap.
fn Trial.run(edit self, frames: Int) -> Mishap? {
  for _ in 0..frames {
    before = copy @eye
    @eye.advance(@eye.spin())
    if @bird.fly(before, @eye) is some(mishap) { return mishap }
  }

  none
}

fn Trial.place(self) -> (Int, Int) { (@bird.cell().x, @bird.cell().y) }

const low_perch: List<Text> = ["", "", "", "", "", "", "", "", "", "="]

test "it walks a cell at each turn until it's stopped or blocked" {
  var trial = start(["......#", "=======."], 0, 0)
  trial.bird.obey(:head(:right))
  expect trial.run(4) is none and trial.place() == (2, 0)
  trial.bird.obey(:stop)
  expect trial.run(4) is none and trial.place() == (2, 0)
  trial.bird.obey(:head(:right))
  expect trial.run(20) is none and trial.place() == (5, 0)
  trial.bird.obey(:head(:left))
  expect trial.run(20) is none and trial.place() == (0, 0)
}

test "it hops up a step of one cell, but not of two" {
  var trial = start(["", "....=", "....=", "..===", "====="], 0, 3)
  trial.bird.obey(:head(:right))
  expect trial.run(20) is none and trial.place() == (3, 2)
}

test "a flap lifts it two cells, and landing gives the flap back" {
  var trial = start(low_perch, 0, 8)
  trial.bird.obey(:flap)
  expect trial.run(5) is none and trial.place() == (0, 6) and trial.bird.flaps == 2
  expect trial.run(3) is none and trial.place() == (0, 8) and trial.bird.flaps == 3
}

test "a perch that's about to vanish gives no flaps back" {
  (spin, flaps) = each((2, 2), (10, 3))
  var trial = start(["", "", "", "....>"], 4, 2, spin)
  trial.bird.obey(:flap)
  expect trial.run(8) is none and trial.bird.is_perched(trial.eye)
  expect trial.bird.flaps == flaps
}

test "a held key gets the full lift from three flaps, and no more" {
  var trial = start(low_perch, 0, 8), highest = 8
  for _ in 0..12 {
    trial.bird.obey(:flap)
    expect trial.run(1) is none
    highest = min(highest, trial.bird.cell().y)
  }

  expect highest == 2 and trial.bird.flaps == 0
}

test "it walks over a bridge of smeared twigs, which isn't there at a slow spin" {
  spin = each(2, 10)
  var trial = start(["", "=<<<<<<<<<<<<="], 0, 0, spin)
  trial.bird.obey(:head(:right))
  _ = trial.run(26)
  expect (trial.place() == (13, 0)) == (spin == 10)
}

test "it gets through sliding bars, unless they're smeared into a wall" {
  spin = each(2, 10)
  var trial = start(["..v..#", "..v..#", "======"], 0, 1, spin)
  trial.bird.obey(:head(:right))
  expect trial.run(40) is none and trial.place() == if spin == 2 { (4, 1) } else { (1, 1) }
}

test "a rising twig lifts it" {
  var trial = start(["^", "^", "^", "^", "^", "^", "^"], 0, 5)
  expect trial.run(6) is none and trial.place() == (0, 2)
}

test "a sweeping bar pushes it along, even if it faces the bar" {
  var trial = start(["}}}}}}}}", "========"], 1, 0)
  trial.bird.obey(:head(:left))
  trial.bird.obey(:stop)
  expect trial.run(9) is none and trial.place() == (5, 0)
}

test "against a wall, it slips past a thin bar, and is caged by a smeared one" {
  corner: List<Text> = ["}}}}#", "====="]
  var slow = start(corner, 2, 0, 2), fast = start(corner, 2, 0, 4)
  expect slow.run(10) is none and slow.place() == (2, 0)
  expect fast.run(10) == :caged
}

// Returns where the bird is pushed to, when this iron suddenly appears on and around it.
fn caught_by_iron(corner: [Str], heading: Heading) -> (Int, Int) {
  before = Eye.new(pictures_with([]), 2)
  now = Eye.new(pictures_with(corner), 2)
  var bird = Bird.new(Cell { x: 1, y: 1 })
  bird.obey(:head(heading))
  bird.obey(:stop)
  expect bird.fly(before, now) is none
  (bird.cell().x, bird.cell().y)
}

test "a picture pushes it up, or else forward, back or down" {
  heading = each(Heading.left, Heading.right)
  (forward, back) = if heading is :left { (0, 2) } else { (2, 0) }
  blocked_ahead = if heading is :left { "##." } else { ".##" }
  expect caught_by_iron(["...", ".#."], heading) == (1, 0)
  expect caught_by_iron([".#.", ".#."], heading) == (forward, 1)
  expect caught_by_iron([".#.", blocked_ahead], heading) == (back, 1)
  expect caught_by_iron([".#.", "###"], heading) == (1, 2)
}

test "the rim stops it at the top and on the right" {
  var trial = start(["", "", "=".repeat(grid.columns)], 36, 1)
  trial.bird.obey(:head(:right))
  trial.bird.obey(:flap)
  expect trial.run(4) is none and trial.place() == (37, 0)
  expect trial.run(20) is none and trial.place() == (37, 1)
}

test "with nothing below, it falls off the card" {
  var trial = start([], 3, 0)
  expect trial.run(40) == :fell and trial.place() == (3, grid.rows - 1)
}
