import ./eye { Spin }
import ./grid
import ./samples { card_with }

data Flight { scene: Eye, flier: Bird }

fn start(corner: [Str], x: Int, y: Int, spin: Spin = 2) -> Flight {
  Flight { scene: Eye.new(card_with(corner), spin), flier: Bird.new(Cell { x, y }) }
}

// Stops at the first mishap.
fn Flight.run(edit self, frames: Int) -> Mishap? {
  for _ in 0..frames {
    before = copy @scene
    @scene.advance(@scene.spin())
    if @flier.fly(before, @scene) is some(mishap) { return mishap }
  }

  none
}

fn Flight.place(self) -> (Int, Int) { (@flier.cell().x, @flier.cell().y) }

const low_perch: List<Text> = ["", "", "", "", "", "", "", "", "", "="]

test "it walks a cell at each turn until it's stopped or blocked" {
  var flight = start(["......#", "=======."], 0, 0)
  flight.flier.obey(:head(:right))
  expect flight.run(4) is none and flight.place() == (2, 0)
  flight.flier.obey(:stop)
  expect flight.run(4) is none and flight.place() == (2, 0)
  flight.flier.obey(:head(:right))
  expect flight.run(20) is none and flight.place() == (5, 0)
  flight.flier.obey(:head(:left))
  expect flight.run(20) is none and flight.place() == (0, 0)
}

test "it hops up a step of one cell, but not of two" {
  var flight = start(["", "....=", "....=", "..===", "====="], 0, 3)
  flight.flier.obey(:head(:right))
  expect flight.run(20) is none and flight.place() == (3, 2)
}

test "a flap lifts it two cells, and landing gives the flap back" {
  var flight = start(low_perch, 0, 8)
  flight.flier.obey(:flap)
  expect flight.run(5) is none and flight.place() == (0, 6) and flight.flier.flaps == 2
  expect flight.run(3) is none and flight.place() == (0, 8) and flight.flier.flaps == 3
}

test "a perch that's about to vanish gives no flaps back" {
  (spin, flaps) = each((2, 2), (10, 3))
  var flight = start(["", "", "", "....>"], 4, 2, spin)
  flight.flier.obey(:flap)
  expect flight.run(8) is none and flight.flier.is_perched(flight.scene)
  expect flight.flier.flaps == flaps
}

test "a held key gets the full lift from three flaps, and no more" {
  var flight = start(low_perch, 0, 8), highest = 8
  for _ in 0..12 {
    flight.flier.obey(:flap)
    expect flight.run(1) is none
    highest = min(highest, flight.flier.cell().y)
  }

  expect highest == 2 and flight.flier.flaps == 0
}

test "it walks over a bridge of smeared twigs, which isn't there at a slow spin" {
  spin = each(2, 10)
  var flight = start(["", "=<<<<<<<<<<<<="], 0, 0, spin)
  flight.flier.obey(:head(:right))
  _ = flight.run(26)
  expect (flight.place() == (13, 0)) == (spin == 10)
}

test "it gets through sliding bars, unless they're smeared into a wall" {
  spin = each(2, 10)
  var flight = start(["..v..#", "..v..#", "======"], 0, 1, spin)
  flight.flier.obey(:head(:right))
  expect flight.run(40) is none and flight.place() == if spin == 2 { (4, 1) } else { (1, 1) }
}

test "a rising twig lifts it" {
  var flight = start(["^", "^", "^", "^", "^", "^", "^"], 0, 5)
  expect flight.run(6) is none and flight.place() == (0, 2)
}

test "a sweeping bar pushes it along, even if it faces the bar" {
  var flight = start(["}}}}}}}}", "========"], 1, 0)
  flight.flier.obey(:head(:left))
  flight.flier.obey(:stop)
  expect flight.run(9) is none and flight.place() == (5, 0)
}

test "against a wall, it slips past a thin bar, and is caged by a smeared one" {
  corner: List<Text> = ["}}}}#", "====="]
  var slow = start(corner, 2, 0, 2), fast = start(corner, 2, 0, 4)
  expect slow.run(10) is none and slow.place() == (2, 0)
  expect fast.run(10) == :caged
}

// Returns where the bird is pushed to, when this iron suddenly appears on and around it.
fn caught_by_iron(corner: [Str], heading: Heading) -> (Int, Int) {
  before = Eye.new(card_with([]), 2)
  now = Eye.new(card_with(corner), 2)
  var flier = Bird.new(Cell { x: 1, y: 1 })
  flier.obey(:head(heading))
  flier.obey(:stop)
  expect flier.fly(before, now) is none
  (flier.cell().x, flier.cell().y)
}

test "a picture pushes it up, or else forward, back or down" {
  heading = each(Heading.left, Heading.right)
  (forward, back) = if heading is :left { (0, 2) } else { (2, 0) }
  blocked_ahead = if heading is :left { "##." } else { ".##" }
  expect caught_by_iron(["...", ".#."], heading) == (1, 0)
  expect caught_by_iron([".#.", ".#."], heading) == (forward, 1)
  expect caught_by_iron([".#.", blocked_ahead], heading) == (back, 1)
  expect caught_by_iron([".#.", "###"], heading) == (1, 2)
}

test "the rim stops it at the top and on the right" {
  var flight = start(["", "", "=".repeat(grid.columns)], 36, 1)
  flight.flier.obey(:head(:right))
  flight.flier.obey(:flap)
  expect flight.run(4) is none and flight.place() == (37, 0)
  expect flight.run(20) is none and flight.place() == (37, 1)
}

test "with nothing below, it falls off the card" {
  var flight = start([], 3, 0)
  expect flight.run(40) == :fell and flight.place() == (3, grid.rows - 1)
}
