// How the bird moves through the solid scene.
import ./eye { Eye, Look }
import ./grid { Cell, Direction, are_adjacent, rows }
import ./pictures

// A perch gives them all back, unless it's about to vanish. Without that exception, hopping between
// passing twigs at the slowest spin would beat every bridge.
pub const max_flaps = 3

// A flap's arc is counted in frames. A bird that walks off a ledge joins it near the top.
const rising_frames = 2
const arc_at_ledge = 4
const arc_end = 9
type Arc = Int where 0 <= it <= arc_end

table drift(arc: Arc) -> Direction? {
  0 or 1      => :up
  5 or 7 or 9 => :down
  else        => none
}

pub type Heading = left | right

// A bird is caged when a picture lands on it and there's no way out.
pub type Mishap = fell | caged

pub type Bird {
  // The cells that it was in during the last frame, in order.
  pub readonly trail: List<Cell>,
  pub readonly facing: Heading = :right,
  pub readonly is_moving: Bool = false,
  pub readonly flaps: Size = max_flaps,
  arc: Arc = arc_at_ledge,
  wants_flap: Bool = false,
}
  claim @trail.size > 0
  // **No jumping.** It only ever moves to a cell that shares a side with its own.
  claim every at in 1..@trail.size { are_adjacent(@trail[at - 1], @trail[at]) }

pub fn Bird.new(cell: Cell) -> Bird { Bird { trail: [cell] } }

pub fn Bird.cell(self) -> Cell { @trail[@trail.size - 1] }

pub fn Bird.is_rising(self) -> Bool { @arc <= rising_frames }

// A terminal doesn't say when a key is let go, so the bird keeps going until it's told otherwise.
pub type Command = head(Heading) | stop | flap

pub fn Bird.obey(edit self, command: Command) {
  claim @trail == old @trail

  match command {
    :head(heading) => (@facing, @is_moving) = (heading, true)
    :stop => @is_moving = false
    :flap => @wants_flap = true
  }
}

// Moves the bird through one frame, in which the scene has changed from `before` to `now`.
pub fn Bird.fly(edit self, before: Eye, now: Eye) -> Mishap? {
  claim @trail[0] == old @cell()

  // **No passing through.** Every cell that it enters is clear, and so is the one where it ends up.
  claim has_entered_only_clear_cells(@trail, now)
  claim result is not none or not now.is_solid(@cell())

  // A mishap comes before any move, so going back to the nest never loses a seed on the trail.
  claim result is none or @trail.size == 1
  claim if result is some(mishap) { can_befall(mishap, old @cell(), now) }

  // It can't cross the card in a frame: a push, a hop up a step and a drift are the most it does.
  claim @trail.size <= 5

  @trail = [@cell()]
  @start_flap()
  if drift(@arc) == :down and @cell().neighbor(:down) is none { return :fell }
  if now.is_solid(@cell()) and not @escape(before, now) { return :caged }

  // It goes sideways once in a turn, and so keeps pace with the scenery.
  if @is_moving and pictures.side_at(now.frame) is :garden { @move_forward(now) }
  if drift(@arc) is some(direction) { _ = @step(direction, now) }

  @arc = min(@arc + 1, arc_end)
  if not @is_rising() and @is_perched(now) {
    @arc = arc_at_ledge
    if @perch(now) is not :vanishing { @flaps = max_flaps }
  }

  none
}

pub spec fn has_entered_only_clear_cells(trail: [Cell], eye: Eye) -> Bool {
  every at in 1..trail.size { not eye.is_solid(trail[at]) }
}

// A bird only falls from the bottom row, and is only caged with something solid on it and in every
// cell beside it.
pub spec fn can_befall(mishap: Mishap, cell: Cell, eye: Eye) -> Bool {
  match mishap {
    :fell => cell.y == rows - 1
    :caged => eye.is_solid(cell) and every other: Cell {
      if are_adjacent(cell, other) { eye.is_solid(other) }
    }
  }
}

pub fn Bird.is_perched(self, eye: Eye) -> Bool { @perch(eye) is not :clear }

fn Bird.perch(self, eye: Eye) -> Look {
  below = @cell().neighbor(:down) else return :clear
  eye.look(below)
}

// Steps aside from a picture that has landed on the bird. It prefers a cell that was already clear,
// so that a bar pushes it along, and only slips past a thin bar if it has to.
fn Bird.escape(edit self, before: Eye, now: Eye) -> Bool {
  ways: [Direction; 4] = match @facing {
    :left => [:up, :left, :right, :down]
    :right => [:up, :right, :left, :down]
  }

  for way in ways {
    if is_open(@cell(), way, before) and @step(way, now) { return true }
  }

  for way in ways {
    if @step(way, now) { return true }
  }

  false
}

// A flap waits until the last one has done its lifting, so that quick taps aren't wasted.
fn Bird.start_flap(edit self) {
  if not @wants_flap or @arc < rising_frames { return }
  @wants_flap = false
  if @flaps > 0 { (@arc, @flaps) = (0, @flaps - 1) }
}

// A bird on foot hops up a step that's one cell high.
fn Bird.move_forward(edit self, eye: Eye) {
  forward: Direction = match @facing {
    :left => :left
    :right => :right
  }

  if @step(forward, eye) or not @is_perched(eye) { return }
  above = @cell().neighbor(:up) else return
  if is_open(above, forward, eye) and @step(:up, eye) { _ = @step(forward, eye) }
}

// This is the only way that the bird moves. Returns false if something is in the way.
fn Bird.step(edit self, direction: Direction, eye: Eye) -> Bool {
  next = @cell().neighbor(direction) else return false
  if eye.is_solid(next) { return false }
  @trail.push(next)
  true
}

fn is_open(from: Cell, direction: Direction, eye: Eye) -> Bool {
  from.neighbor(direction) is some(next) and not eye.is_solid(next)
}
