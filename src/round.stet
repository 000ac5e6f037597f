// One go at a card: gather its seeds before the string unwinds.
import ./bird { Bird, Command, Mishap, can_befall, has_entered_only_clear_cells }
import ./eye { Eye, Spin, is_next_frame, max_spin, min_spin }
import ./grid { Cell, are_adjacent }
import ./pictures { Pictures }

// Nothing is ever drawn on the nest, so the bird can always go back to it.
pub data Layout { pictures: Pictures, nest: Cell, seeds: List<Cell> }
  where is_sheltered(pictures, nest)

fn is_sheltered(pictures: Pictures, cell: Cell) -> Bool {
  pictures.rhythm(:garden, cell).length == 0 and pictures.rhythm(:cage, cell).length == 0
}

pub const frame_time = 100ms

// The string is measured in twists. Each frame uses these, and one for each lingering picture.
const twists_per_frame = 8
pub const twists_per_mishap = 400

// A notch of the dial is one more picture from each side.
pub type Notch = slower | faster
const pictures_per_notch = 2

pub type Move = steer(Command) | spin(Notch)

pub type Outcome = won | unwound

pub data Setback { mishap: Mishap, frame: Size }

pub type Round {
  // What lingers of the card's pictures, and so is solid.
  pub readonly eye: Eye,
  pub readonly bird: Bird,
  pub readonly nest: Cell,
  // The seeds that haven't been gathered yet.
  pub readonly seeds: List<Cell>,
  pub readonly twists: Size,
  // The spin that the player has asked for.
  pub readonly dial: Spin,
  pub readonly last_setback: Setback? = none,
}
  claim is_sheltered(@eye.pictures.value, @nest)
  // **The bird is never inside anything solid.**
  claim not @eye.is_solid(@bird.cell())
  claim if @last_setback is some(setback) { setback.frame <= @eye.frame }
  // **Nothing happens between frames,** whatever keys are pressed.
  claim every method except [advance] { is_same_moment(old self, self) }

// Only what the player has asked for may differ.
pub spec fn is_same_moment(before: Round, now: Round) -> Bool {
  identical(now.eye, before.eye)
    and now.bird.trail == before.bird.trail
    and now.nest == before.nest
    and now.seeds == before.seeds
    and now.twists == before.twists
    and now.last_setback == before.last_setback
}

pub fn Round.new(layout: Layout, spin: Spin, twists: Size) -> Round {
  claim is_start_of(result, layout, spin, twists)

  Round {
    eye: Eye.new(layout.pictures, spin),
    bird: Bird.new(layout.nest),
    nest: layout.nest,
    seeds: layout.seeds,
    twists,
    dial: spin,
  }
}

pub spec fn is_start_of(round: Round, layout: Layout, spin: Spin, twists: Size) -> Bool {
  identical(round.eye.pictures.value, layout.pictures)
    and round.eye.frame == 0
    and every settled in round.eye.spins { settled == spin }
    and round.dial == spin
    and round.nest == layout.nest
    and round.bird.trail == [layout.nest]
    and round.seeds == layout.seeds
    and round.twists == twists
    and round.last_setback is none
}

// A last seed that's reached on the last twist still counts.
pub fn Round.outcome(self) -> Outcome? {
  claim (result == :won) == @seeds.is_empty()
  claim (result is none) == (@seeds.size > 0 and @twists > 0)

  if @seeds.is_empty() { :won } else if @twists == 0 { :unwound } else { none }
}

// How many more frames the string would last at the present spin.
pub fn Round.frames_left(self) -> Int { @twists.ceil_div(twists_per_frame + @eye.spin()) }

pub fn Round.command(edit self, command: Command) {
  claim @dial == old @dial

  @bird.obey(command)
}

pub fn Round.turn_dial(edit self, notch: Notch) {
  claim @dial == (old @dial + if notch is :faster { 2 } else { -2 }).clamp(2, 16)

  @dial = match notch {
    :slower => max(@dial - pictures_per_notch, min_spin)
    :faster => min(@dial + pictures_per_notch, max_spin)
  }
}

pub fn Round.make_move(edit self, move: Move) {
  match move {
    :steer(command) => @command(command)
    :spin(notch) => @turn_dial(notch)
  }
}

// Plays one frame.
pub fn Round.advance(edit self) {
  // **The string only unwinds,** so every round ends, and then it stays as it ended.
  claim if (old self).outcome() is none { @twists < old @twists } else { identical(self, old self) }

  // A frame costs just what README.md says, so no slip can end a round early.
  claim if (old self).outcome() is none {
    @twists == max(old @twists - 8 - @eye.spin() - if @mishap_now() is none { 0 } else { 400 }, 0)
  }

  // **The scene moves on by one frame,** on the same card, with its spin following the dial.
  claim if (old self).outcome() is none { is_next_frame(old @eye, @eye, old @dial) }
  claim @dial == old @dial

  // **Nothing vanishes that wasn't in the warning shade.**
  claim every cell: Cell {
    if (old @eye).is_solid(cell) and not @eye.is_solid(cell) { (old @eye).look(cell) is :vanishing }
  }

  // **The bird goes on from where it was, through clear cells,** unless a real mishap, which the
  // player is told of, sends it to the nest.
  claim if (old self).outcome() is none {
    if @mishap_now() is some(mishap) {
      can_befall(mishap, old @bird.cell(), @eye) and @bird.trail == [@nest]
    } else {
      @bird.trail[0] == old @bird.cell() and has_entered_only_clear_cells(@bird.trail, @eye)
    }
  }

  claim if (old self).outcome() is none { @bird.trail.size <= 5 }
  claim @nest == old @nest

  // **A seed is gathered exactly when the bird reaches it,** and it stays gathered.
  claim if (old self).outcome() is none {
    every cell: Cell {
      @seeds.has(cell) == ((old @seeds).has(cell) and not can_peck(@bird, @eye, cell))
    }
  }

  if @outcome() is not none { return }
  before = copy @eye
  @eye.advance(@dial)
  var used = twists_per_frame + @eye.spin()
  if @bird.fly(before, @eye) is some(mishap) {
    @bird = Bird.new(@nest)
    @last_setback = Setback { mishap, frame: @eye.frame }
    used += twists_per_mishap
  }

  @seeds.retain(seed => not can_peck(@bird, @eye, seed))
  @twists = max(@twists - used, 0)
}

// The mishap in the frame that has just been played, if there was one.
spec fn Round.mishap_now(self) -> Mishap? {
  if @last_setback is some(setback) and setback.frame == @eye.frame { setback.mishap } else { none }
}

// This is for claims, which can't call a method that edits.
pub fn Round.one_frame_later(self) -> Round {
  var later = copy self
  later.advance()
  later
}

// The beak reaches one cell, since it's hard to stop on an exact one. It can't reach into a smear.
fn can_peck(bird: Bird, eye: Eye, seed: Cell) -> Bool {
  claim result
    == (not eye.is_solid(seed)
      and any cell in bird.trail { cell == seed or are_adjacent(cell, seed) })

  bird.trail.any(cell => (cell.x - seed.x).abs() + (cell.y - seed.y).abs() <= 1)
    and not eye.is_solid(seed)
}
