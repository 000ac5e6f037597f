// What lingers in the eye, which is also what's solid.
import ./grid { Cell }
import ./pictures { Pictures, Side }

// A spin is measured by how many pictures it leaves in the eye. Even the slowest leaves one of each
// side, so that things that stand still are always solid.
pub const min_spin = 2
pub const max_spin = 16
pub type Spin = Int where min_spin <= it <= max_spin

// A cell is in the warning shade for its last this many frames.
pub const warning_frames = 4

// The card's pictures follow from the frame's number, so none has to be stored. `spins` has the
// spin now and at each frame of the warning time. Those are settled, whatever the player does next,
// which is how the eye knows exactly what's about to vanish.
pub type Eye {
  pub readonly pictures: Frozen<Pictures>,
  pub readonly frame: Size,
  pub readonly spins: [Spin; warning_frames + 1],
}
  claim every ahead in 0..warning_frames { (@spins[ahead + 1] - @spins[ahead]).abs() <= 1 }

// How a cell looks. `age` is how many frames ago it was last inked.
pub type Look = clear | lasting(side: Side, age: Size) | vanishing

pub fn Eye.new(take pictures: Pictures, spin: Spin) -> Eye {
  Eye { pictures: Frozen.of(pictures), frame: 0, spins: [spin; warning_frames + 1] }
}

pub fn Eye.spin(self) -> Spin { @spins[0] }

// Moves on a frame, and settles one more spin, a step closer to `wanted`. With only one more
// picture at a time, none that has vanished can come back.
pub fn Eye.advance(edit self, wanted: Spin) {
  claim is_next_frame(old self, self, wanted)

  // **A picture that has vanished never comes back.**
  claim @frame - @spin() >= old @frame - old @spin()

  @frame += 1
  for ahead in 0..warning_frames { @spins[ahead] = @spins[ahead + 1] }
  @spins[warning_frames] += (wanted - @spins[warning_frames]).sign()
}

// Exactly one frame later, on the same card, with the spin a step closer to `wanted`. The warning
// is only exact for a scene that moves on like this.
pub spec fn is_next_frame(before: Eye, now: Eye, wanted: Spin) -> Bool {
  last_settled = before.spins[warning_frames]
  now.frame == before.frame + 1
    and identical(now.pictures, before.pictures)
    and every ahead in 0..warning_frames { now.spins[ahead] == before.spins[ahead + 1] }
    and now.spins[warning_frames] == last_settled + (wanted - last_settled).sign()
}

pub fn Eye.is_solid(self, cell: Cell) -> Bool {
  // **The solid scene is the union of the most recent frames,** as many as the spin says.
  claim result == any age in 0..@spin() { @pictures.shows(@frame - age, cell) }

  @age_after(0, cell) is not none
}

pub fn Eye.look(self, cell: Cell) -> Look {
  // **Anything solid is visible,** and nothing else is.
  claim (result is not :clear) == @is_solid(cell)
  claim (result is :vanishing)
    == (@is_solid(cell) and any ahead in 1..=warning_frames { @age_after(ahead, cell) is none })

  age = @age_after(0, cell) else return :clear
  for ahead in 1..=warning_frames {
    if @age_after(ahead, cell) is none { return :vanishing }
  }

  :lasting(pictures.side_at(@frame - age), age)
}

// Returns the age of the newest picture with ink in this cell, among those that will be lingering
// `ahead` frames from now.
fn Eye.age_after(self, ahead: Size, cell: Cell) -> Size? {
  require ahead <= warning_frames

  claim (result is not none)
    == any age in 0..@spins[ahead] { @pictures.shows(@frame + ahead - age, cell) }

  for age in 0..@spins[ahead] {
    if @pictures.shows(@frame + ahead - age, cell) { return age }
  }

  none
}

// **Nothing vanishes without a warning,** whatever spins the player asks for, and no warning is a
// false alarm. This watches a cell through the warning time. It's only here for its claim, and
// says 4 so that the warning can't be shortened unnoticed.
pub fn warning_is_exact(start: Eye, cell: Cell, wishes: [Spin; 4]) -> Bool {
  claim result

  var later = copy start, has_vanished = false
  for wanted in wishes {
    later.advance(wanted)
    if not later.is_solid(cell) { has_vanished = true }
  }

  (start.look(cell) is :vanishing) == (start.is_solid(cell) and has_vanished)
}
