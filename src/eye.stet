// What lingers in the eye, which is also what's solid.
import ./card { Card }
import ./grid { Cell }

// A spin is measured by how many pictures it leaves in the eye. Even the slowest leaves one of each
// side, so that things that stand still are always solid.
pub const min_spin = 2
pub const max_spin = 16
pub type Spin = Int where min_spin <= it <= max_spin

// The card's pictures follow from the frame's number, so none has to be stored.
pub type Eye { pub readonly card: Frozen<Card>, pub readonly frame: Size, pub readonly spin: Spin }

pub fn Eye.new(take painted: Card, spin: Spin) -> Eye {
  Eye { card: Frozen.of(painted), frame: 0, spin }
}

// Moves on a frame, and brings the spin a step closer to `wanted`. With only one more picture at a
// time, none that has vanished can come back.
pub fn Eye.advance(edit self, wanted: Spin) {
  claim @frame == old @frame + 1 and identical(@card, old @card)
  claim @spin == old @spin + (wanted - old @spin).sign()

  @frame += 1
  @spin += (wanted - @spin).sign()
}

// Returns how many frames ago the newest lingering picture with ink in this cell was shown.
pub fn Eye.age_of(self, cell: Cell) -> Size? {
  // **The solid scene is the union of the most recent frames.**
  claim (result is not none) == any age in 0..@spin { @card.shows(@frame - age, cell) }

  for age in 0..@spin {
    if @card.shows(@frame - age, cell) { return age }
  }

  none
}

pub fn Eye.is_solid(self, cell: Cell) -> Bool { @age_of(cell) is not none }
