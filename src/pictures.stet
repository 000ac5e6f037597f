// What's painted on a card, which is a moving scene on each side. The card shows one picture at
// each frame, from one side and then the other, so a turn of it takes two frames.
import ./grid { Cell, columns, rows }

// Twigs are painted on the garden side, and bars on the cage side.
pub type Side = garden | cage

// When a cell is inked: for `length` turns in every `period`, beginning at turn `start`. A thing
// moves because each cell along its path starts a turn later than the one before.
pub data Rhythm { start: u8, length: u8, period: u8 } where period > 0

pub const never_inked = Rhythm { start: 0, length: 0, period: 1 }
pub const always_inked = Rhythm { start: 0, length: 1, period: 1 }

// All the pictures of one side.
pub type Scene = [[Rhythm; columns]; rows]

pub data Pictures { garden: Scene, cage: Scene }

// The toy is already spinning when play begins at frame 0, so a frame may be negative.
pub fn side_at(frame: Int) -> Side {
  if frame.floor_mod(2) == 0 { :garden } else { :cage }
}

pub fn Pictures.rhythm(self, side: Side, cell: Cell) -> Rhythm {
  match side {
    :garden => @garden[cell.y][cell.x]
    :cage => @cage[cell.y][cell.x]
  }
}

// Whether the picture at this frame has ink in the cell.
pub fn Pictures.shows(self, frame: Int, cell: Cell) -> Bool {
  rhythm = @rhythm(side_at(frame), cell)
  turn = frame.floor_div(2)
  (turn - Int(rhythm.start)).floor_mod(Int(rhythm.period)) < Int(rhythm.length)
}
