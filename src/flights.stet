// A round's moves, frame by frame. Nothing else decides how a round goes, so they can replay it.
import bytes { Bytes }
import ./round { Level, Move, Round }

// `moves[n]` has those that were made, in order, once n frames had been played. The list ends with
// the last of them.
pub data Flight { moves: List<List<Move>> }

pub Flight is Bytes { is_saved = true }

pub fn Flight.new() -> Flight { Flight { moves: [] } }

pub fn Flight.record(edit self, frame: Size, move: Move) {
  @moves.grow_to(frame + 1, [])
  @moves[frame].push(move)
}

fn Flight.moves_at(self, frame: Size) -> [Move] {
  if frame < @moves.size { @moves[frame] } else { [] }
}

// Makes the moves that are due, and plays the round's next frame.
pub fn Flight.play_frame(self, edit game: Round) {
  for move in @moves_at(game.scene.frame) { game.make_move(move) }
  game.advance()
}

// Returns the string that's left if this flight wins the card, and none if it doesn't.
pub fn Flight.twists_left(self, level: Level) -> Size? {
  var game = level.start()
  while game.outcome() is none { @play_frame(edit game) }
  if game.outcome() == :won { game.twists } else { none }
}

// Whether this flight wins the card, and the challenger doesn't win it with more string left.
pub fn Flight.is_as_good_as(self, challenger: Flight, level: Level) -> Bool {
  twists = @twists_left(level) else return false
  not (challenger.twists_left(level) is some(more) and more > twists)
}
