// A round's moves, frame by frame. Nothing else decides how a round goes, so they can replay it.
import bytes { Bytes }
import ./eye { is_next_frame }
import ./round { Level, Move, Round, is_same_moment }

// `moves[n]` has those that were made, in order, once n frames had been played. The list ends with
// the last of them.
pub data Flight { moves: List<List<Move>> }

pub Flight is Bytes { is_saved = true }

claim every flight: Flight { bytes.try_decode<Flight>(bytes.encode(flight)) == flight }

pub fn Flight.new() -> Flight { Flight { moves: [] } }

pub fn Flight.record(edit self, frame: Size, move: Move) {
  claim @moves.size == max(old @moves.size, frame + 1)
  claim @due_at(frame) == (old self).due_at(frame) + [move]
  claim every earlier in 0..frame { @due_at(earlier) == (old self).due_at(earlier) }

  @moves.grow_to(frame + 1, [])
  @moves[frame].push(move)
}

// Makes the moves that are due, and plays the round's next frame.
pub fn Flight.play_frame(self, edit game: Round) {
  claim identical(after_frame(after_moves(old game, @due_at(old game.scene.frame))), game)
  claim if (old game).outcome() is none { is_next_frame(old game.scene, game.scene, game.dial) }

  if @moves.get(game.scene.frame) is some(due) {
    for move in due { game.make_move(move) }
  }

  game.advance()
}

// Returns the string that's left if this flight wins the card, and none if it doesn't.
pub fn Flight.twists_left(self, level: Level) -> Size? {
  claim if result is some(twists) { @wins(level, twists) }
  claim every twists: Size {
    if @wins(level, twists) { result == twists }
  }

  var game = level.start()
  while game.outcome() is none {
    invariant identical(@round_at(level, game.scene.frame), game)

    @play_frame(edit game)
  }

  prove every frame: Size {
    if @round_at(level, frame) is some(end) and end.outcome() is not none { identical(end, game) }
  } by {
    stays_ended(self, level, frame, game.scene.frame)
    stays_ended(self, level, game.scene.frame, frame)
  }

  if game.outcome() == :won { game.twists } else { none }
}

// Whether this flight wins the card, and the challenger doesn't win it with more string left.
pub fn Flight.is_as_good_as(self, challenger: Flight, level: Level) -> Bool {
  claim result == not challenger.beats(self, level)

  twists = @twists_left(level) else return false
  not (challenger.twists_left(level) is some(more) and more > twists)
}

// The rest is for claims. A round there is none if it comes from a call that doesn't return.

// Replaying the flight on this card gathers every seed, with this much string left.
pub spec fn Flight.wins(self, level: Level, twists: Size) -> Bool {
  any frame: Size {
    @round_at(level, frame) is some(end) and end.seeds.is_empty() and end.twists == twists
  }
}

// The other flight doesn't win the card, or this one wins it with more string left.
pub spec fn Flight.beats(self, other: Flight, level: Level) -> Bool {
  every twists: Size {
    if other.wins(level, twists) {
      any more: Size { more > twists and @wins(level, more) }
    }
  }
}

// What a replay shows once this many frames have been played.
pub spec fn Flight.round_at(self, level: Level, frame: Int) -> Round? {
  if frame <= 0 { return at_start(level) }
  before = try @round_at(level, frame - 1)
  if before.outcome() is not none { return before }
  after_frame(after_moves(before, @due_at(frame - 1)))
}

// The round is just where this flight has brought it, and the flight goes no further.
pub spec fn Flight.is_record_of(self, level: Level, game: Round) -> Bool {
  frame = game.scene.frame
  @moves.size <= frame + 1
    and @round_at(level, frame) is some(shown)
    and is_same_moment(shown, game)
    and identical(after_moves(shown, @due_at(frame)), game)
}

pub spec fn Flight.due_at(self, frame: Int) -> [Move] {
  if 0 <= frame < @moves.size { @moves[frame] } else { [] }
}

spec fn after_moves(game: Round, moves: [Move]) -> Round? {
  last = moves.last() else return game
  after_move(try after_moves(game, moves[..moves.size - 1]), last)
}

fn at_start(level: Level) -> Round? { level.start() }

fn after_move(game: Round, move: Move) -> Round? {
  var later = copy game
  later.make_move(move)
  later
}

fn after_frame(game: Round?) -> Round? { (try game).one_frame_later() }

proof fn stays_ended(flight: Flight, level: Level, frame: Int, later: Int) {
  claim if 0 <= frame <= later
      and flight.round_at(level, frame) is some(end)
      and end.outcome() is not none {
    identical(flight.round_at(level, later), end)
  }
}

// A move makes no difference to the frames before it.
pub proof fn past_is_kept(before: Flight, now: Flight, level: Level, frame: Int) {
  require every earlier in 0..frame { now.due_at(earlier) == before.due_at(earlier) }
  claim identical(now.round_at(level, frame), before.round_at(level, frame))
}
