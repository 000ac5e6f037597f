// A round's moves, frame by frame. Nothing else decides how a round goes, so they can replay it.
import bytes { Bytes }
import ./card { Card }
import ./eye { is_next_frame }
import ./round { Move, Round, is_same_moment }

// `moves[n]` has those that were made, in order, once n frames had been played. The list ends with
// the last of them.
pub data Flight { moves: List<List<Move>> }

pub Flight is Bytes { is_saved = true }

claim every flight: Flight { bytes.try_decode<Flight>(bytes.encode(flight)) == flight }

pub fn Flight.new() -> Flight { Flight { moves: [] } }

pub fn Flight.record(edit self, frame: Size, move: Move) {
  claim @moves.size == max(old @moves.size, frame + 1)
  claim @due_at(frame) == (old self).due_at(frame) + [move]
  claim every earlier in 0..frame { @due_at(earlier) == (old self).due_at(earlier) }

  @moves.grow_to(frame + 1, [])
  @moves[frame].push(move)
}

// Makes the moves that are due, and plays the round's next frame.
pub fn Flight.play_frame(self, edit round: Round) {
  claim identical(after_frame(after_moves(old round, @due_at(old round.eye.frame))), round)
  claim if (old round).outcome() is none { is_next_frame(old round.eye, round.eye, round.dial) }

  if @moves.get(round.eye.frame) is some(due) {
    for move in due { round.make_move(move) }
  }

  round.advance()
}

// Returns the string that's left if this flight wins the card, and none if it doesn't.
pub fn Flight.twists_left(self, card: Card) -> Size? {
  claim if result is some(twists) { @wins(card, twists) }
  claim every twists: Size {
    if @wins(card, twists) { result == twists }
  }

  var round = card.start()
  while round.outcome() is none {
    invariant identical(@round_at(card, round.eye.frame), round)

    @play_frame(edit round)
  }

  prove every frame: Size {
    if @round_at(card, frame) is some(end) and end.outcome() is not none { identical(end, round) }
  } by {
    stays_ended(self, card, frame, round.eye.frame)
    stays_ended(self, card, round.eye.frame, frame)
  }

  if round.outcome() == :won { round.twists } else { none }
}

// Whether this flight wins the card, and the challenger doesn't win it with more string left.
pub fn Flight.is_as_good_as(self, challenger: Flight, card: Card) -> Bool {
  claim result == not challenger.beats(self, card)

  twists = @twists_left(card) else return false
  not (challenger.twists_left(card) is some(more) and more > twists)
}

// The rest is for claims. A round there is none if it comes from a call that doesn't return.

// Replaying the flight on this card gathers every seed, with this much string left.
pub spec fn Flight.wins(self, card: Card, twists: Size) -> Bool {
  any frame: Size {
    @round_at(card, frame) is some(end) and end.seeds.is_empty() and end.twists == twists
  }
}

// The other flight doesn't win the card, or this one wins it with more string left.
pub spec fn Flight.beats(self, other: Flight, card: Card) -> Bool {
  every twists: Size {
    if other.wins(card, twists) {
      any more: Size { more > twists and @wins(card, more) }
    }
  }
}

// What a replay shows once this many frames have been played.
pub spec fn Flight.round_at(self, card: Card, frame: Int) -> Round? {
  if frame <= 0 { return at_start(card) }
  before = try @round_at(card, frame - 1)
  if before.outcome() is not none { return before }
  after_frame(after_moves(before, @due_at(frame - 1)))
}

// The round is just where this flight has brought it, and the flight goes no further.
pub spec fn Flight.is_record_of(self, card: Card, round: Round) -> Bool {
  frame = round.eye.frame
  @moves.size <= frame + 1
    and @round_at(card, frame) is some(shown)
    and is_same_moment(shown, round)
    and identical(after_moves(shown, @due_at(frame)), round)
}

pub spec fn Flight.due_at(self, frame: Int) -> [Move] {
  if 0 <= frame < @moves.size { @moves[frame] } else { [] }
}

spec fn after_moves(round: Round, moves: [Move]) -> Round? {
  last = moves.last() else return round
  after_move(try after_moves(round, moves[..moves.size - 1]), last)
}

fn at_start(card: Card) -> Round? { card.start() }

fn after_move(round: Round, move: Move) -> Round? {
  var later = copy round
  later.make_move(move)
  later
}

fn after_frame(round: Round?) -> Round? { (try round).one_frame_later() }

proof fn stays_ended(flight: Flight, card: Card, frame: Int, later: Int) {
  claim if 0 <= frame <= later
      and flight.round_at(card, frame) is some(end)
      and end.outcome() is not none {
    identical(flight.round_at(card, later), end)
  }
}

// A move makes no difference to the frames before it.
pub proof fn past_is_kept(before: Flight, now: Flight, card: Card, frame: Int) {
  require every earlier in 0..frame { now.due_at(earlier) == before.due_at(earlier) }
  claim identical(now.round_at(card, frame), before.round_at(card, frame))
}
