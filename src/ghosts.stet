// A card's flight, flown beside the player's round. It has a round of its own, with its own spin,
// seeds and string, so neither can affect the other.
import ./bird { Bird }
import ./card { Card }
import ./flights { Flight }
import ./round { Round }

// `round` is none from the frame after the flight has won.
pub type Ghost { pub readonly flight: Frozen<Flight>, pub readonly round: Round? }
  claim every method { identical(@flight, old @flight) }

pub fn Ghost.new(flight: Frozen<Flight>, card: Card) -> Ghost {
  Ghost { flight, round: card.start() }
}

pub fn Ghost.advance(edit self) {
  if edit @round is some(round) and round.outcome() is none {
    @flight.value.play_frame(edit round)
  } else {
    @round = none
  }
}

pub fn Ghost.bird(self) -> Bird? { @round?.bird }

// It's just as a replay is after this many frames, or gone if the replay ended in an earlier one.
pub spec fn Ghost.is_at(self, card: Card, frame: Int) -> Bool {
  match @round {
    some(round) =>
      round.eye.frame == frame and identical(@flight.value.round_at(card, frame), round)
    none => any earlier in 0..frame {
      @flight.value.round_at(card, earlier) is some(end) and end.outcome() is not none
    }
  }
}
