// A card's flight, flown beside the player's round. It has a round of its own, with its own spin,
// seeds and string, so neither can affect the other.
import ./bird { Bird }
import ./card { Card }
import ./flights { Flight }
import ./round { Round }

// `game` is none from the frame after the flight has won.
pub type Ghost { pub readonly flight: Frozen<Flight>, pub readonly game: Round? }
  claim every method { identical(@flight, old @flight) }

pub fn Ghost.new(flight: Frozen<Flight>, card: Card) -> Ghost {
  Ghost { flight, game: card.start() }
}

pub fn Ghost.advance(edit self) {
  if edit @game is some(game) and game.outcome() is none {
    @flight.value.play_frame(edit game)
  } else {
    @game = none
  }
}

pub fn Ghost.flier(self) -> Bird? { @game?.flier }

// It's just as a replay is after this many frames, or gone if the replay ended in an earlier one.
pub spec fn Ghost.is_at(self, card: Card, frame: Int) -> Bool {
  match @game {
    some(game) => game.scene.frame == frame and identical(@flight.value.round_at(card, frame), game)
    none => any earlier in 0..frame {
      @flight.value.round_at(card, earlier) is some(end) and end.outcome() is not none
    }
  }
}
