// A card's flight, flown beside the player's round. It has a round of its own, with its own spin,
// seeds and string, so neither can affect the other.
import ./bird { Bird }
import ./flights { Flight }
import ./round { Level, Round }

// `game` is none from the frame after the flight has won.
pub type Ghost { flight: Frozen<Flight>, game: Round? }

pub fn Ghost.new(flight: Frozen<Flight>, level: Level) -> Ghost {
  Ghost { flight, game: level.start() }
}

pub fn Ghost.advance(edit self) {
  if edit @game is some(game) and game.outcome() is none {
    @flight.value.play_frame(edit game)
  } else {
    @game = none
  }
}

pub fn Ghost.flier(self) -> Bird? { @game?.flier }
