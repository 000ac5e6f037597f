// A card in the menu, with its best flight.
import ./card { Card }
import ./flights { Flight }
import ./round { Round }

pub const max_stars = 3
pub type Stars = Int where 0 <= it <= max_stars

// The whole App is copied for each key and frame, so what's large is frozen.
pub data Win { flight: Frozen<Flight>, twists: Size }

pub type Entry { pub readonly card: Frozen<Card>, pub readonly best: Win? }
  // **The flight that's kept really wins this very card,** with the string that gives its stars.
  claim if @best is some(win) { win.flight.value.wins(@card.value, win.twists) }
  claim every method { identical(@card, old @card) }
  // **It's only ever replaced by one that leaves more string.**
  claim every method { is_kept_or_beaten(old @best, @best) }

pub spec fn is_kept_or_beaten(before: Win?, now: Win?) -> Bool {
  identical(now, before)
    or (now is some(better) and if before is some(win) { better.twists > win.twists })
}

// The round is one of the frames of this card's best flight.
pub spec fn Entry.is_showing(self, flight: Flight, round: Round) -> Bool {
  @best is some(win)
    and win.flight.value == flight
    and identical(flight.round_at(@card.value, round.eye.frame), round)
}

pub fn Entry.new(take card: Card) -> Entry { Entry { card: Frozen.of(card), best: none } }

// Replays the flight, and keeps it if it wins with more string left than the best so far.
pub fn Entry.offer(edit self, flight: Flight) {
  claim every twists: Size {
    if flight.wins(@card.value, twists) { @best is some(win) and win.twists >= twists }
  }

  claim identical(@best, old @best) or @best is some(win) and win.flight.value == flight

  twists = flight.twists_left(@card.value) else return
  if @best is some(win) and win.twists >= twists { return }
  @best = Win { flight: Frozen.of(flight), twists }
}

pub fn Entry.stars(self) -> Stars {
  claim (result == 0) == (@best is none)
  claim if @best is some(win) {
    (result == 3) == (2 * win.twists >= @card.twists)
      and (result >= 2) == (4 * win.twists >= @card.twists)
  }

  if @best is some(win) { stars_for_win(win.twists, @card.twists) } else { 0 }
}

pub fn stars_for_win(twists_left: Size, twists_at_start: Size) -> Stars {
  if twists_left * 2 >= twists_at_start {
    3
  } else if twists_left * 4 >= twists_at_start {
    2
  } else {
    1
  }
}

expect [0, 24, 25, 49, 50].map(left => stars_for_win(left, 100)) == [1, 1, 2, 2, 3]
