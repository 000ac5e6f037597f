// A card in the menu, with its best flight.
import ./flights { Flight }
import ./round { Level }

pub const max_stars = 3
pub type Stars = Int where 0 <= it <= max_stars

// The whole App is copied for each key and frame, so what's large is frozen.
pub data Win { flight: Frozen<Flight>, twists: Size }

pub type Entry { pub readonly level: Frozen<Level>, pub readonly best: Win? }

pub fn Entry.new(take level: Level) -> Entry { Entry { level: Frozen.of(level), best: none } }

// Replays the flight, and keeps it if it wins with more string left than the best so far.
pub fn Entry.offer(edit self, flight: Flight) {
  twists = flight.twists_left(@level.value) else return
  if @best is some(win) and win.twists >= twists { return }
  @best = Win { flight: Frozen.of(flight), twists }
}

pub fn Entry.stars(self) -> Stars {
  if @best is some(win) { stars_for_win(win.twists, @level.twists) } else { 0 }
}

pub fn stars_for_win(twists_left: Size, twists_at_start: Size) -> Stars {
  if twists_left * 2 >= twists_at_start {
    3
  } else if twists_left * 4 >= twists_at_start {
    2
  } else {
    1
  }
}

expect [0, 24, 25, 49, 50].map(left => stars_for_win(left, 100)) == [1, 1, 2, 2, 3]
