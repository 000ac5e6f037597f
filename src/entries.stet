// A card in the menu, with its best result.
import ./round { Level }

pub const max_stars = 3
pub type Stars = Int where 0 <= it <= max_stars

// The whole App is copied for each key and frame, so what's large is frozen.
pub type Entry { pub readonly level: Frozen<Level>, pub readonly stars: Stars }

pub fn Entry.new(take level: Level) -> Entry { Entry { level: Frozen.of(level), stars: 0 } }

pub fn Entry.award(edit self, stars: Stars) { @stars = max(@stars, stars) }

pub fn stars_for_win(twists_left: Size, twists_at_start: Size) -> Stars {
  if twists_left * 2 >= twists_at_start {
    3
  } else if twists_left * 4 >= twists_at_start {
    2
  } else {
    1
  }
}

expect [0, 24, 25, 49, 50].map(left => stars_for_win(left, 100)) == [1, 1, 2, 2, 3]
