# The Afterimage Cage

A terminal game. You fly a bird on a spinning card that has a moving scene on each side, and
whatever still lingers in the eye is solid. Spin faster and passing twigs smear into a bridge, but
sliding bars smear into a wall, and the string unwinds sooner. Gather every seed before it runs out.
There are six cards.

    spin 2     ░░░░        ░░░░        ░░░░
    spin 6     ▓▓▓▓░░░░    ▓▓▓▓░░░░    ▓▓▓▓░░░░
    spin 10    ▓▓▓▓▓▓▓▓▓▓▓▓▓▓▓▓▓▓▓▓▓▓▓▓▓▓▓▓▓▓▓▓

The spin is the number of pictures that linger. An amber `░░` will vanish within 0.4 seconds.

## Playing
It needs a UTF-8 terminal of at least 78 by 24, and can be played without colors.

    stet build
    tmp/main

| Key | What it does |
|-|-|
| ← → | Sets the bird going that way |
| ↓ | Stops it |
| Space or ↑ | Flaps. You have three, and get them back by landing on anything that isn't amber |
| Z or - | Spins slower |
| X or + | Spins faster |
| P, R, M, Q | Pause, retry, menu, quit |

On the first card, press X four times, wait for the twigs to join, and press → to walk across.

## What's proved
- A cell is solid exactly when one of the most recent pictures has ink there, counting as many as the
  spin says.
- The tile chosen for a cell is filled exactly when that cell is solid.
- A solid cell's tile has the warning shade exactly when the cell will be clear in one of the next
  four frames, whatever the player does to the spin.
- The bird is never inside anything solid. In flight it only steps to a clear cell beside its own.
- A seed is gathered exactly when the bird is on it or beside it (not diagonally) while the seed's
  cell is clear, and it stays gathered. A round is won exactly when no seed is left.
- The string gets shorter at every frame of a round, and no frame passes while the game is paused.

## What's only tested
- What each picture shows, and how the bird flaps, falls and is pushed.
- That the tiles reach the screen with nothing hiding them. A test plays random moves, and reads
  what's solid and what's warned of back from the drawn card.
- That each card can be won with string to spare, by a walkthrough that's tried with 24 timings, and
  that the same route doesn't win without changing the spin.
- The keys, the gauges, the menu, the stars, and pausing when the terminal is too small.

## Where things are
In src/, `card`, `eye`, `bird`, `round` and `app` have the rules, each building on the one before.
`deck` has the cards, drawn as text for `sketch` to read. `view` has the keys, and `tiles`,
`play_screen` and `menu_screen` do the drawing.
