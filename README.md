# The Afterimage Cage

A terminal game. You fly a bird on a spinning card that has a moving scene on each side, and
whatever still lingers in the eye is solid. Spin faster and passing twigs smear into a bridge, but
sliding bars smear into a wall, and the string unwinds sooner. Gather every seed before it runs out.
There are six cards.

    spin 2     ░░░░        ░░░░        ░░░░
    spin 6     ▓▓▓▓░░░░    ▓▓▓▓░░░░    ▓▓▓▓░░░░
    spin 10    ▓▓▓▓▓▓▓▓▓▓▓▓▓▓▓▓▓▓▓▓▓▓▓▓▓▓▓▓▓▓▓▓

The spin is the number of pictures that linger. An amber `░░` will vanish within 0.4 seconds.

## Playing
It needs a UTF-8 terminal of at least 78 by 24, and can be played without colors.

    stet build
    tmp/main

| Key | What it does |
|-|-|
| ← → | Sets the bird going that way |
| ↓ | Stops it |
| Space or ↑ | Flaps. You have three, and get them back by landing on anything that isn't amber |
| Z or - | Spins slower |
| X or + | Spins faster |
| P, R, M, Q | Pause, retry, menu, quit |

On the first card, press X four times, wait for the twigs to join, and press → to walk across.

A round that's under way comes back paused after Ctrl-Z, or after the terminal has been frozen for a
second, and P or any move goes on with it. What you type during such a freeze is dropped, except for
Q, Ctrl-C and Ctrl-Z. The game only learns of a freeze once it has something to draw and the buffers on
the way to the terminal are full, so it plays on and takes keys until then. Keys that a stalled
connection delivers after its output has resumed count as new ones.

## What's proved
**The scene**
- A cell is solid exactly when one of the most recent pictures has ink there, counting as many as the
  spin says. A picture that has vanished never comes back.
- Each frame of play moves the scene on by exactly one picture, on the same card, with the spin
  following the dial. Between frames, no key changes the scene, the bird's place, the seeds or the
  string, except by beginning a new round.
- The tile chosen for a cell is filled exactly when that cell is solid, and never in the color of its
  own background.
- A solid cell's tile has the warning's shade and glyph exactly when the cell will be clear in one of
  the next four frames, whatever the player does to the spin.

**The bird and the seeds**
- The bird is never inside anything solid. In each frame it goes on from where it was, by at most four
  steps, each to a clear cell beside its own, unless a mishap sends it to the nest.
- It only falls from the bottom row, and is only caged when its cell and all those beside it are solid.
- A seed is gathered exactly when the bird is on it or beside it (not diagonally) while the seed's
  cell is clear, and it stays gathered. A round is won exactly when no seed is left.

**The string**
- A round waits as its card lays it out, with all its seeds and string, until the first move. Pausing
  doesn't start it, and only a move or the pause key sets a paused round going.
- Pausing, and going on with the pause key, leave the whole round as it was, with the bird's heading
  and flaps.
- Each frame of play shortens the string by just what NOTES.md says, and a round that's over stays as
  it ended.
- No frame is played in the menu, before the first move, during a pause, in a terminal smaller than
  78 by 24, or while the terminal hasn't taken the last drawing. Frames are only played on the beats
  of a timer that's set to a tenth of a second.

### Where the proofs stop
- They take each picture as it's given, and end at the tile that's chosen for a cell, before its colors
  are rounded to those that the terminal has.
- "Clear" means clear in the new frame. So a bird with nowhere else to go can swap places with a thin
  bar that lands on it.
- They don't say which key is a move or a pause, that the terminal's size and its delays are read
  rightly, or that the timer keeps time.
- They're about calls that return. Indexes and arithmetic that the compiler can't prove safe are
  checked at run time. That nothing is drawn on a nest is checked as each card is laid out.

## What's only tested
- What each picture shows, and how the bird flaps, falls and is pushed.
- That the tiles reach the screen with nothing hiding them. Tests read every tile's glyphs and colors
  back from the whole play screen, frame by frame, and check what's solid and what's warned of. They do
  so on all six cards: at every spin, along each walkthrough, and with generated keys and terminal
  sizes. Each notice is brought up on at least one card.
- That with just 16 colors, solid tiles still show, and no other has the warning's colors.
- That each card can be won with string to spare, by a walkthrough that's tried with 24 timings and
  typed in once as keys, and that the same route doesn't win without changing the spin.
- Which keys start, pause, retry and leave a round, against a plain model that also has stalls, Ctrl-Z,
  long freezes and a terminal that shrinks.
- That a terminal which freezes is still shown every frame, in turn.
- That Ctrl-Z and a long freeze are noticed and pause the round, that a shorter freeze doesn't, and that
  the keys from a long one are dropped.
- The other keys, the gauges, the menu and the stars.

## Where things are
In src/, `card`, `eye`, `bird`, `round` and `app` have the rules, each building on the one before.
`deck` has the cards, drawn as text for `sketch` to read. `view` has the keys, and `tiles`,
`play_screen` and `menu_screen` do the drawing. `drawings` notices a frozen terminal, and the keys that
were typed at it.

The tests share `samples`, which has small cards, `keyboard`, which plays by keys, and `onlooker`,
which reads the card back from the screen.
