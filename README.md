# The Afterimage Cage

The Afterimage Cage is a game for the terminal. It's based on an old toy, which spins a card so that a
bird on one side seems to sit in a cage on the other. Here each side of the card has a moving scene, and
whatever still lingers in the eye is solid. You fly the bird, and try to gather every seed before the
toy's string unwinds. There are six cards, and you can draw your own.

You also set the spin, which is the number of pictures that linger. A faster spin smears passing twigs
into a bridge, but it smears sliding bars into a wall too, and it unwinds the string sooner.

    spin 2     ░░░░        ░░░░        ░░░░
    spin 6     ▓▓▓▓░░░░    ▓▓▓▓░░░░    ▓▓▓▓░░░░
    spin 10    ▓▓▓▓▓▓▓▓▓▓▓▓▓▓▓▓▓▓▓▓▓▓▓▓▓▓▓▓▓▓▓▓

An amber `░░` will vanish within 0.4 seconds.

## Building it, and a first win
You need `stet` to build the game, and a UTF-8 terminal of at least 78 by 24 to play it. It can be played
without colors. Run these lines in the project's folder. They build the game, write a small card called
The Gap, and start the game with it.

```sh
stet build
cat > tmp/gap.card <<'END'
name The Gap
hint Walk right.
spin 10
string 1300
stream < garden left 2 6
card
......................................
......................................
......................................
......................................
......................................
......................................
......................................
......................................
......................................
......................................
......................................
......................................
..@.................o.................
======<<<<<<<<<<======================
......................................
......................................
......................................
......................................
END
tmp/main tmp/gap.card
```

The menu opens with The Gap chosen. Press Enter, and then press → once. The bird walks over a bridge of
smeared twigs, and after about three seconds the screen says `★★★  Every seed is gathered.` Press Q to
quit.

For the six cards alone, run `tmp/main`, choose one with ↑ and ↓, and press Enter. On the first, you make
the bridge yourself: press X four times, wait for the twigs to join, and press → to walk across.

## Playing
One go at a card is a round. It waits for your first move, and then runs at ten frames a second. You
gather a seed by getting to it or beside it. If the bird falls off the card, or is caged with no way
out, it goes back to its nest, and you lose 400 twists of string. A win earns up to three stars, by how
much string is left.

| Move | What it does |
|-|-|
| ← → | Sets the bird going that way |
| ↓ | Stops it |
| Space or ↑ | Flaps. You have three, and get them back by landing on anything that isn't amber |
| Z or - | Spins slower, down to 2 |
| X or + | Spins faster, up to 16 |

| Other key | What it does |
|-|-|
| P | Pauses the round. P again, or any move, goes on with it |
| R | Begins the round again |
| M | Abandons the round, and opens the menu |
| Q | Quits |
| Escape | Pauses a round that you fly, from your first move until it's over, and leaves it paused if it is. Otherwise it opens the menu |
| G | Shows or hides a ghost of the card's best flight, if it has one |
| W, in the menu | Shows the chosen card's best flight, if it has one |

A round that's under way comes back paused after Ctrl-Z, or after the terminal has been frozen for a
second. What you type during such a freeze is dropped, except for a Q, Ctrl-C or Ctrl-Z.

## Drawing a card
Print one of the six to start from, change it in any editor, and play it. You can name up to 50 files,
and they follow the six in the menu.

    tmp/main --print 1 > mine.card
    tmp/main mine.card

A card file has a few settings, then the line `card`, and then a drawing in 18 rows of 38 characters. On
The Gap, above, twigs drift left across a gap, and the spin is just fast enough to smear them into a
bridge.

The settings may come in any order, with blank lines among them. Write only printable ASCII. Windows
line endings are fine.

| Setting | What it says |
|-|-|
| `name TEXT` | The card's name, of 1 to 21 characters |
| `hint TEXT` | Up to 76 characters to show under the card. You can leave it out |
| `spin N` | The spin at the start: an even number from 2 to 16 |
| `string N` | The twists of string, from 100 to 60000. A second uses 100 at spin 2, and 240 at spin 16 |
| `stream MARK SIDE FLOW LENGTH PERIOD` | A procession of twigs or bars. Have as many as you like |

| In a row | What it is |
|-|-|
| `.` | Air |
| `=` and `#` | A branch and iron, which are always solid |
| `@` | The nest, where the bird starts. There's exactly one, so put something under it |
| `o` | A seed. A card has 1 to 20 |
| A stream's mark | A cell that the stream passes through. If the mark is `*`, it holds a seed too |

A stream moves one step at each turn of the card, which is five times a second.
- MARK is any one visible character but `.`, `=`, `#`, `@` and `o`. It can have a stream on each side.
- SIDE is `garden` for twigs, or `cage` for bars.
- FLOW is `left`, `right`, `up` or `down`. Or it's `around:COLUMN,ROW` for a wheel that turns clockwise
  about that cell in 48 steps. The top left cell is `1,1`.
- Each twig or bar is LENGTH steps long, and a new one comes every PERIOD steps, with
  0 < LENGTH < PERIOD ≤ 48. A wheel's period has to divide 48.

A stream's gaps close at a spin of 2 × (PERIOD − LENGTH + 1), which is 10 on The Gap. Make a bridge
flow against the bird, or it can walk along on one twig.

If a file has a mistake, the game doesn't start. It names the first one in each file, as in
`mine.card:3: the spin is an even number from 2 to 16`, and exits with 1.

## Flights
A flight is the moves of a round, frame by frame. Your card says `draft` in the menu until you win it.
Your flight is then saved beside it as `mine.card.flight`, and only a win that leaves more string
replaces it. If that can't be saved, the screen says so, and the win counts until you quit. The six keep
their flights until you quit, too.

Give a friend both files. The game replays the flight as it starts, so the stars in the menu show that
the card can be won as it's now drawn. If you edit it so that the flight loses, it's a draft again,
and your next win replaces that flight. So copy both files before you try an edit.

While a card's file is missing, can't be read or has a mistake, no win replaces its flight. If yours is
better, the screen says that it couldn't be saved. Put the file right and win again to save it. If the
card has no flight, or only a damaged one, yours is saved as usual.

W shows the flight. Moves do nothing while you watch, R starts it over, and Enter at the end goes back
to the menu.

To race the flight, press G in a round of your own. A pale, hollow ghost, `◇▷`, is then wherever W has
the bird after as many frames as you've played, and it's gone once its flight has won. It takes none of
your seeds, and it flies at its own spin, so it may cross your gaps and pass through your walls. It's
off when the game starts, so that it can't give a friend's puzzle away, and your choice then lasts until
you quit. After a better win, the next round races that one.

## What's proved
The compiler proves these for every input, when you run `stet prove`. [Limits](#limits) says where the
proofs stop.

**What's solid**
- A cell is solid exactly when one of the most recent pictures has ink there, counting as many as the
  spin says. A picture that has vanished never comes back.
- Each frame of play moves the card on by exactly one picture, with the spin following the dial.
  Between frames, no key changes the card, what's solid, the bird's place, the seeds or the string,
  except by beginning a new round.
- The tile chosen for a cell is filled exactly when that cell is solid, and never in the color of its
  own background.
- A solid cell's tile has the warning's shade and glyph exactly when the cell will be clear in one of
  the next four frames, whatever the player does to the spin.

**The bird and the seeds**
- The bird is never inside anything solid. In each frame it goes on from where it was, by at most four
  steps, each to a clear cell beside its own, unless it falls or is caged and goes back to the nest.
- It only falls from the bottom row, and is only caged when its cell and all those beside it are solid.
- A seed is gathered exactly when the bird is on it or beside it (not diagonally) while the seed's
  cell is clear, and it stays gathered. A round is won exactly when no seed is left.

**The string**
- A round that you fly waits as its card lays it out, with all its seeds and string, until the first
  move. Pausing doesn't start it, and only a move or the pause key sets a paused round going. A flight
  that you watch starts at once, from the same place, and no move changes it or ends its pause.
- Pausing, and going on with the pause key, leave the whole round as it was, with the bird's heading
  and flaps.
- While the game counts you as being in mid-round, only a key that's read as M takes you to the menu,
  and only one that's read as R begins again.
- A frame uses 8 twists of string, one more for each lingering picture, and 400 more if the bird falls
  or is caged. A round that's over stays as it ended.
- No frame is played in the menu, before the first move, during a pause, in a terminal smaller than
  78 by 24, or while the terminal hasn't taken the last drawing. Frames are only played on the beats
  of a timer that's set to a tenth of a second.

**Flights**
- A card has stars exactly when it has a flight. That flight wins that very card when it's replayed,
  and the stars are those for the string that it leaves.
- At every frame, the round that you fly is just what replaying its flight gives, whatever pauses you
  took. So is the round that you watch.
- Until you quit, the game remembers each card's best win, and only one that leaves more string takes
  its place. Watching changes no card's flight, and asks for no save.
- A flight is the same after it's been put into a file's format and read back.
- When a save compares your flight with the one on disk, it only chooses yours if that one loses or
  leaves less string. It judges by the card that you played, and also by the card's file as it is now.
  So a flight that only wins some other drawing can be replaced. If no card was read from that file, it
  never chooses yours.
- If that comparison keeps a flight that yours beats on the card that you played, it reports a failure.
- The program writes no file except when it saves a flight, and then replaces the file whole.

**The ghost**
- A round that you fly has a ghost of the flight that its card had when it began, if it had one. There's
  none while you watch.
- While it's turned on, the ghost is where that flight's bird was after as many frames as you've played.
  It's gone from the frame after the flight ends.
- It starts turned off. Only its key turns it on or off, and only in a round that has a ghost. That key
  changes nothing else, so it neither starts a round nor ends a pause.
- With the ghost or without it, a move or a frame has the same effect on your round, your flight and
  what's to be saved.

## What's only tested
`stet test --scripts` tries these on chosen and generated cases.

- What each picture shows, and how the bird walks, flaps, falls and is pushed.
- That the tiles reach the screen with nothing hiding them. Tests read every tile's glyphs and colors
  back from the whole play screen, frame by frame, and check what's solid and what's warned of. They do
  so on all six cards: at every spin, along each walkthrough, and with generated keys and terminal
  sizes. Each notice is brought up on at least one card.
- That with just 16 colors, solid tiles still show, and no other has the warning's colors.
- That the ghost is drawn in its cell, gives way to the bird and the seeds, covers only half of a solid
  tile, and shows against every tile with just 16 colors.
- That each of the six can be won with string to spare, by a walkthrough that's tried with 24 timings and
  typed in once as keys, and that the same route doesn't win without changing the spin.
- Which keys start, pause, retry and leave a round, against a plain model that also has stalls, Ctrl-Z,
  long freezes and a terminal that shrinks.
- That you count as being in mid-round from your first move until the round is over.
- That Escape pauses, and that neither it nor the pieces of an arrow are read as M or R, or abandon a
  round, with generated gaps between their bytes.
- That a terminal which freezes is still shown every frame, in turn.
- That Ctrl-Z and a long freeze are noticed and pause the round, that a shorter freeze doesn't, and that
  the keys from a long one are dropped.
- Reading card files, reporting their mistakes, and `--print`.
- That a flight is loaded at the start and saved after a win, under the right name, and never over a
  card or through a link. That a crash, a power cut, a signal or a second copy of the game leaves a
  whole flight, and doesn't swap a better one for a worse.
- That a save reads the right files for its comparison, skips it when there's nothing to write, and
  brings a failure to the screen.
- The other keys, the gauges, and what the menu shows, including `draft` and the stars.

## Limits
**In play**
- The game only learns of a frozen terminal once it has something to draw and the buffers on the way to
  the terminal are full. Until then it plays on and takes keys, which can last for seconds, or for over a
  minute on a card where little moves.
- Keys that a stalled connection delivers after its output has resumed count as new ones.
- A connection that can't carry what the game draws may pause the round. The sixth card sends about
  33 KB a second.
- Over a jittery connection, an arrow's bytes may arrive apart. A split arrow may pause the round instead
  of steering, or do nothing, so press it again.
- A function key that's split after its first byte can act as a letter. F3 then acts as R, and begins the
  round again.

**Where the proofs stop**
- They don't say what's in each picture, or what reaches the screen. They end once a cell's tile or the
  ghost's place is chosen, before it's drawn in the colors that the terminal has.
- "Clear" means clear in the new frame. So a bird with nowhere else to go can swap places with a thin
  bar that lands on it.
- Apart from M and R, they don't say which key does what. Nor do they say that the terminal's size and
  its delays are read rightly, or that the timer keeps time.
- They don't cover reading a card's file, or that a save really reaches the disk.
- They're about calls that return. Indexes and arithmetic that the compiler can't prove safe are
  checked at run time. That nothing is drawn on a nest is checked as each card is laid out.

## Where things are
SPEC.md is the owner's brief, and NOTES.md has the rules that must always hold, and the finer ones.

In src/, `pictures`, `eye`, `bird`, `round`, `card`, `flights`, `entries`, `ghosts` and `app` have the
rules, each building on those before. `card_file` reads a card, and `sketch` lays out its drawing. `deck`
has the six, and `shelf` loads your own and saves their flights. `view` has the keys, and `tiles`,
`play_screen` and `menu_screen` draw the screens. `drawings` notices a frozen terminal, and the keys that
were typed at it. There, a drawing is one update of the screen.

The code uses this page's words, and a few more. A `Card` is all that a card file gives. Its `Pictures`
are a `Scene` for each side, and a round's `Eye` is what lingers of them. An `Entry` is a card in the menu
with its best flight, and the `App` is the whole game.

A module's tests are beside it, in a .tests file of the same name. So `shelf` has those of saving,
`drawings` those of freezes, and `ghosts` those of racing. Four topics have test files of their own:
`arguments`, `watching`, `suspending` (Ctrl-Z) and `escape` (with split arrows). The tests share these:

| File | What it has |
|-|-|
| samples.tests | Small cards, The Gap and its flights |
| keyboard.tests | A player who presses keys, with no terminal |
| onlooker.tests | A reader of the screen, which checks every tile and shares nothing with the code that draws it |
| main.fakes | The real main on a fake terminal, which can freeze |
| sittings.tests | The real main on a simulated machine, with a disk |

The scripts in test/ run the built program on a real terminal.
