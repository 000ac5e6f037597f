# Reviews
The owner has since answered all five questions below. README.md and NOTES.md say what holds now.

## 2027-01-09, at c14572f
**No bug was found.** Three things below are for the owner to decide.

### What was tried
All of it was on the built program, in a pseudo-terminal where it needed one.
- **Card files:** 10,000 damaged copies of the six, against a separate reader written for this review.
  The two agreed on which to refuse, and on which line. Also odd file names, a card from a pipe, the
  same card twice, and bad values for `--print`.
- **Flights:** one cut short at every byte, random bytes, and a pipe or a link in its place, including
  links to the card. Two copies of the game winning one card, and a card edited while the game ran.
  Fifty cards with every stream and 60000 twists, whose flights lose, load in under a second.
- **The ghost:** racing it, pausing, falling while it flies on, and its going after its win. It can be
  told from the bird without colors.
- **Breaks:** Ctrl-Z and `fg` in a shell, freezes of up to a minute, shrinking down to 1 by 1, signals,
  a closed terminal and a flood of keys.
- **Random play:** twelve minutes in all of random keys on random cards, with no panic.
- **A pinned bird** slips past a thin bar, as the owner has ruled that it may.

### For the owner to decide
1. **A flight can be lost without a notice while its card's file has a typo or is missing.** Start the
   game on a card. Move the seed to the other side of the nest, and win that drawing in a second copy
   of the game. Now delete a character from a row, or rename the file, and win the old drawing in the
   first copy. That replaces the flight, so once the file is put right, the card is a draft. With the
   file intact, the game keeps the flight and says "the card's file has changed". NOTES.md says that
   a flight for a later drawing stays, but here no such drawing can be read, so it isn't counted as a
   bug. Should the save be refused then too?
2. **Trying out an edit costs the old drawing's flight.** Win a card, move its seed so that the flight
   loses, win again, and undo the edit. The card is a draft, and the first flight is gone, even if it
   was a friend's. The ticket for cards asked for a losing flight to stay only "until I win", and
   README.md now warns of it. Should the replaced flight be kept somewhere?
3. **A frozen terminal can still cost a fall, or much of the string.** README.md names this gap, and the
   owner has accepted it, but perhaps not its size. With output left unread, about 17 KB was drawn
   before the game noticed. On The Passing Twig, → and then a freeze of five seconds came back paused,
   but after the bird had fallen and lost 400 twists. That's the harm that the ticket for breaks set
   out to stop. The Gap lost 5 of its 7 seconds. A card with no streams played on through a whole
   minute's freeze, and never paused. Is that still acceptable?

## 2027-01-09, a second look, at bf37dfc
**No bug was found.** Two more things are for the owner to decide. The three above are still open.

### What was tried
All of it was on the built program, in a pseudo-terminal, and where the first review hadn't looked.
- **What reaches the screen:** 18 random cards with every flow, wheels, and marks on both sides, won with
  random keys in terminals up to 200 by 60. In the 1,273 frames of their replays that were checked, each
  cell was solid, and warned of, just when a separate model of the scene said so. After a restart, W
  showed only pictures that had been flown and ended the same way, and the ghost took W's path.
- **The longest round:** ten minutes with 30 keys a second. The gauge kept to the clock, memory stayed
  under 5 MB, and the flight was saved and loaded again.
- **Saves that go wrong:** a write cut short, a name too long, the folder renamed in mid-game, and the
  save's hidden file left behind, locked, or linked to the card. Each saved or said that it couldn't.
  Also names that aren't UTF-8, and a path through a linked folder and `..`.
- **Keys:** several in one read, pastes, function keys, Ctrl-S, stray replies from the terminal, and
  half a character. An arrow whose bytes arrive 30 ms apart works. At 60 ms it's read as Escape, which
  abandons the round.
- **Job control:** `bg`, a wrapper script, no shell at all, typing ahead of Ctrl-Z, resizing while
  stopped, and stop signals from outside. After such a signal the round plays on, with no string lost.
- **Freezes that hold the very first byte,** with Escape, Ctrl-Z, a paste, a resize or 3,900 keys in them,
  and in a paused or waiting round. Also steady slow connections.
- **Terminals:** `NO_COLOR`, `LANG=C`, and six more values of `TERM`.

### For the owner to decide
1. **A connection that's slow but never freezes can pause the round every few seconds.** The game sends
   from 4 KB a second on the first card to 33 on the sixth. Open the sixth, press ↓, and read its output
   at a steady 14 KB a second, 256 or 1,024 bytes at a time. Press P at each pause. The round paused 12
   or 13 times in 30 seconds, though output was being taken all the while. On the first card at spin 10,
   4 KB a second paused it every 11 seconds. It depends on the reader: 14 KB a second in reads of 4,096
   bytes never paused, and nor did 20 KB in small ones. No real slow link was tried. A trace shows that
   one drawing really does wait a second for room in the terminal's buffer, so the rule in NOTES.md is
   kept, and this isn't counted as a bug. But the ticket for breaks wanted a slow connection to be
   "still playable". How slow a connection should that cover?
2. **In a long freeze, Q or Ctrl-C is lost if Ctrl-Z came before it.** Press ↓, freeze the terminal for
   two seconds, and meanwhile press Ctrl-Z and then Q. The game suspends, and after `fg` it's paused and
   hasn't quit. NOTES.md says that all three keys act once output is taken again. But a key typed after
   Ctrl-Z may be meant for the shell, and nothing of the round is lost, so it isn't counted as a bug.
   Should that exception be a rule?
