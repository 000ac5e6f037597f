# Reviews

## 2027-01-09, at c14572f
**No bug was found.** Three things below are for the owner to decide.

### What was tried
All of it was on the built program, in a pseudo-terminal where it needed one.
- **Card files:** 10,000 damaged copies of the six, against a separate reader written for this review.
  The two agreed on which to refuse, and on which line. Also odd file names, a card from a pipe, the
  same card twice, and bad values for `--print`.
- **Flights:** one cut short at every byte, random bytes, and a pipe or a link in its place, including
  links to the card. Two copies of the game winning one card, and a card edited while the game ran.
  Fifty cards with every stream and 60000 twists, whose flights lose, load in under a second.
- **The ghost:** racing it, pausing, falling while it flies on, and its going after its win. It can be
  told from the bird without colors.
- **Breaks:** Ctrl-Z and `fg` in a shell, freezes of up to a minute, shrinking down to 1 by 1, signals,
  a closed terminal and a flood of keys.
- **Random play:** twelve minutes in all of random keys on random cards, with no panic.
- **A pinned bird** slips past a thin bar, as the owner has ruled that it may.

### For the owner to decide
1. **A flight can be lost without a notice while its card's file has a typo or is missing.** Start the
   game on a card. Move the seed to the other side of the nest, and win that drawing in a second copy
   of the game. Now delete a character from a row, or rename the file, and win the old drawing in the
   first copy. That replaces the flight, so once the file is put right, the card is a draft. With the
   file intact, the game keeps the flight and says "the card's file has changed". NOTES.md says that
   a flight for a later drawing stays, but here no such drawing can be read, so it isn't counted as a
   bug. Should the save be refused then too?
2. **Trying out an edit costs the old drawing's flight.** Win a card, move its seed so that the flight
   loses, win again, and undo the edit. The card is a draft, and the first flight is gone, even if it
   was a friend's. The ticket for cards asked for a losing flight to stay only "until I win", and
   README.md now warns of it. Should the replaced flight be kept somewhere?
3. **A frozen terminal can still cost a fall, or much of the string.** README.md names this gap, and the
   owner has accepted it, but perhaps not its size. With output left unread, about 17 KB was drawn
   before the game noticed. On The Passing Twig, → and then a freeze of five seconds came back paused,
   but after the bird had fallen and lost 400 twists. That's the harm that the ticket for breaks set
   out to stop. The Gap lost 5 of its 7 seconds. A card with no streams played on through a whole
   minute's freeze, and never paused. Is that still acceptable?
