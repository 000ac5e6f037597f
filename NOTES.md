# Notes

## Open questions about the spec
None.

## Rules that must always hold
1. What's solid is exactly what the most recent pictures show, and the spin says how many count.
2. I can see everything that's solid, and whatever looks solid is.
3. Nothing vanishes without first being drawn in the warning shade, whatever I do to the spin.
4. My bird is never inside anything solid, and moves only by steps to neighboring cells that are clear
   in the frame being played, unless a mishap sends it to the nest.
5. I get a seed by reaching it and never lose it, and I win when I have them all.
6. The string only unwinds, and not while I can't play.
7. Every card that isn't a draft can be won before its string runs out. A card has stars, and one of
   mine isn't a draft, only if its flight really wins that very card with those stars.
8. After Ctrl-Z, or a freeze that has held up a drawing for a second, nothing moves and I lose no
   string until I choose to go on. The round then picks up exactly where it stopped, with the bird's
   heading and flaps, and with no frame skipped or played twice.
9. A flight replays exactly as I flew it, frame for frame, whatever pauses and breaks I took.
10. Playing or watching never costs me a winning flight, except for one that leaves more string. While
    a card's file can't be read as a card, no win replaces its flight on disk, even one that loses on
    the card as I played it, and I'm told if that leaves a better win unsaved.
11. A card file is never written to, and an interrupted save leaves the old flight whole.
12. The ghost is always just where its flight's bird was, after as many frames as I've played. With it
    or without it, the same moves give me the same round, stars and saved flight.
13. Neither Escape nor an arrow, however its bytes are spaced, ever abandons a round that I've begun to
    fly and that isn't over.

## Other rules
**The spin and the string**
- The frames come from each side of the card in turn, and the scenes keep their pace at every spin.
- A key moves the spin's dial by 2. The spin starts to follow after the warning time of four frames, by
  one picture a frame.
- The gauge's time is how long the string would last at the present spin, and it turns red at ten seconds.
- A last seed that's reached on the last twist wins.
- A win earns three stars with half of the string left, two with a quarter, and otherwise one.
- A card needn't force a change of spin. A shortcut that takes exact timing is a fair reward.

**The bird**
- The rim stops the bird at the top and sides. The bottom is open.
- A flap lifts the bird two cells. On foot, it hops up a step of one cell by itself.
- Solid things block the bird, carry its weight and push it, which costs nothing.
- A picture that lands on the bird pushes it to a clear neighboring cell: one that was already clear
  if there is one, trying up, forward, back and then down.

**Pauses and freezes**
- Before the first move, P pauses, and a second P goes back to waiting.
- A terminal that's smaller than 78 by 24 pauses a round that's under way, and only Q works until it's
  larger. Time that the program misses, as on a busy machine, isn't made up.
- After a freeze that held up no drawing for a full second, the round goes on by itself. Such freezes
  don't add up.
- Ctrl-Z and a long freeze change no screen but that of a round that's under way.
- A long freeze drops the keys from its first second too, and those that are typed at the menu. Of Q,
  Ctrl-C and Ctrl-Z, only the first acts, once the terminal takes output again, since what follows
  Ctrl-Z may be meant for the shell.

**The menu**
- Every card is open from the start. One of the six never says `draft`, and shows ☆☆☆ until it's won.
- The menu lists six cards at a time, with ↑ or ↓ at an end that has more beyond it.
- Enter after a win opens the next card, but after the sixth or the last of mine, it opens the menu.

**Card files and arguments**
- A card file gives each of `name`, `hint`, `spin` and `string` once at most. Its numbers are plain
  digits, and may have extra spaces around them. A `*` on the card needs a stream with that mark.
- A byte-order mark is refused, and so is a space before a setting. Spaces may follow the word `card`.
- A blank line among a card's rows is refused, but blank lines may follow the last row.
- More than 50 card files, a `--print` that isn't from 1 to 6, and `--print` with card files are all
  refused with status 1.
- A file that's named twice is two cards in the menu, which share a flight from the next start on.

**Flights**
- Once a replay has made its last move, it plays on without keys until the round ends.
- Starting a flight over sets it going at once.
- Each win on a card of mine saves my best flight since the start, even if that win is slower. So it
  makes up for a save that failed, or brings the notice again. A new round clears the notice.
- The flight that's on disk at that moment stays if it wins with at least as much string left, even if
  another copy of the game put it there, or it's for a later drawing of the card. The menu only
  learns of such a flight at the next start.
- A flight that can't be read counts as none, and isn't replaced. Nor is a link or a card that has
  the flight's name. The screen then says that the flight couldn't be saved. A flight behind a link is
  still read, and a win that doesn't beat it brings no notice.

**The ghost**
- G works, and the line of keys names it, all through a round that has a ghost, even once the ghost has
  gone or the round is over. A round that began without a flight gets no ghost from its own win.
- If my round ends before the ghost's flight does, the ghost stays where it is.
- The ghost shows instead of the nest.
