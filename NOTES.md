# Notes

## Open questions about the spec
None.

## Rules that must always hold
1. What's solid is exactly what the most recent pictures show, and the spin says how many count.
2. I can see everything that's solid, and whatever looks solid is.
3. Nothing vanishes without first being drawn in the warning shade, whatever I do to the spin.
4. My bird is never inside anything solid, and moves only by steps to neighboring cells that are clear
   in the frame being played, unless a mishap sends it to the nest.
5. I get a seed by reaching it and never lose it, and I win when I have them all.
6. The string only unwinds, and not while I can't play.
7. Every card that isn't a draft can be won before its string runs out.
8. After Ctrl-Z, or a freeze that has held up a drawing for a second, nothing moves and I lose no
   string until I choose to go on.
9. When I go on, the round picks up exactly where it stopped, with no frame skipped or played twice.
10. A card has stars, and one of mine isn't a draft, only if its flight really wins that very card with
    those stars.
11. A flight replays exactly as I flew it, frame for frame, whatever pauses and breaks I took.
12. Playing or watching never costs me a winning flight, except for one that leaves more string.
13. A card file is never written to, and an interrupted save leaves the old flight whole.
14. The ghost is always just where its flight's bird was, after as many frames as I've played.
15. With the ghost or without it, the same moves give me the same round, stars and saved flight.
16. While a card's file can't be read as a card, no win replaces its flight on disk, and I'm told if that
    leaves a better win unsaved.
17. Neither Escape nor an arrow, however its bytes are spaced, ever abandons a round that I've begun to
    fly and that isn't over.

## Other rules
- There are ten frames a second, from each side of the card in turn. The scenes keep that pace at
  every spin.
- The spin goes from 2 to 16, and a key moves its dial by 2. The spin starts to follow after the
  warning time of four frames, by one picture a frame, so a picture that has vanished never comes back.
- A card needn't force a change of spin. A shortcut that takes exact timing is a fair reward.
- A round waits for the first move, and any move also ends a pause. P isn't a move: before the first
  one it pauses, and a second P goes back to waiting.
- A terminal that's smaller than 78 by 24 pauses a round that's under way, and only Q works until it's
  larger. Time that the program misses, as on a busy machine, isn't made up.
- While the terminal takes no output, as over a stalled connection, the round waits. It goes on by
  itself unless one drawing has waited a full second. Shorter freezes don't add up.
- After Ctrl-Z or such a long freeze, a round that was under way is in the ordinary pause, and the bird
  keeps its heading and its flaps. Any other screen comes back as it was.
- The keys that are typed while a drawing waits out a long freeze are dropped, including those from its
  first second, and those that are typed at the menu. But the first Q, Ctrl-C or Ctrl-Z among them acts
  once the terminal takes output again. Only the first does, since what follows Ctrl-Z may be meant for
  the shell.
- The rim stops the bird at the top and sides. The bottom is open.
- A flap lifts the bird two cells. On foot, it hops up a step of one cell by itself.
- Solid things block the bird, carry its weight and push it, which costs nothing.
- A picture that lands on the bird pushes it to a clear neighboring cell: one that was already clear
  if there is one, trying up, forward, back and then down. So a pinned bird may slip past a thin bar.
  With no clear cell, the bird is caged.
- Falling off or being caged sends the bird back to its nest, where nothing is ever drawn, and costs
  400 twists of string.
- Each frame uses 8 twists, and one more for each lingering picture. The gauge's time is how long the
  string would last at the present spin, and it turns red at ten seconds.
- A last seed that's reached on the last twist wins.
- A win earns three stars with half of the string left, two with a quarter, and otherwise one.
- Every card is open from the start. The six keep their best flights, and so their stars, until the
  program ends.
- One of the six never says `draft`. It shows ☆☆☆ until it's won.
- Opening the menu abandons the round.
- Enter after a win opens the next card, but after the sixth or the last of mine, it opens the menu.
- A card file gives each of `name`, `hint`, `spin` and `string` once at most. Its numbers are plain
  digits, and may have extra spaces around them. A `*` on the card needs a stream with that mark.
- A blank line among a card's rows is refused. Blank lines may come before the line `card`, and after
  the last row.
- More than 50 card files, a `--print` that isn't from 1 to 6, and `--print` with card files are all
  refused with status 1.
- A flight is a round's moves, frame by frame. A replay makes them, and then plays on without keys
  until the round ends.
- Each win on a card of mine saves its best flight, so it also makes up for a save that failed. The
  flight that's on disk at that moment stays if it wins with at least as much string left, even if
  another copy of the game put it there, or it's for a later drawing of the card. The menu only
  learns of such a flight at the next start.
- While a card's file can't be read as a card, even a flight that loses on the drawing that I played
  stays. Each win then brings the notice if my best since the start is better, even if that win isn't.
- A flight that can't be read counts as none, and isn't replaced. Nor is a link or a card that has
  the flight's name. The screen then says that the flight couldn't be saved.
- Watching starts at once, and so does starting it over.
- In a round that I fly, G shows or hides a ghost of the flight that the card had when the round began.
  It's off when the program starts, and my choice lasts until I quit. G isn't a move.
- G works, and the line of keys names it, all through such a round, even once the ghost has gone or the
  round is over. It does nothing in the menu, while watching, or in a round that began without a flight,
  even after that round's win has made one.
- The ghost is gone from the frame after its flight wins. If my round ends first, it stays where it is.
- My bird or a seed shows instead of the ghost, and the ghost shows instead of the nest. It flies at its
  own flight's spin, so it can be in a cell that's solid for me. It then covers only half of that cell.
