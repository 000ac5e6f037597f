# Notes

## Open questions about the spec
- **Does a faster spin also speed the scenes up?** The spec only says that it sets how many frames
  remain. Here the scenes keep one pace, and a faster spin uses up the string sooner.
- **What if slowing down would drop an afterimage with no warning?** The warning wins. The card
  answers the spin keys only after the warning time, so a change is always known in advance.
- **What does a collision do?** Solid things block the bird, carry its weight and push it aside.
  They only cost it something if it has nowhere to go.
- **May the bird swap places with a thin bar?** It does when the bar pins it with no other way out, as
  at the right end of The Updraft's tunnel at spin 2. It only enters a clear cell, but that could be
  read as jumping through (rule 4). The alternative is to cage it, which costs 400 twists.
- **Must every card need a change of spin?** The Pinwheel doesn't: with exact timing, it can be won in
  about eight seconds at the spin that it starts with. Ruling that out would mean redrawing the card.
- **Should a round come back paused after Ctrl-Z or a frozen terminal?** It goes straight on, even if
  the bird is in the air. A terminal that was too small does leave it paused.

## Rules that must always hold
1. What's solid is exactly what the most recent pictures show, and the spin says how many count.
2. I can see everything that's solid, and whatever looks solid is.
3. Nothing vanishes without first being drawn in the warning shade, whatever I do to the spin.
4. My bird is never inside something solid, and never jumps through it.
5. I get a seed by reaching it and never lose it, and I win when I have them all.
6. The string only unwinds, and not while I can't play.
7. Every card can be won before its string runs out.

## Other rules
- There are ten frames a second, from each side of the card in turn.
- The spin goes from 2 to 16, and a key moves its dial by 2. The spin starts to follow after four
  frames, by one picture a frame, so a picture that has vanished never comes back.
- A round waits for the first move, and any move also ends a pause. P isn't a move: before the first
  one it pauses, and a second P goes back to waiting.
- A terminal that's smaller than 78 by 24 pauses a round that's under way, and only Q works until it's
  larger. Time that the program misses, as after Ctrl-Z, isn't made up.
- While the terminal takes no output, as over a stalled connection, the round waits. It goes on by
  itself afterward.
- The rim stops the bird at the top and sides. The bottom is open.
- A flap lifts the bird two cells. On foot, it hops up a step of one cell by itself.
- A picture that lands on the bird pushes it to a clear neighboring cell: one that was already clear
  if there is one, trying up, forward, back and then down. With none, the bird is caged.
- Falling off or being caged sends the bird back to its nest, where nothing is ever drawn, and costs
  400 twists of string.
- Each frame uses 8 twists, and one more for each lingering picture. The gauge's time is how long the
  string would last at the present spin, and it turns red at ten seconds.
- A last seed that's reached on the last twist wins.
- A win earns three stars with half of the string left, two with a quarter, and otherwise one.
- Every card is open from the start. Nothing is saved, so stars last until the program ends.
- Escape also opens the menu, which abandons the round.
