# Notes

## Open questions about the spec
- **Should a key from the first second of a long freeze count?** Here it's dropped with the later
  ones, so that no drumming can change the spin or use a flap. It could be played before the pause.
- **Should the menu take keys during a long freeze?** Here "the menu is unchanged" means that it comes
  back as it was, so its keys are dropped too, as in a terminal that's too small.

## Rules that must always hold
1. What's solid is exactly what the most recent pictures show, and the spin says how many count.
2. I can see everything that's solid, and whatever looks solid is.
3. Nothing vanishes without first being drawn in the warning shade, whatever I do to the spin.
4. My bird is never inside anything solid, and moves only by steps to neighboring cells that are clear
   in the frame being played, unless a mishap sends it to the nest.
5. I get a seed by reaching it and never lose it, and I win when I have them all.
6. The string only unwinds, and not while I can't play.
7. Every card can be won before its string runs out.
8. After Ctrl-Z, or a freeze that has held up a drawing for a second, nothing moves and I lose no
   string until I choose to go on.
9. When I go on, the round picks up exactly where it stopped, with no frame skipped or played twice.

## Other rules
- There are ten frames a second, from each side of the card in turn. The scenes keep that pace at
  every spin.
- The spin goes from 2 to 16, and a key moves its dial by 2. The spin starts to follow after the
  warning time of four frames, by one picture a frame, so a picture that has vanished never comes back.
- A card needn't force a change of spin. A shortcut that takes exact timing is a fair reward.
- A round waits for the first move, and any move also ends a pause. P isn't a move: before the first
  one it pauses, and a second P goes back to waiting.
- A terminal that's smaller than 78 by 24 pauses a round that's under way, and only Q works until it's
  larger. Time that the program misses, as on a busy machine, isn't made up.
- While the terminal takes no output, as over a stalled connection, the round waits. It goes on by
  itself unless one drawing has waited a full second. Shorter freezes don't add up.
- After Ctrl-Z or such a long freeze, a round that was under way is in the ordinary pause, and the bird
  keeps its heading and its flaps. Any other screen comes back as it was.
- The keys that are typed while a drawing waits out a long freeze are dropped, except for Q, Ctrl-C and
  Ctrl-Z, which act once the terminal takes output again.
- The rim stops the bird at the top and sides. The bottom is open.
- A flap lifts the bird two cells. On foot, it hops up a step of one cell by itself.
- Solid things block the bird, carry its weight and push it, which costs nothing.
- A picture that lands on the bird pushes it to a clear neighboring cell: one that was already clear
  if there is one, trying up, forward, back and then down. So a pinned bird may slip past a thin bar.
  With no clear cell, the bird is caged.
- Falling off or being caged sends the bird back to its nest, where nothing is ever drawn, and costs
  400 twists of string.
- Each frame uses 8 twists, and one more for each lingering picture. The gauge's time is how long the
  string would last at the present spin, and it turns red at ten seconds.
- A last seed that's reached on the last twist wins.
- A win earns three stars with half of the string left, two with a quarter, and otherwise one.
- Every card is open from the start. Nothing is saved, so stars last until the program ends.
- Escape also opens the menu, which abandons the round.
