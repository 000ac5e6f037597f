# Notes

## Open questions about the spec
- **Does a faster spin also speed the scenes up?** The spec only says that it sets how many frames
  remain. Here the scenes keep one pace, and a faster spin uses up the string sooner.
- **What if slowing down would drop an afterimage with no warning?** The warning wins. The card
  answers the spin keys only after the warning time, so a change is always known in advance.
- **What does a collision do?** Solid things block the bird, carry its weight and push it aside.
  They only cost it something if it has nowhere to go.

## Rules that must always hold
1. What's solid is exactly what the most recent pictures show, and the spin says how many count.
2. I can see everything that's solid, and whatever looks solid is.
3. Nothing vanishes without first being drawn in the warning shade, whatever I do to the spin.
4. My bird is never inside something solid, and never jumps through it.
5. I get a seed by reaching it and never lose it, and I win when I have them all.
6. The string only unwinds, and not while I can't play.
7. Every card can be won before its string runs out.
