# The Afterimage Cage

A terminal game, in which you fly a bird on a spinning optical toy. SPEC.md describes it.
