# Notes

## Open questions
- **Does padding indent a line?** The spec adds only the room that neighboring outlines need, and
  nothing is to the left of a line or above the first one. So outlines hang into those margins, and
  the text keeps its indentation.
- **May padding use the space that's already there?** We say yes, for the same reason. So outlines
  can touch each other and the next word, though they never overlap.
- **How closely does an outline follow its lines?** We fill in the dent that a short or indented
  line would leave between two longer lines of the same span.
- **Can a span have several polygons?** We say yes. One that ends a line and goes on at the start of
  the next could only be joined by a thin corridor, which would need room of its own.
- **Should fragments whose boxes overlap be refused?** We refuse them, even by one unit. That turns
  away kerned neighbors, lines that are closer than their font's height, and a tall fragment that
  hangs beside the next line. The caller has to trim the boxes. Accepting them would mean letting
  unpadded siblings overlap, or trimming them here.
- **Should a wide gap absorb a move?** We say no, so no space gets narrower. One padded word then
  shifts a tab-aligned column on its line out of true, and moves every later paragraph down.
- **May an outline cover a caret that's outside its span?** Lines part for a fragment with no width,
  but filling in a small step can still cover it. Keeping clear of it would leave the step.
- **Do chains of thousands of padded spans matter?** We assume not, and they cost their square
  (README.md). On one line that could be avoided by simplifying each child before its parent goes
  around it, which would change the outlines.

## Rules that must always hold
1. My text stays on the lines where I put it, in order, and is never squeezed closer together.
2. If I ask for no padding, nothing moves.
3. A span's outline contains its own fragments and its children's outlines, with all the padding
   that I asked for.
4. An outline never overlaps its siblings' outlines, or text that isn't in its span.
5. Nothing moves further than the outlines around it need.
6. I can round every corner of a polygon: it runs clockwise, turns a right angle at each point, and
   never touches itself.

## Other rules
- A space between two fragments on a line belongs to the spans around both. Lines part so that an
  outline from outside those spans doesn't reach into it.
- That space is as tall as the heights that the two fragments share. If they share none, it reaches
  from the top of one to the bottom of the other.
- An outline stays below the earlier text in its columns, and above the later text, even where it
  could get past without touching.
- Pieces of a span that meet only at a corner are separate polygons, listed from left to right.
- A fragment with no area gets its padding like any other. With none, it adds nothing to an outline,
  and a neighbor's outline may cover its position.
- A run of steps that each rise by less than `min_step` is leveled to its furthest, however far that
  is in all.
- Siblings may be given in any order. Outlines, and the index in a `BadSpan`, follow that order.
