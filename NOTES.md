# Notes

## Rules that must always hold
1. My text stays on the lines where I put it, in order, and is never squeezed closer together.
2. If I ask for no padding, nothing moves.
3. A span's outline contains its own fragments and its children's outlines, with all the padding
   that I asked for.
4. An outline never overlaps its siblings' outlines, or text that isn't in its span. Neither those
   nor a side of its parent's outline comes nearer to it than the margin that I asked for, however
   steps are filled. Only a fragment with no area may be covered or approached, by a filled step.
5. Nothing moves further than the paddings, margins and aligned lines need.
6. I can round every corner of a polygon: it runs clockwise, turns a right angle at each point, and
   never touches itself.
7. Text that I lined up by aligning it is still lined up once room has been made.
8. A large text with a small answer costs about as much as ordinary text of its size, unless
   README.md warns me of it.
9. Fragments with no height never change what counts as a small step.

## Other rules
**Input**
- Siblings may be given in any order. Outlines, and the index in a `BadSpan`, follow that order.
- Fragments whose boxes overlap are refused, even by one unit. The caller has to trim kerned
  neighbors, tight lines, and a tall fragment that hangs beside the next line.
- Paddings and margins count toward their total in the order given, with a span's padding before its
  margin. The one that goes past the limit is refused, as `bad_padding` or `bad_margin`.
- A fragment that has a wrong alignment and some other problem is refused for the other one.

**Making room**
- A wide gap doesn't absorb a move. One padded word shifts a tab-aligned column on its line, and
  every later paragraph moves down with a line that does.
- A space between two fragments on a line belongs to the spans around both. It's as tall as the
  heights that the two share. If they share none, it reaches from the top of one to the bottom of
  the other.
- An outline stays below the earlier text in its columns, and above the later text, even where it
  could get past without touching. The columns within its margin count too.
- An outline's own pieces need no margin between them.

**Shapes**
- A fragment with no area and no padding adds nothing to an outline.
- Pieces of an outline that meet only at a corner are separate polygons.
- A run of steps that each rise by less than `min_step` is leveled to its furthest, however far that
  is in all.
