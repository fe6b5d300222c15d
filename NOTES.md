# Notes

## Rules that must always hold
1. My text stays on the lines where I put it, in order, and is never squeezed closer together.
2. If I ask for no padding, nothing moves.
3. A span's outline contains its own fragments and its children's outlines, with all the padding
   that I asked for.
4. An outline never overlaps its siblings' outlines, or text that isn't in its span.
5. No sibling's outline, no text from outside the span, and no side of its parent's outline comes
   nearer to an outline than the margin that I asked for, however steps are filled.
6. Nothing moves further than the paddings, margins and aligned lines need.
7. I can round every corner of a polygon: it runs clockwise, turns a right angle at each point, and
   never touches itself.
8. Text that I lined up by aligning it is still lined up once room has been made.
9. A large text with a small answer costs about as much as ordinary text of its size, unless
   README.md warns me of it.
10. Fragments with no height never change what counts as a small step.

## Other rules
**Margins**
- A margin is clear space outside an outline, and is 0 unless given. Two things are that far apart
  if they are so sideways or downward. An outline's own pieces need no margin between them.
- Two siblings need the larger of their margins between them.
- A parent stands off from a child by its own padding or the child's margin, whichever is larger,
  even if it has no padding. Its own margin starts at its outline.
- A margin has the same range as a padding, and can't be above 0 on a span with no padding.
- Paddings and margins count toward one total, in the order given, with a span's padding before its
  margin. The one that goes past the limit is refused, as `bad_padding` or `bad_margin`.

**Aligned lines**
- The first fragment of a line may be aligned with a fragment on any earlier line, and gets the x
  that one ends up with. The rest of its line comes along, and the named fragment never moves for it.
- The two needn't be given the same x, so an aligned line can move left as well as right.
- With no padding on any span, an aligned line that was given another x stays where it is. Padding
  on any one span, anywhere in the text, lines it up.
- Any other alignment is refused as `bad_alignment`, padding or not. A fragment that also has some
  other problem is refused for that one.
- The distances by which aligned fragments are given to the left of those that they name can add up
  to 2⁶⁰. The one that goes past that is refused as `bad_alignment` too, since a position could
  overflow. It takes more than 268 million aligned lines, and text that's lined up adds nothing.

**Making room**
- Fragments whose boxes overlap are refused, even by one unit. The caller has to trim kerned
  neighbors, tight lines, and a tall fragment that hangs beside the next line.
- Neither padding nor a margin moves the first line, or indents one that isn't aligned. Outlines hang
  past the edges of the text, and the layout's bounds leave out the margins.
- Padding and margins use the space that's already there. So with no margin, outlines can touch each
  other and the next word.
- A wide gap doesn't absorb a move. One padded word shifts a tab-aligned column on its line, and
  every later paragraph moves down with a line that does.
- A space between two fragments on a line belongs to the spans around both. Lines part so that an
  outline from outside those spans keeps its margin from it.
- That space is as tall as the heights that the two fragments share. If they share none, it reaches
  from the top of one to the bottom of the other.
- An outline stays below the earlier text in its columns, and above the later text, even where it
  could get past without touching. The columns within its margin count too.

**Shapes**
- The dent that a short or indented line leaves between two longer lines of a span is filled in.
- A span may have several polygons, as when it ends one line and starts the next. Pieces that meet
  only at a corner are separate too. They're listed from left to right.
- A fragment with no area gets its padding like any other. With none, it adds nothing to an outline.
- Lines and spaces part for a fragment with no area, but filling a small step may cover it, or come
  nearer to it than the margin. Filling never enters a margin otherwise.
- A run of steps that each rise by less than `min_step` is leveled to its furthest, however far that
  is in all.
- Siblings may be given in any order. Outlines, and the index in a `BadSpan`, follow that order.
