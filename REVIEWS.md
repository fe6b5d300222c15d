# Reviews

## 2027-01-09, at 2038505
I found no wrong layout and no panic. I found two costs that README.md rules out.

**Tried,** from a separate project that imports the package, built with `stet build`:
- 40,000 random texts with aligned lines, margins, mixed heights and empty fragments, against a new
  model that looks at each unit square. Arranging an answer again changes nothing, and reversing the
  siblings changes no position or shape.
- 159 real Python files with their syntax trees, at padding 2 and margin 2. All 6,671 aligned lines
  stayed lined up. I also looked at a drawing of nested calls with aligned arguments.
- An empty text, the extreme Ints as an alignment, the largest `min_step`, the README's two examples
  and the demo.
- Twenty shapes of large text, each at three sizes. The times below are from a noisy machine.

### Bugs
**1. A chain of spans with no padding, on one long line, takes minutes and gigabytes.**
- Input: a sum like `a + b + c + …` with only its operands outlined. There are n fragments on line
  0, and fragment i has x = 20i, y = 0, width 10 and height 16. Each has its own span, with padding
  2. Around those is a chain of spans with padding 0: `0..n` holds `0..n-1` and the last word's
  span, and so on down to `0..1`. `min_step` is the default.
- Right answer: the same layout, in well under a second. README.md says that just two things cost
  more, a chain of *padded* spans and very wide padding, and that long lines and unpadded chains
  "cost about as much as ordinary text". NOTES.md only excuses padded chains too. The answer is
  small, with 8n corners in all. At n = 15,000, the same spans take 0.16 s with 12 words to a line,
  and 0.04 s on one line if x = 14i.
- What it did: 5,000 words took 9 s and 1.6 GB, 10,000 took 45 s and 6.4 GB, and 15,000 took 109 s
  and 15 GB. That's worse than the padded chain that README.md warns of.
- It also happens with no padding anywhere, if the heights differ. Take the chain alone, with
  x = 12i, and give every second fragment y = 2 and height 14. Then 15,000 words took 19 s and
  3.9 GB, to return one rectangle for each span. With equal heights they take 0.02 s and 31 MB.

**2. A staircase of aligned lines, with unaligned lines between its steps, costs its square.** This
needs a much less likely text than the first.
- Input: line k has two fragments, at x = 0 and x = 30, with y = 20k, width 20 and height 10. Each
  has its own span, with padding 2 and margin 2. Each even line from 2 on is aligned with the second
  fragment of the line two above. The odd lines stay at the left, as comments might.
- Right answer: the same layout, in about the time that it takes with no alignment. README.md says
  that aligning adds next to nothing, or takes two or three times as long for a staircase of 100,000
  lines. Every outline here is a rectangle.
- What it did: 50,000 lines took 2.3 s, 100,000 took 11 s, and 200,000 took 61 s. With no alignment
  they take 0.15, 0.33 and 0.67 s, and about the same with every line aligned with the one above.
  The same staircase is slow when it's given with no `aligned_with`: 8 s for 100,000 lines.

### For the owner to decide
These follow NOTES.md, but could hurt a user. Fragments are 20 by 10 unless more is said, and a slash
parts the lines.
- **Padding far away decides whether a line is aligned** (question 1 in NOTES.md). Take
  `0,0 20,0 / 0,20 / 0,100`, with fragment 2 aligned with 1, and a span on fragment 3 alone. With
  padding 0, fragment 2 stays at x = 0, with no warning. With padding 1 it goes to 20. So in an editor
  that leaves the lining up to the package, lines jump when the first outline appears.
- **An outline can cover a caret that's outside its span.** Take `2,0 6,0 / 0,12`, with widths 0, 20
  and 26, and a span with padding 1 and margin 1 on the last two. Its outline is the rectangle from
  -1,-1 to 27,23, so the caret looks as if it's in the span. With `min_step: 0` it's left outside.
- **One padded word breaks a tab-aligned column,** and `aligned_with` can't mend it, since that's
  only for a line's first fragment. In `0,0 25,0 100,0 / 0,20 100,20`, padding 8 on fragment 0 leaves
  the column at 103 and 100, though the gap before it is 55 wide.
- **Boxes that overlap by one unit refuse the whole text,** as `0,0 19,0` does. Widths that are
  rounded up from a font's fractions can do that.

## 2027-01-09, a second review, at 9e8d703
I found no wrong layout and no panic. I found two more costs that README.md rules out, and neither
needs a chain, a long line or an alignment. The code hasn't changed, so the two above still stand.

**Tried,** from a separate project that imports the package, built with `stet build`:
- 24,000 random texts with superscripts, lines of mixed sizes and blank gaps, in which every fragment
  has some area. I judged them by real distances, where the tests go by reading order. None of 17,801
  small steps that stayed had room to be filled, and none of 28,800 lines that moved had a unit to spare.
- The same texts scaled by 2²⁰ and moved, and with fragments cut in two, give the same positions and
  shapes. An unpadded span around the whole text moves nothing.
- 20,000 random texts against the package as it was before alignment (d803180) and before margins
  (be14726). The answers are identical, and a tree of 600,000 spans takes about as long.
- 1,568 random mixes of line length, indentation, heights, units, tree, padding, margin and
  `min_step`, each with 100,000 fragments. None took 3 s.
- Spans 3 million deep, a million fragments on one line, folded and sorted lines, and the messages
  of nine kinds of refusal.

### Bugs
**1. Folded lines, given with no height, take minutes if a word beside the fold is outlined.**
- Input: an editor hides n lines and outlines the "…" that stands for them. Line 0 has fragments at
  x = 0 (60 wide) and x = 70 (20 wide), with y = 0 and height 16. Lines 1 to n each have one fragment,
  with x = 0, y = 16, width 40 and height 0. The only span holds fragment 1, with padding 2.
- Right answer: one rectangle, in well under a second. README.md says that fragments "can have any
  size", and that just two things cost more, a chain of padded spans and very wide padding. This has
  neither. With n = 100,000, it takes 0.03 s if the lines are 1 high, or if the span is on fragment 0.
- What it did: 50,000 lines took 12 s, 100,000 took 51 s, and 200,000 took 202 s. Hidden fragments
  with no width are slow too.

**2. One span around lines that keep getting wider costs its square.** This needs a less likely text,
such as a list that's sorted by width and measured in 1/64 of a pixel, as README.md suggests.
- Input: line i has one fragment, with x = 0, y = 1280i, width 1280 + i/2 and height 1024. The only
  span holds them all, with padding 128.
- Right answer: the same outline, which has under 200 corners, in well under a second, by the same
  words of README.md. With the widest line first, 200,000 lines take 0.08 s.
- What it did: 50,000 lines took 3 s, 100,000 took 12 s, and 200,000 took 42 s.

### For the owner to decide
These follow NOTES.md or README.md, but could hurt a user. They're written as above, and the first
three are about fragments with no area.
- **A caret moves the text after it.** In `0,0 30,0`, with padding 3 on fragment 0, nothing moves.
  Add a caret with no width at 20,0, and the last word goes to 33. So the line jumps as the caret passes.
- **Hidden lines can turn off step filling everywhere,** since they count toward the median height.
  Take `0,0 30,0 60,0`, in a span with padding 1 whose child pads the middle word by 2. The outer
  outline is a rectangle. Add four later lines with no height, and it has 12 corners.
- **A fold opens if its hidden words keep their spans.** 1,000 lines with no height, each in a span
  with padding 2, push the next visible line down by 4,000.
- **An outline can narrow to a hairline, which is never filled.** Take `21,0 / 0,100`, in one span
  with padding 1. Its two lines are joined by a neck that's 1 wide and 88 long.
- **A padded chain with one word to a line is as slow as one on a single line,** which README.md
  doesn't lead one to expect. With padding 2 and lines 20 apart, 5,000 spans that each run to the last
  word took 6 s and 800 MB, where it says 0.3 s and 100 MB. 15,000 took 48 s and 7.7 GB.
