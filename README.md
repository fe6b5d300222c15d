# outlines

Makes room for padded outlines around nested spans of running text, such as a phrase within a clause
within a sentence. You give it measured fragments, the line that each is on, and a tree of spans. It
returns where the fragments go, and a stepped polygon for each span that's ready for rounded corners.

Add it with `stet add DIR local/outlines`, where DIR is this folder.

```stet
import local/outlines { Fragment, Span }

fn main() {
  // the quick
  // brown fox
  fragments = [
    Fragment { line: 0, x: 0, y: 0, width: 30, height: 16 },
    Fragment { line: 0, x: 35, y: 0, width: 50, height: 16 },
    Fragment { line: 1, x: 0, y: 18, width: 50, height: 16 },
    Fragment { line: 1, x: 55, y: 18, width: 30, height: 16 },
  ]

  // [the [quick brown] fox]. A span's end is the fragment after its last one.
  phrase = Span { start: 1, end: 3, padding: 6, margin: 2 }
  layout = outlines.arrange(fragments, [Span { start: 0, end: 4, padding: 4, children: [phrase] }])

  Console.print(layout.fragments.map(f => "{f.x},{f.y}").join(" "))
  for outline in layout.outlines {
    for polygon in outline.polygons {
      Console.print(polygon.corners.map(corner => "{corner.x},{corner.y}").join(" "))
    }
  }
}
```
```text
0,0 38,0 0,24 58,24
-10,-10 98,-10 98,50 -10,50
-6,18 32,18 32,-6 94,-6 94,22 56,22 56,46 -6,46
```

demo/main.stet draws prose and code as SVG, and shows how to round the corners. Build it with
`stet build demo/main.stet -o tmp/demo`, and run `tmp/demo > tmp/demo.svg`.

## Starting a line under a word
Making room pushes words to the right, which would leave a continuation line behind. To keep the line
under a word, set `aligned_with` on its first fragment to that word's index.

```stet
import local/outlines { Fragment, Span }

fn main() {
  // max(low,
  //     high)
  fragments = [
    Fragment { line: 0, x: 0, y: 0, width: 40, height: 16 },
    Fragment { line: 0, x: 40, y: 0, width: 40, height: 16 },
    Fragment { line: 1, x: 40, y: 20, width: 40, height: 16, aligned_with: 1 },
    Fragment { line: 1, x: 80, y: 20, width: 10, height: 16 },
  ]

  layout = outlines.arrange(fragments, [Span { start: 1, end: 2, padding: 3 }])
  Console.print(layout.fragments.map(f => "{f.x},{f.y}").join(" "))
}
```
```text
0,0 43,0 43,20 83,20
```

- **The text lines up, not the outlines.** The aligned fragment gets the x that the named one ends up
  with, and the rest of its line comes along. The named fragment never moves for it.
- **Name a fragment on any earlier line,** even a line that's aligned itself. Several lines can name
  the same one. Any other index, or an alignment on a fragment that isn't first on its line, fails
  with `BadFragment` and `bad_alignment`.
- **Give the two fragments the same x.** If you don't, the line is moved left or right to match,
  unless no span has padding, since then nothing moves at all. The distances by which lines start too
  far left can add up to at most 2⁶⁰.

## Using it
- **Measurements** are whole numbers within ±(2³¹ − 1), and y grows downward. For fractions of a
  pixel, use a smaller unit, such as 1/64. All the paddings and margins can add up to at most 2⁵⁸.
- **Fragments** run from left to right and from top to bottom. They can have any size, but can't
  overlap, and each line has to be wholly below the one before. Mirror right-to-left text first.
- **A span** covers at least one fragment, inside its parent and apart from its siblings. Bad input
  fails with `BadFragment` or `BadSpan`, which says which one is wrong, and why.
- **`layout.outlines`** has an entry for each span, with parents before their children, which is the
  order to paint them in. A span has several polygons if its lines aren't above each other.
- **Outlines hang past the edges of the text,** so a line that isn't aligned keeps its indentation.
  `layout.bounds()` gives the rectangle around the fragments and polygons, without margins.
- **Padding uses the space that's already there,** so an outline can touch its neighbors. To keep
  it apart, give the span a `margin`, as the demo does.
- **A margin is clear space outside an outline.** It's 0 unless given, and a span needs some padding
  to have one. Margins are shared, not added: two siblings are apart by the larger of theirs, and a
  parent stands off by its own padding or its child's margin, whichever is larger.
- **Small steps are filled in** where there's room, without moving any text or entering a margin.
  Small means less than `min_step`, as in `arrange(fragments, spans, min_step: 12)`. It defaults to
  the median height of the fragments that have some height, or 0 if none has, so folded lines don't
  count. A step stays if a neighbor needs the room, so hold a corner's radius to half of its shorter
  side.

## What it costs
A syntax tree of 20,000 spans over 10,000 fragments takes about 20 ms, and one that's 100 times as
large takes 3 s and 1.3 GB, however long its lines are (bench/main.stet). A margin on every span
adds about a fifth to the time. Aligning lines adds next to nothing, though if it turns 100,000 of
them into a staircase, outlining its steps takes two or three times as long. A long sum with
outlined operands, a large fold and lines that keep getting wider all cost about as much as ordinary
text.

The answer itself can grow with the square of the text, as that sum's does with `min_step: 0`, and
then so does the cost. These can cost their square even if the answer is small:
- **A chain of padded spans,** each holding one more word than the last. 5,000 of them take under a
  second and 150 MB. On one line, or with one word to a line, they take up to 6 s and 800 MB.
- **A chain with no padding, whose spans each have thousands of steps that aren't small dents.** A
  dent is small if it's narrower than `min_step`, or less than that short of both of its sides, as
  between outlined words or words of mixed heights. Words that keep getting taller and lines that
  keep getting wider make a slope instead, and 5,000 spans around one take 1 or 2 s. It's as slow
  if each span adds a line that's as wide as thousands of the chain's words.
- **Padding or a margin that reaches across thousands of words** of a long line. A million units of
  it between two lines of 50,000 words take about 30 s.
- **A fold of thousands of lines with no height,** if a padded span begins or ends among them, or if
  each is as wide as thousands of words on the line beside the fold. 20,000 take up to 3 s.
- **An outline with a V of thousands of steps,** whose two sides take turns to rise by less than
  `min_step`. 20,000 lines in a V, with a `min_step` above their spacing, take 2 s.

## What's proved
The claims are on `arrange` and `Layout.bounds`, in outlines.stet, and hold for input of any size.
They don't depend on any check at run time.

**The outlines,** as the polygons that you get, for any `min_step`:
- Each span has one outline, in the order described above, with its start, end and depth.
- An outline contains its own fragments and its children's outlines, with all of its padding.
- It also contains each child's margin, all the way around that child.
- It's at least its margin, sideways or downward, from its siblings' outlines and from the fragments
  outside its span. With no margin they may touch, but never overlap. This leaves out a fragment with
  no area, such as a caret, which a filled step can cover.
- Each polygon runs clockwise, turns a right angle at every corner, and never touches itself.

**The text:**
- Every fragment keeps its line, its size and what it's aligned with. A line moves down as a whole,
  and keeps its indentation unless it's aligned. No space between fragments or lines gets narrower.
- If any span has padding, an aligned fragment gets the x that the one it names ends up with. If you
  gave the two the same x, they end up with the same x, padding or not.
- No two fragments overlap, and they stay in reading order.
- If no span has padding, no fragment moves, even one that's aligned.

**The room that's made.** Two fragments need room between them for the outlines that are around one
and not the other. The innermost outline on each side takes its padding. Each one further out adds
its padding or its child's margin, whichever is larger. The two outermost are apart by the larger of
their margins.
- A space on a line keeps its width, or widens to exactly that room, if that's more.
- Fragments on different lines are apart by that room, sideways or downward. The space between two
  neighbors on a line is kept clear in the same way, but only of text from outside its spans.
- The first line never moves down. Each later line moves down with the one above, and only as much
  further as the last rule needs.

**The call:**
- `BadFragment` is raised just when a fragment is out of range, out of order, overlapping or wrongly
  aligned, which includes passing the limit of 2⁶⁰ on aligned lines. It names the first such
  fragment, with a problem that it does have.
- Otherwise `BadSpan` is raised just when a span is empty, reaches outside its parent or the text,
  shares a fragment with a sibling, has a padding or a margin that's out of range, alone or in
  total, or has a margin and no padding. It names one such span, with a problem that it does have.
- Any other input gets a layout.
- `arrange` always ends, and never panics, even by overflow, unless memory runs out. How much time
  and memory it takes isn't proved.
- `bounds()` is the smallest rectangle around the layout's fragments and polygons, or none if it
  has no fragments.

The proofs assume that Stet's standard library does what it says. `stet add` repeats some of them,
which can take a minute or two the first time.

## What's only tested
The proofs would allow an outline that's larger than it needs to be, or that isn't simplified at all.
These are tested on random texts, against a plain model and by examining the polygons column by
column:
- With one unit less between two lines, some outline would be too near a neighbor.
- With `min_step: 0`, an outline covers just what its span needs, with the dents filled in.
- It covers the spaces between its fragments, and pads a child's fragment that has no area.
- With `min_step: 0`, it keeps its margin from fragments with no area too.
- A small step only stays if there's no room to fill it. Simplifying moves no text, adds no corners,
  and leaves alone a single polygon that has no small step.
- A wide step stays, unless another lies less than `min_step` beyond it.
- `min_step` defaults to the median height, and fragments with no height never change it.
- The shortcut that makes a long unpadded chain fast changes no outline.
- One outline's polygons don't overlap each other or share a side, and run from left to right.

Scripts in test/ check that long lines, words that touch and unpadded chains cost about as much as
ordinary text, that margins take about as long as padding alone, and that aligning 100,000 lines
takes no more than a few times as long as aligning none. Others check the time and memory of random
folds, staircases, wide lines and chains over uneven words. The times above are only measured.

## What's checked at run time
If you build a `Layout` or a `Fragment` yourself, with a right or bottom side that doesn't fit an
Int, `bounds()` or `box()` panics. That's the one call of `panic` that `stet add` reports.
