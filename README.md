# outlines

This Stet package draws padded outlines around nested spans of running text, such as a phrase within
a clause within a sentence. It's meant for structure editors and annotation tools.

You measure the text and break it into lines. Then you call `arrange` with the *fragments*, which
are words or tokens with their boxes, and a tree of *spans*, each of which covers a run of
fragments. It moves the fragments just far enough apart for the outlines to fit, and never changes a
line break. It returns their new positions and each span's outline, as stepped polygons that are
ready for rounded corners.

## A first program
Make a project and add the package to it, where DIR is this folder. Adding it repeats some of its
proofs, which can take a minute or two the first time.

```sh
stet new hello tool empty
cd hello
stet add DIR local/outlines
```

Put this in src/main.stet, and run it with `stet run`.

```stet
import local/outlines { Fragment, Span }

fn main() {
  // the quick
  // brown fox
  fragments = [
    Fragment { line: 0, x: 0, y: 0, width: 30, height: 16 },
    Fragment { line: 0, x: 35, y: 0, width: 50, height: 16 },
    Fragment { line: 1, x: 0, y: 18, width: 50, height: 16 },
    Fragment { line: 1, x: 55, y: 18, width: 30, height: 16 },
  ]

  // [the [quick brown] fox]. A span's end is the fragment after its last one.
  phrase = Span { start: 1, end: 3, padding: 6, margin: 2 }
  layout = outlines.arrange(fragments, [Span { start: 0, end: 4, padding: 4, children: [phrase] }])

  Console.print(layout.fragments.map(f => "{f.x},{f.y}").join(" "))
  for outline in layout.outlines {
    for polygon in outline.polygons {
      Console.print(polygon.corners.map(corner => "{corner.x},{corner.y}").join(" "))
    }
  }
}
```

It prints where the four words go, then the corners of the outer outline, and then those of the
phrase's outline, which steps from one line to the next.

```text
0,0 38,0 0,24 58,24
-10,-10 98,-10 98,50 -10,50
-6,18 32,18 32,-6 94,-6 94,22 56,22 56,46 -6,46
```

demo/main.stet draws prose and code as SVG, and shows how to round the corners. In this folder,
build it with `stet build demo/main.stet -o tmp/demo`, and run `tmp/demo > tmp/demo.svg`.

## What you give it, and what you get
- **Measurements** are whole numbers within ±(2³¹ − 1), and y grows downward. For fractions of a
  pixel, use a smaller unit, such as 1/64. All the paddings and margins can add up to at most 2⁵⁸.
- **Fragments** run from left to right and from top to bottom. They can have any size, but can't
  overlap, and each line has to be wholly below the one before. Mirror right-to-left text first.
- **A span** covers at least one fragment, inside its parent and apart from its siblings. Bad input
  fails with `BadFragment` or `BadSpan`, which says which one is wrong, and why.
- **`layout.outlines`** has an entry for each span, with parents before their children, which is the
  order to paint them in. A span has several polygons if its lines aren't above each other. Where a
  short or indented line lies between two longer ones, the outline goes straight past it.
- **Outlines hang past the edges of the text,** so a line that isn't aligned keeps its indentation.
  `layout.bounds()` gives the rectangle around the fragments and polygons, without margins.
- **Padding uses the space that's already there,** so an outline can touch its neighbors. To keep
  it apart, give the span a `margin`, as the demo does.
- **A margin is clear space outside an outline.** It's 0 unless given, and a span needs some padding
  to have one. Margins are shared, not added: two siblings are apart by the larger of theirs, and a
  parent stands off by its own padding or its child's margin, whichever is larger, even if it has no
  padding. The parent's own margin starts at its outline.
- **Small steps are filled in** where there's room, without moving any text or entering a margin. A
  step in an outline's top or bottom is small if it's narrower or shallower than `min_step`, as in
  `arrange(fragments, spans, min_step: 12)`. That defaults to the median height of the fragments
  that have some height, or 0 if none has, so folded lines don't count. A step stays if a neighbor
  needs the room, so hold a corner's radius to half of its shorter side.

## What may surprise you
The fragments in these examples are 20 wide and 10 high, and their positions are written as x,y.
- **A caret moves the text after it.** A fragment with no width needs room like any other. Take
  words at 0,0 and 30,0, with padding 3 on the first, and nothing moves. Put a caret between them at
  20,0, and it goes to 23 and the second word to 33. To keep a line still, leave the caret out of
  the fragments, and draw it afterward.
- **Hidden words that keep their padded spans open their fold.** A fragment with no height still
  gets its padding. Three hidden lines, each in a span with padding 2, push the next visible line
  down by 12. To keep a fold closed, leave out the spans of its hidden words, or give them no
  padding.
- **An outline can narrow to a thin neck.** Where two lines of a span barely overlap from side to
  side, it joins them in just the columns that they share. Words at 21,0 and 0,100, in one span with
  padding 1, are joined by a neck that's 1 wide and 88 long. Filling small steps doesn't widen it.

## Starting a line under a word
Making room pushes words to the right, which would leave a continuation line behind. To keep the
line under a word, set `aligned_with` on its first fragment to that word's index.

```stet
import local/outlines { Fragment, Span }

fn main() {
  // max(low,
  //     high)
  fragments = [
    Fragment { line: 0, x: 0, y: 0, width: 40, height: 16 },
    Fragment { line: 0, x: 40, y: 0, width: 40, height: 16 },
    Fragment { line: 1, x: 40, y: 20, width: 40, height: 16, aligned_with: 1 },
    Fragment { line: 1, x: 80, y: 20, width: 10, height: 16 },
  ]

  layout = outlines.arrange(fragments, [Span { start: 1, end: 2, padding: 3 }])
  Console.print(layout.fragments.map(f => "{f.x},{f.y}").join(" "))
}
```
```text
0,0 43,0 43,20 83,20
```

- **The text lines up, not the outlines.** The aligned fragment gets the x that the named one ends
  up with, and the rest of its line comes along. The named fragment never moves for it.
- **Name a fragment on any earlier line,** even a line that's aligned itself. Several lines can name
  the same one. Any other index, or an alignment on a fragment that isn't first on its line, fails
  with `BadFragment` and `bad_alignment`.
- **Give the two fragments the same x.** If you don't, the line is moved left or right to match,
  unless no span has padding, since then nothing moves at all. The distances by which lines start
  too far left can add up to at most 2⁶⁰.

## What it costs
A syntax tree of 20,000 spans over 10,000 fragments takes about 20 ms, and one that's 100 times as
large takes 3 s and 1.3 GB, however long its lines are (bench/main.stet). A margin on every span
adds about a fifth to the time. Aligning lines adds next to nothing, though if it turns 100,000 of
them into a staircase, outlining its steps takes two or three times as long. A long sum with
outlined operands, a large fold and one span around lines that keep getting wider all cost about as
much as ordinary text.

The answer itself can grow with the square of the text, and then so does the cost. The texts below
can take four times as long at twice the size, even where their answer is small. Each has thousands
of spans, words or lines in one particular pattern. A *chain* here means spans that nest thousands
deep, each holding the one before and a little more text, as in the syntax tree of `a + b + c + …`.
- **A chain is slow if its spans have padding.** 5,000 spans, each with one more word than the last,
  take under a second and 150 MB. On one line, or with one word to a line, they take up to 6 s and
  800 MB.
- **A chain with no padding is slow if you pass `min_step: 0` and its words are uneven,** as when
  they're outlined or have mixed heights. Each outline then goes around every one of its words, so
  the answer itself is that large.
- **A chain with no padding is slow if its text steadily grows or shrinks.** That happens when each
  line is a little wider or narrower than the last, as in a list that's sorted by length, or when
  each word is a little taller or shorter. 5,000 spans take 1 or 2 s. Words that only go up and down
  are fine, if they differ in height by less than `min_step`, or the low stretches are narrower than
  that. Ordinary outlined words and mixed fonts are like that.
- **A chain with no padding is slow if each span adds a very wide line,** above or below a line of
  thousands of uneven words that's also in the chain. 5,000 spans take up to 3 s.
- **Padding or a margin is slow if it's as wide as thousands of words** on a long line. A million
  units of it between two lines of 50,000 words take about 30 s.
- **A fold of thousands of lines with no height can be slow** if a padded span begins or ends inside
  it, or if each hidden line is as wide as thousands of words on the line beside the fold. 20,000
  hidden lines take up to 3 s.
- **One span is slow if its text forms a V of thousands of lines,** either way up. That's when lines
  lie at the left and at the right in turn, each nearer the middle than the last on its side, and
  `min_step` is more than the line spacing. 20,000 lines take 2 s. The same goes for wide words on
  one line that get a little shorter toward its middle. Centered text isn't a V.

## What's proved
Stet's prover checks these rules for every input, of any size. They're the claims on `arrange` and
`Layout.bounds`, in outlines.stet, and they don't depend on any check at run time.

**These hold for the outlines,** as the polygons that you get, with any `min_step`:
- Each span has one outline, in the order described above, with its start, end and depth.
- An outline contains its own fragments and its children's outlines, with all of its padding.
- It also contains each child's margin, all the way around that child.
- It's at least its margin, sideways or downward, from its siblings' outlines and from the fragments
  outside its span. With no margin they may touch, but never overlap. This leaves out a fragment
  with no area, such as a caret, which a filled step can cover.
- Each polygon runs clockwise, turns a right angle at every corner, and never touches itself.

**These hold for the text:**
- Every fragment keeps its line, its size and what it's aligned with. A line moves down as a whole,
  and keeps its indentation unless it's aligned. No space between fragments or lines gets narrower.
- If any span has padding, an aligned fragment gets the x that the one it names ends up with. If you
  gave the two the same x, they end up with the same x, padding or not.
- No two fragments overlap, and they stay in reading order.
- If no span has padding, no fragment moves, even one that's aligned.

**These hold for the room that's made.** Two fragments need room between them for the outlines that
are around one and not the other. The innermost outline on each side takes its padding. Each one
further out adds its padding or its child's margin, whichever is larger. The two outermost are apart
by the larger of their margins.
- A space on a line keeps its width, or widens to exactly that room, if that's more.
- Fragments on different lines are apart by that room, sideways or downward. The space between two
  neighbors on a line is kept clear in the same way, but only of text from outside its spans.
- The first line never moves down. Each later line moves down with the one above, and only as much
  further as the last rule needs.

**These hold for the call:**
- `BadFragment` is raised just when a fragment is out of range, out of order, overlapping or wrongly
  aligned, which includes passing the limit of 2⁶⁰ on aligned lines. It names the first such
  fragment, with a problem that it does have.
- Otherwise `BadSpan` is raised just when a span is empty, reaches outside its parent or the text,
  shares a fragment with a sibling, has a padding or a margin that's out of range, alone or in
  total, or has a margin and no padding. It names one such span, with a problem that it does have.
- Any other input gets a layout.
- `arrange` always ends, and never panics, even by overflow, unless memory runs out. How much time
  and memory it takes isn't proved.
- `bounds()` is the smallest rectangle around the layout's fragments and polygons, or none if it
  has no fragments.

The proofs assume that Stet's standard library does what it says.

## What's only tested
The proofs would allow an outline that's larger than it needs to be, or that isn't simplified at
all. These are tested on random texts, against a plain model and by examining the polygons column by
column:
- With one unit less between two lines, some outline would be too near a neighbor.
- With `min_step: 0`, an outline covers just what its span needs, and all that lies between its
  lines where one is above another.
- It covers the spaces between its fragments, and pads a child's fragment that has no area.
- With `min_step: 0`, it keeps its margin from fragments with no area too.
- A small step only stays if there's no room to fill it. Simplifying moves no text, adds no corners,
  and leaves alone a single polygon that has no small step.
- A wide step stays, unless another lies less than `min_step` beyond it.
- `min_step` defaults to the median height, and fragments with no height never change it.
- The shortcut that makes a long unpadded chain fast changes no outline.
- One outline's polygons don't overlap each other or share a side, and run from left to right.

Scripts in test/ check that long lines, words that touch and unpadded chains cost about as much as
ordinary text, that margins take about as long as padding alone, and that aligning 100,000 lines
takes no more than a few times as long as aligning none. Others check the time and memory of random
folds, staircases, wide lines and chains over uneven words. The times above are only measured.

## What's checked at run time
If you build a `Layout` or a `Fragment` yourself, with a right or bottom side that doesn't fit an
Int, `bounds()` or `box()` panics. That's the one call of `panic` that `stet add` reports.
