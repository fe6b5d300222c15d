# outlines

Makes room for padded outlines around nested spans of running text, such as a phrase within a clause
within a sentence. You give it measured fragments, the line that each is on, and a tree of spans. It
returns where the fragments go, and a stepped polygon for each span that's ready for rounded corners.

Add it with `stet add DIR local/outlines`, where DIR is this folder.

```stet
import local/outlines { Fragment, Span }

fn main() {
  // the quick
  // brown fox
  fragments = [
    Fragment { line: 0, x: 0, y: 0, width: 30, height: 16 },
    Fragment { line: 0, x: 35, y: 0, width: 50, height: 16 },
    Fragment { line: 1, x: 0, y: 18, width: 50, height: 16 },
    Fragment { line: 1, x: 55, y: 18, width: 30, height: 16 },
  ]

  // [the [quick brown] fox]. A span's end is the fragment after its last one.
  phrase = Span { start: 1, end: 3, padding: 6 }
  layout = outlines.arrange(fragments, [Span { start: 0, end: 4, padding: 4, children: [phrase] }])

  Console.print(layout.fragments.map(f => "{f.x},{f.y}").join(" "))
  for outline in layout.outlines {
    for polygon in outline.polygons {
      Console.print(polygon.corners.map(corner => "{corner.x},{corner.y}").join(" "))
    }
  }
}
```
```text
0,0 36,0 0,22 56,22
-10,-10 96,-10 96,48 -10,48
-6,16 30,16 30,-6 92,-6 92,22 56,22 56,44 -6,44
```

demo/main.stet draws prose and code as SVG, and shows how to round the corners. Build it with
`stet build demo/main.stet -o tmp/demo`, and run `tmp/demo > tmp/demo.svg`.

## Using it
- **Measurements** are whole numbers within ±(2³¹ − 1), and y grows downward. For fractions of a
  pixel, use a smaller unit, such as 1/64. All the spans' paddings can add up to at most 2⁵⁸.
- **Fragments** run from left to right and from top to bottom. They can have any size, but can't
  overlap, and each line has to be wholly below the one before. Mirror right-to-left text first.
- **A span** covers at least one fragment, inside its parent and apart from its siblings. Bad input
  fails with `BadFragment` or `BadSpan`, which says which one is wrong, and why.
- **`layout.outlines`** has an entry for each span, with parents before their children, which is the
  order to paint them in. A span has several polygons if its lines aren't above each other.
- **Outlines hang past the edges of the text,** so that lines keep their indentation.
  `layout.bounds()` gives the rectangle around everything.
- **Padding uses the space that's already there,** so an outline can touch its neighbors. To keep
  it apart, wrap the span in a parent that you don't draw, as the demo does.
- **Small steps are filled in** where there's room, without moving any text. Small means less than
  the fragments' median height, or `min_step` if you pass it, as in
  `arrange(fragments, spans, min_step: 12)`. A step stays if a neighbor needs the room, so hold a
  corner's radius to half of its shorter side.

A syntax tree of 20,000 spans over 10,000 fragments takes about 20 ms, and one that's 100 times as
large takes 3 s and 1.2 GB, however long its lines are (bench/main.stet). Two things cost more:
- **A chain of padded spans,** each holding one more word than the last, takes time and memory that
  grow with its square. 5,000 of them take 0.3 s and 100 MB, or on one line, 3 s and 800 MB.
- **Padding that reaches across thousands of lines** is slow. A million units of it around a million
  fragments take 10 s.

## What's proved
The claims are on `arrange` and `Layout.bounds`, in outlines.stet, and hold for input of any size.
They don't depend on any check at run time.

**The outlines,** as the polygons that you get, for any `min_step`:
- Each span has one outline, in the order described above, with its start, end and depth.
- An outline contains its own fragments and its children's outlines, with all of its padding.
- It overlaps neither its siblings' outlines nor any fragment outside its span. They may touch.
- Each polygon runs clockwise, turns a right angle at every corner, and never touches itself.

**The text:**
- Every fragment keeps its line and its size. A line keeps its indentation, and moves down as a
  whole. No space between fragments or lines gets narrower.
- No two fragments overlap, and they stay in reading order.
- A space on a line keeps its width, or widens to exactly the padding of the spans that end or
  begin there, if that's more.
- Two pieces of text on different lines are apart, sideways or downward, by the padding of the
  spans that are around one and not the other. A piece is a fragment or the space between two, and
  a space only counts against text from outside its spans. The first line stays where it is. Another
  only moves further than the line above if one unit less would break that rule.
- If no span has padding, no fragment moves.

**The call:**
- `BadFragment` is raised just when a fragment is out of range, out of order or overlapping, and it
  names the first such fragment, with a problem that it does have.
- Otherwise `BadSpan` is raised just when a span is empty, reaches outside its parent or the text,
  shares a fragment with a sibling, or has padding that's out of range, alone or in total. The span
  that it names does have that problem. Any other input gets a layout.
- `arrange` always ends, and never panics unless memory runs out. That includes overflow.
- `bounds()` is the smallest rectangle around the layout's fragments and polygons, or none if it
  has no fragments.

The proofs assume that Stet's standard library does what it says. `stet add` repeats some of them,
which takes about 20 seconds.

## What's only tested
The proofs would allow an outline that's larger than it needs to be, or that isn't simplified at all.
These are tested on random texts, against a plain model and by examining the polygons column by
column:
- With `min_step: 0`, an outline covers just what its span needs, with the dents filled in.
- It covers the spaces between its fragments, and pads a child's fragment that has no area.
- A small step only stays if there's no room to fill it. Simplifying moves no text, adds no corners,
  and leaves alone a single polygon that has no small step.
- A wide step stays, unless another lies less than `min_step` beyond it.
- `min_step` defaults to the median height.
- One outline's polygons don't overlap each other or share a side, and run from left to right.

Scripts in test/ check that long lines, words that touch and unpadded chains cost about as much as
ordinary text. The times above are only measured.

## What's checked at run time
If you build a `Layout` or a `Fragment` yourself, with a right or bottom side that doesn't fit an
Int, `bounds()` or `box()` panics. That's the one call of `panic` that `stet add` reports.
