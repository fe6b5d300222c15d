// Texts for the other tests to arrange, and ways to write out what they get.
import outlines { Fragment, Layout, Outline, Span, arrange }
import random { Rng }

// Measures a word as 10 units for each letter and 10 high, in lines that are 12 apart.
pub fn words(lines: [Str]) -> List<Fragment> {
  var fragments = List<Fragment>()
  for line, text in lines {
    var x = 0
    for word in text.split(' ') {
      width = 10 * word.size
      if width > 0 {
        fragments.push(Fragment { line, x, y: 12 * line, width, height: 10 })
      }

      x += width + 10
    }
  }

  fragments
}

pub fn span(start: Int, end: Int, padding: Int, children: [Span] = []) -> Span {
  Span { start, end, padding, children }
}

pub fn spaced(start: Int, end: Int, padding: Int, margin: Int, children: [Span] = []) -> Span {
  Span { start, end, padding, margin, children }
}

// Makes a fragment that's 20 wide and 10 high, unless it's told otherwise.
pub fn placed(line: Int, x: Int, y: Int, width: Int = 20, height: Int = 10) -> Fragment {
  Fragment { line, x, y, width, height }
}

pub fn positions(layout: Layout) -> Text { layout.fragments.map(f => "{f.x},{f.y}").join(" ") }

// Arranges some lines of words, and returns the x of each word.
pub fn lefts(lines: [Str], spans: [Span]) -> List<Int> {
  arrange(words(lines), spans).fragments.map(fragment => fragment.x)
}

// The same, for the y of each word.
pub fn tops(lines: [Str], spans: [Span]) -> List<Int> {
  arrange(words(lines), spans).fragments.map(fragment => fragment.y)
}

// Returns the corners of each of an outline's polygons.
pub fn polygons_of(outline: Outline) -> List<Text> {
  outline.polygons.map(polygon => polygon.corners.map(point => "{point.x},{point.y}").join(" "))
}

// Returns the polygons of all the outlines.
pub fn drawn(layout: Layout) -> List<Text> { layout.outlines.flat_map(polygons_of) }

pub data Sample { fragments: List<Fragment>, spans: List<Span> }

// Makes a crowded text, with ragged and indented lines, fragments of mixed heights, and
// some that are empty. Two texts in five have no margins.
pub fn random_sample(
  seed: u32,
  most_lines: Int = 7,
  most_per_line: Int = 5,
  most_depth: Int = 4,
) -> Sample {
  var rng = random.new(seed), fragments = List<Fragment>(), top = rng.between(-5, 5)
  is_even = rng.chance(0.3)
  for line in 0..rng.between(1, most_lines) {
    var x = if rng.chance(0.3) { rng.between(-10, 25) } else { 0 }, bottom = top
    for _ in 0..rng.below(most_per_line + 1) {
      y = if is_even { top } else { top + rng.below(4) }
      height = if is_even { 4 } else { rng.below(7) }
      width = rng.below(9)
      fragments.push(Fragment { line, x, y, width, height })
      x += width + if rng.chance(0.15) { rng.below(20) } else { rng.below(3) }
      bottom = max(bottom, y + height)
    }

    top = bottom + rng.below(3)
  }

  most_padding = rng.choice([1, 2, 3, 9]) else panic("there are choices")
  spans = random_spans(edit rng, 0, fragments.size, most_padding, most_depth)
  most_margin = rng.choice([0, 0, 1, 3, 9]) else panic("there are choices")
  Sample { fragments, spans: with_margins(edit rng, spans, most_margin) }
}

fn with_margins(edit rng: Rng, spans: [Span], most: Int) -> List<Span> {
  spans.map(given => Span {
    ..given,
    margin: if given.padding > 0 { rng.below(most + 1) } else { 0 },
    children: with_margins(edit rng, given.children, most),
  })
}

// Returns some seeds that follow a test's own. One small text seldom meets a rare case, so most
// tests try a batch for each seed that they're given.
pub fn seeds_from(first: u32, count: Int = 25) -> List<u32> {
  List.filled_by(count, offset => first +% u32(offset))
}

pub fn random_samples(seed: u32) -> List<Sample> {
  seeds_from(seed).map(next => random_sample(next))
}

pub fn aligned_samples(seed: u32) -> List<Sample> {
  seeds_from(seed).map(next => with_alignments(random_sample(next), next))
}

pub fn large_sample(seed: u32) -> Sample {
  random_sample(seed, most_lines: 25, most_per_line: 15, most_depth: 10)
}

// Aligns most of a sample's lines with any earlier fragment. In half of the texts they're lined up
// to begin with.
pub fn with_alignments(sample: Sample, seed: u32) -> Sample {
  var rng = random.new(seed ^ 0x5555_5555), fragments = copy sample.fragments, shift = 0
  is_lined_up = rng.chance(0.5)
  for at in 1..fragments.size {
    if fragments[at - 1].line != fragments[at].line {
      shift = 0
      if rng.chance(0.7) {
        named = rng.below(at)
        fragments[at].aligned_with = named
        if is_lined_up { shift = fragments[named].x - fragments[at].x }
      }
    }

    fragments[at].x += shift
  }

  Sample { fragments, spans: sample.spans }
}

fn random_spans(edit rng: Rng, start: Int, end: Int, most_padding: Int, depth: Int) -> List<Span> {
  var spans = List<Span>(), at = start
  while depth > 0 and at < end {
    if rng.chance(0.5) {
      stop = at + 1 + rng.below(if rng.chance(0.5) { min(2, end - at) } else { end - at })
      children = random_spans(edit rng, at, stop, most_padding, depth - 1)
      spans.push(span(at, stop, rng.below(most_padding + 1), children))
      at = stop
    } else {
      at += 1
    }
  }

  if rng.chance(0.2) { rng.shuffle(edit spans) }
  spans
}
