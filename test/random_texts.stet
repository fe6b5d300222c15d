// Draws large texts of kinds that are easy to make slow, though their answers are small. Each has
// to take about as long as ordinary text with as many fragments and the same spans.
import outlines { Fragment, Span }
import random { Rng }
import ./shared/cost { time, time_and_memory_limits }
import ./shared/texts { chain, images_of, runs }

const count = 100_000
const draws = 12

// Work that grows with the square of the text takes many times more than this.
const times_as_long = 10

// Returns 1 if a text costs too much, and otherwise 0.
fn check(name: Str, fragments: [Fragment], spans: [Span]) -> Int {
  ordinary = List.filled_by(fragments.size, at => {
    Fragment { line: at / 12, x: 50 * (at % 12), y: 20 * (at / 12), width: 40, height: 16 }
  })

  usual = time(time_and_memory_limits(30s, ordinary.size), ordinary, spans)
  limits = time_and_memory_limits(max(usual, 200ms) * times_as_long, fragments.size)
  cost.check(name, limits, fragments, spans)
}

fn padded(edit rng: Rng, start: Int, end: Int) -> Span {
  Span { start, end, padding: rng.between(1, 4), margin: rng.below(4) }
}

// Puts some spans in one around the whole text, with padding or without, or leaves them bare.
fn maybe_inside(edit rng: Rng, take spans: List<Span>, end: Int) -> List<Span> {
  match rng.below(3) {
    0 => spans
    1 => [Span { start: 0, end, children: spans }]
    else => [Span { ..padded(edit rng, 0, end), children: spans }]
  }
}

// Makes a few lines, short or very long, that are each followed by many with no height.
fn folded_text(edit rng: Rng) -> List<Fragment> {
  folds = rng.between(1, 3)
  words = if rng.chance(0.5) { rng.between(3, 12) } else { count / 2 / folds }
  most_width = 40 * rng.below(2)
  var fragments = List<Fragment>(), line = 0
  for fold in 0..folds {
    for at in 0..words {
      fragments.push(Fragment { line, x: 50 * at, y: 16 * fold, width: 40, height: 16 })
    }

    line += 1
    for _ in words..count / folds {
      width = rng.below(most_width + 1)
      fragments.push(Fragment { line, x: rng.below(8), y: 16 * (fold + 1), width, height: 0 })
      line += 1
    }
  }

  fragments
}

// Outlines some of the words that aren't above the hidden lines, which may have unpadded spans.
fn folds(seed: Int) -> Int {
  var rng = random.new(u64(seed))
  images_of(folded_text(edit rng)).sum(fragments => {
    has_hidden_spans = rng.chance(0.5)
    var spans = List<Span>()
    for at, f in fragments {
      if f.height == 0 {
        if has_hidden_spans { spans.push(Span { start: at, end: at + 1 }) }
      } else if f.x.abs() >= 100 and rng.chance(0.7) {
        spans.push(padded(edit rng, at, at + 1))
      }
    }

    check("folds {seed}", fragments, maybe_inside(edit rng, spans, fragments.size))
  })
}

// Gives each run of a few fragments a padded span.
fn phrases(edit rng: Rng) -> List<Span> {
  size = rng.choice([1, 2, 4]) else panic("there are choices")
  List.filled_by(count / size, at => padded(edit rng, size * at, size * (at + 1)))
}

// Each line starts far from the one before. It's on one of several staircases, which lead either
// way or straight down, or else it's anywhere at all.
fn scattered_lines(seed: Int) -> Int {
  var rng = random.new(u64(seed)), fragments = List<Fragment>()
  slopes = List.filled_by(rng.between(2, 4), at => if at == 0 { 30 } else { rng.between(-30, 30) })
  is_anywhere = rng.chance(0.3)
  for line in 0..count / 2 {
    x = if is_anywhere { rng.below(50 * count) } else { line * slopes[line % slopes.size] }
    for word in 0..2 {
      fragments.push(Fragment { line, x: x + 30 * word, y: 20 * line, width: 20, height: 10 })
    }
  }

  spans = phrases(edit rng)
  check("scattered lines {seed}", fragments, maybe_inside(edit rng, spans, count))
}

// Makes wide lines that lie under thousands of small steps. Either they keep getting wider, on one
// side or both and maybe with short lines among them, or they follow a long line of uneven words.
fn wide_text(edit rng: Rng) -> List<Fragment> {
  words = if rng.chance(0.3) { count / 2 } else { 0 }
  var fragments = List.filled_by(words, at => {
    Fragment { line: 0, x: 8 * at, y: at % 3, width: 6, height: 14 }
  })

  (most_left, short_share) = (rng.below(3), 0.3 * F64(rng.below(2)))
  height = if rng.chance(0.3) { 0 } else { 16 }
  var left = 0, right = 8 * words + 20
  for line in 1..=count - words {
    left -= rng.below(most_left + 1)
    right += rng.below(3)
    width = if rng.chance(short_share) { 20 } else { right - left }
    fragments.push(Fragment { line, x: left, y: 20 * line, width, height })
  }

  fragments
}

fn wide_lines(seed: Int) -> Int {
  var rng = random.new(u64(seed))
  images_of(wide_text(edit rng)).sum(fragments => {
    children = match rng.below(3) {
      0 => []
      1 => phrases(edit rng)
      else => runs(count, size: 1, padding: 0)
    }

    check("wide lines {seed}", fragments, [Span { ..padded(edit rng, 0, count), children }])
  })
}

// The lines widen by so much that the outer outline keeps a step for each, above all the others.
fn wide_children(seed: Int) -> Int {
  var rng = random.new(u64(seed)), width = 0
  lines = List.filled_by(count, line => {
    width += rng.between(16, 40)
    Fragment { line, x: 0, y: 20 * line, width, height: 16 }
  })

  children = List.filled_by(count / 2, at => padded(edit rng, 2 * at, 2 * at + 2))
  spans: List<Span> = [Span { ..padded(edit rng, 0, count), children }]
  check("wide children {seed}", images_of(lines)[seed % 4], spans)
}

// Makes a few long lines of words whose heights are all the same, of two kinds or of many.
fn uneven_text(edit rng: Rng, words: Int) -> List<Fragment> {
  per_line = words.ceil_div(rng.between(1, 3))
  most_lack = rng.choice([0, 1, 200]) else panic("there are choices")
  var fragments = List<Fragment>(), x = 0
  for at in 0..words {
    if at % per_line == 0 { x = 0 }
    line = at / per_line
    (above, below) = (rng.below(most_lack + 1), rng.below(most_lack + 1))
    width = rng.between(500, 5000)
    fragments.push(Fragment {
      line,
      x,
      y: 1280 * line + above,
      width,
      height: 1024 - above - below,
    })

    x += width + 500 * rng.below(3)
  }

  fragments
}

// The chain grows to the right, to the left or both ways, and may have text around it.
fn chains(seed: Int) -> Int {
  var rng = random.new(u64(seed))
  fragments = uneven_text(edit rng, count / 2)
  outside = 100 * rng.below(2)
  var before = List.filled_by(fragments.size - 2 * outside, at => outside + at)
  var after = before.split_off(before.size * (seed % 3) / 2).reversed(), order = List<Int>()
  while (if rng.chance(0.5) {
    before.pop() else after.pop()
  } else {
    after.pop() else before.pop()
  }) is some(at) {
    order.push(at)
  }

  // Level words need outlines of their own to make any steps.
  has_operands = fragments.all(f => f.height == 1024) or rng.chance(0.5)
  operands = if has_operands {
    List.filled_by(fragments.size, at => padded(edit rng, at, at + 1))
  } else {
    []
  }

  check("chains {seed}", fragments, maybe_inside(edit rng, chain(order, operands), fragments.size))
}

fn main() -> u8 {
  var failures = 0
  for seed in 0..draws {
    failures += folds(seed) + scattered_lines(seed) + wide_lines(seed) + chains(seed)
  }

  for seed in 0..4 { failures += wide_children(seed) }
  if failures == 0 { 0 } else { 1 }
}
