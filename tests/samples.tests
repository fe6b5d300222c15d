// Texts for the other tests to arrange.
import outlines { Fragment, Span }

// Measures a word as 10 units for each letter and 10 high, in lines that are 12 apart.
pub fn words(lines: [Str]) -> List<Fragment> {
  var fragments = List<Fragment>()
  for line, text in lines {
    var x = 0
    for word in text.split(' ') {
      width = 10 * word.size
      if width > 0 {
        fragments.push(Fragment { line, x, y: 12 * line, width, height: 10 })
      }

      x += width + 10
    }
  }

  fragments
}

pub fn span(start: Int, end: Int, padding: Int, children: [Span] = []) -> Span {
  Span { start, end, padding, children }
}
