// Prints an SVG picture of some text, with rounded outlines around the spans that brackets mark.
import markup
import outlines { Fragment, Layout, Point, Polygon, Span }

const sample = """
  [[When [the fog] lifted,] [[the keeper of
  [the old lighthouse]] saw [that [a small boat
  with [no sail]] had drifted onto [the rocks
  below [the point]].]]] [[Nobody] was aboard.]

  [fn area([shape]) \{
    [match [shape] \{
      [[circle([r])] => [[pi] * [[r] * [r]]]]
      [[ring([a], [b])] => [[area([a])]
        - [area([b])]]]
    }]
  }]
  """

// These fit a monospaced font at 20 pixels. A real program would ask its font for each word's size.
const letter_width = 12
const letter_height = 22
const line_height = 26

const padding = 3
const margin = 2
const corner_radius = 6

data Document { words: List<Text> = [], fragments: List<Fragment> = [], spans: List<Span> = [] }

// Makes a fragment of each word, and a span of each pair of brackets, which have to be balanced.
fn parse(source: Str) -> Document {
  var document = Document {}, open = List<Span>()
  for line, text in source.lines() {
    var x = 0, is_in_word = false
    for letter in text.chars {
      count = document.fragments.size
      match letter {
        '[' => open.push(Span { start: count, end: count, padding, margin })
        ']' => {
          span = Span { ..open.pop() else panic("a bracket isn't opened"), end: count }
          if edit open.last() is some(parent) {
            parent.children.push(span)
          } else {
            document.spans.push(span)
          }
        }
        ' ' => x += letter_width
        else => {
          if not is_in_word {
            document.words.push("")
            document.fragments.push(Fragment {
              line,
              x,
              y: line * line_height,
              width: 0,
              height: letter_height,
            })
          }

          last = document.fragments.size - 1
          document.words[last].push_char(letter)
          document.fragments[last].width += letter_width
          x += letter_width
        }
      }

      is_in_word = letter is not '[' | ']' | ' '
    }
  }

  document
}

// Returns where a corner's curve meets the side that leads to its neighbor. The curve takes at most
// half of the side, which leaves the rest for the neighbor's.
fn curve_end(corner: Point, neighbor: Point) -> Text {
  dx = (F64(neighbor.x - corner.x) / 2.0).clamp(-F64(corner_radius), F64(corner_radius))
  dy = (F64(neighbor.y - corner.y) / 2.0).clamp(-F64(corner_radius), F64(corner_radius))
  "{F64(corner.x) + dx},{F64(corner.y) + dy}"
}

fn rounded_path(polygon: Polygon) -> Text {
  corners = polygon.corners
  var path = ""
  for at, corner in corners {
    start = curve_end(corner, corners[(at + corners.size - 1) % corners.size])
    end = curve_end(corner, corners[(at + 1) % corners.size])
    path.add("{if at == 0 { "M" } else { "L" }}{start} Q{corner.x},{corner.y} {end} ")
  }

  path + "Z"
}

const colors: List<(Text, Text)> = [
  ("#eef4ff", "#6b8fd6"),
  ("#fff3dc", "#d9a040"),
  ("#e4f6e6", "#58a868"),
  ("#fde7ee", "#d46a8c"),
  ("#eee6fb", "#9070cc"),
]

fn picture(words: [Text], layout: Layout) -> Html {
  var parts = List<Html>()
  for outline in layout.outlines {
    (fill, stroke) = colors[outline.depth % colors.size]
    for polygon in outline.polygons {
      parts.push("<path d='{rounded_path(polygon)}' fill='{fill}' stroke='{stroke}'/>\n")
    }
  }

  for at, fragment in layout.fragments {
    parts.push("<text x='{fragment.x}' y='{fragment.y + 17}'>{words[at]}</text>\n")
  }

  bounds = layout.bounds() else panic("the sample has text")
  width = bounds.right - bounds.left
  height = bounds.bottom - bounds.top
  """
    <svg xmlns="http://www.w3.org/2000/svg" width="{width}" height="{height}" font-family="DejaVu Sans Mono, monospace" font-size="20">
    <rect width="{width}" height="{height}" fill="white"/>
    <g transform="translate({-bounds.left} {-bounds.top})">
    {parts}</g>
    </svg>
    """
}

fn main() {
  document = parse(sample)
  layout = outlines.arrange(document.fragments, document.spans)
  Console.print(picture(document.words, layout).xml())
}
