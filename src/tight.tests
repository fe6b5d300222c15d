import ./edge { Step }
import ./tree { Span, flatten }

fn shapes_of(fragments: [Fragment], span: Span) -> List<Shape> {
  tight_shapes(fragments, flatten([span], fragments.size), :off).shapes
}

fn step(left: Int, right: Int, reach: Int) -> Step { Step { left, right, reach } }

test "a shape crosses the spaces, and steps out around a child" {
  fragments = [
    Fragment { line: 0, x: 0, y: 0, width: 10, height: 10 },
    Fragment { line: 0, x: 30, y: 0, width: 10, height: 10 },
    Fragment { line: 1, x: 0, y: 20, width: 5, height: 10 },
  ]

  child = Span { start: 1, end: 2, padding: 2 }
  shape = shapes_of(fragments, Span { start: 0, end: 3, padding: 1, children: [child] })[1]
  expect shape.top.list() == [step(-1, 27, 1), step(27, 43, 3)]
  expect shape.bottom.list() == [step(-1, 6, 31), step(6, 27, 11), step(27, 43, 13)]
}

test "padding goes around a child that has no width" {
  caret = Fragment { line: 0, x: 5, y: 0, width: 0, height: 10 }
  shapes =
    shapes_of([caret], Span { start: 0, end: 1, padding: 2, children: [Span { start: 0, end: 1 }] })
  expect shapes[1].bottom.list() == [step(3, 7, 12)]
  expect shapes[2].bottom.list().size == 0
}
