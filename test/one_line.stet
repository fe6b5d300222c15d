// Arranges half a million words on one line, as in a minified file, with a span for each.
import outlines { Fragment, Span }
import tasks

const count = 500_000

fn main() -> u8 {
  fragments =
    List.filled_by(count, at => Fragment { line: 0, x: 20 * at, y: 0, width: 10, height: 10 })
  spans = List.filled_by(count, at => Span { start: at, end: at + 1, padding: 2 })

  // This should take well under a second.
  layout = tasks.isolated(
    limits: tasks.Limits { cpu: :total(8s) },
    () => outlines.arrange(fragments, spans),
  )
  if layout.fragments == fragments and layout.outlines.size == count { 0 } else { 1 }
}
