// Arranges a large text within limits on its time and memory.
import outlines { Fragment, Layout, Span }
import tasks { Limits }

// This is several times what any of the texts needs.
const bytes_per_fragment = 4000

pub fn time_limit(most: Duration) -> Limits { Limits { cpu: :total(most) } }

pub fn time_and_memory_limits(most: Duration, fragment_count: Int) -> Limits {
  Limits { ..time_limit(most), memory: bytes_per_fragment * fragment_count }
}

// Returns how long a text takes, to set another's limit by. Fails if it goes over its own limits.
pub fn time(limits: Limits, fragments: [Fragment], spans: [Span]) -> Duration {
  start = Clock.monotonic()
  _ = passes(limits, fragments, spans, is_any_layout)
  Clock.monotonic() - start
}

// Returns 0 if a text gets the right answer within its limits. Otherwise logs why, and returns 1.
pub fn check(
  name: Str,
  limits: Limits,
  fragments: [Fragment],
  spans: [Span],
  is_right: concurrent fn(Layout) -> Bool = is_any_layout,
) -> Int {
  has_passed = passes(limits, fragments, spans, is_right) catch e {
    Log.line("{name}: {e}")
    return 1
  }

  if has_passed { return 0 }
  Log.line("{name}: the answer is wrong")
  1
}

// The layout is judged inside the task, since copying it out would count as part of the cost.
fn passes(
  limits: Limits,
  fragments: [Fragment],
  spans: [Span],
  is_right: concurrent fn(Layout) -> Bool,
) -> Bool {
  tasks.isolated(limits, f: () => is_right(outlines.arrange(fragments, spans)))
}

pub fn is_any_layout(_layout: Layout) -> Bool { true }
