// Makes room for padded outlines around nested spans of running text.

pub module

import ./src/geometry
import ./src/text
import ./src/tree

pub type Point = geometry.Point
pub type Rect = geometry.Rect
pub type Fragment = text.Fragment
pub type BadFragment = text.BadFragment
pub type FragmentProblem = text.FragmentProblem
pub type Span = tree.Span
pub type BadSpan = tree.BadSpan
pub type SpanProblem = tree.SpanProblem
