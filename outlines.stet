// Makes room for padded outlines around nested spans of running text.

pub module

import ./src/geometry
import ./src/text

pub type Point = geometry.Point
pub type Rect = geometry.Rect
pub type Fragment = text.Fragment
pub type BadFragment = text.BadFragment
pub type FragmentProblem = text.FragmentProblem
