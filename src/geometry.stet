// Points and rectangles, in whole units of the caller's choice. As on a screen, y grows downward.

pub data Point { x: Int, y: Int }

pub data Rect { left: Int, top: Int, right: Int, bottom: Int }
