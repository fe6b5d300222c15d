# outlines

Makes room for padded outlines around nested spans of running text.
