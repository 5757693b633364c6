// Keys to send to the program, and ways to read its screen, for the tests of every screen.

pub const up = "\x1b[A"
pub const down = "\x1b[B"
pub const right = "\x1b[C"
pub const page_down = "\x1b[6~"
pub const escape = "\x1b"

// The screen's words with single spaces between them, and without the characters that it's
// `ignoring`, which are usually the borders.
pub fn words(screen: Str, ignoring: Str = "│") -> Text {
  var text = Text(screen)
  for char in ignoring.chars { text = text.replace("{char}", " ") }
  text.words().list().join(" ")
}

// The same, line by line.
pub fn lines(screen: Str, ignoring: Str = "│") -> List<Text> {
  screen.lines().map(line => words(line, ignoring))
}
