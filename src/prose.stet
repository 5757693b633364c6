// Tidying the text that people type and paste.
import unicode

// Returns the lines of a file, without the byte-order mark that some editors put first.
pub fn lines(text: Str) -> List<Str> { text.trim_prefix("\u{feff}").lines() }

// Puts text on one line with single spaces, so that wrapping it differently doesn't change it.
pub fn one_line(text: Str) -> Text { unicode.words(text).join(" ") }

expect one_line("  5\u{a0}wt%\t of\r\n water ") == "5 wt% of water"
expect lines("\u{feff}a\r\nb") == ["a", "b"]
