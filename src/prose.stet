// Tidying the text that people type and paste.
import unicode

// Returns the lines of a file, without the byte-order mark that some editors put first.
pub fn lines(text: Str) -> List<Str> { text.trim_prefix("\u{feff}").lines() }

// Puts text on one line with single spaces, so that wrapping it differently doesn't change it.
pub fn one_line(text: Str) -> Text { unicode.words(text).join(" ") }

pub fn word_set(words: Str) -> Set<Text> { Set.of(words.words().map(word => Text(word))) }

// Whether this lower-case word is grammar or patent boilerplate, which says nothing of the subject.
pub fn is_filler(word: Str) -> Bool { fillers.has(word) }

const fillers = word_set("""
  a about above according advantageously after also amount an and any approximately are around as at
  based be been before being below between both but by can characterised characterized claim claims
  comprise comprises comprising consisting consists contain containing contains each either
  especially even for from further greater had has have having in include includes including into is
  it its least less may more most no not of on one optionally or over particularly preferably
  preferred present range ranges ranging said selected should such suitably than that the their then
  thereof these this to total typically under up used using value was were when where wherein which
  while whose with within
  """)

expect one_line("  5\u{a0}wt%\t of\r\n water ") == "5 wt% of water"
expect lines("\u{feff}a\r\nb") == ["a", "b"]
