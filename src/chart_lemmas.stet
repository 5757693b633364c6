// Whatever one part of the chart says, the whole of it says.
part of chart

spec fn says(text: [u8], words: [u8]) -> Bool {
  opaque
  text.contains(words)
}

proof fn says_itself(text: [u8]) {
  about says(text, text)
  claim says(text, text)

  prove appears_at(text, text, 0)
}

proof fn says_with_more(before: [u8], text: [u8], after: [u8], words: [u8]) {
  require says(text, words)
  claim says(before + text + after, words)

  prove every at in 0..text.size + 1 {
    if appears_at(text, words, at) { appears_at(before + text + after, words, before.size + at) }
  }
}

proof fn says_when_joined(parts: [[u8]], separator: [u8], at: Int, words: [u8]) {
  require 0 <= at < parts.size and says(parts[at], words)
  claim says(parts.join(separator), words)
  decreases parts.size

  earlier = parts[..parts.size - 1]
  if at < earlier.size {
    says_when_joined(earlier, separator, at, words)
    says_with_more([], earlier.join(separator), separator + parts[earlier.size], words)
  } else if at > 0 {
    says_with_more(earlier.join(separator) + separator, parts[at], [], words)
  }
}

fn joined(parts: [Text], separator: Str, ending: Str = "") -> Text {
  claim every part in parts { says(result, part) }
  claim every part in parts {
    every words: List<u8> {
      if says(part, words) { says(result, words) }
    }
  }

  text = parts.join(separator)
  prove every at in 0..parts.size {
    every words: List<u8> {
      if says(parts[at], words) { says(text + ending, words) }
    }
  } by {
    says_when_joined(parts, separator, at, words)
    says_with_more([], text, ending, words)
  }

  prove every part in parts { says(part, part) }
  text + ending
}
