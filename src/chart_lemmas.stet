// Whatever one part of the chart says, the whole of it says.
part of chart

spec fn says(text: [u8], words: [u8]) -> Bool {
  opaque
  text.contains(words)
}

proof fn says_itself(text: [u8]) {
  about says(text, text)
  claim says(text, text)
}

fn joined(parts: [Text], separator: Str, ending: Str = "") -> Text {
  claim every part in parts { says(result, part) }
  claim every part in parts {
    every words: List<u8> {
      if says(part, words) { says(result, words) }
    }
  }

  parts.join(separator) + ending
}
