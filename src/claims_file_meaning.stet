// What claims.txt says. A feature or a "depends on" that was lost on the way in would let a claim
// be called covered, so the reader is proved against this.
part of claims_file

// There's a claim for each heading, in order, and nothing is written above the first.
spec fn says_the_same(application: Application, lines: [Line]) -> Bool {
  starts = heading_positions(lines)
  application.claims.size == starts.size
    and starts.size > 0
    and (every at in 0..starts[0] { lines[at].text.is_empty() })
    and every at in 0..starts.size { states(application, at, section(lines, starts, at)) }
}

spec fn heading_positions(lines: [Line]) -> [Size] {
  claim every at in result { at < lines.size }
  claim every later in 1..result.size { result[later - 1] < result[later] }

  last = lines.last() else return []
  earlier = heading_positions(lines[..lines.size - 1])
  if begins_claim(last) { earlier + [Size(lines.size - 1)] } else { earlier }
}

spec fn begins_claim(line: Line) -> Bool {
  lower = line.text.lower_ascii()
  lower.starts_with("claim ")
    and (not line.is_indented or line.text.starts_with("Claim ") or lower.contains(" depends on "))
}

// A heading, and the lines up to the next one.
spec fn section(lines: [Line], starts: [Size], at: Int) -> [Line] {
  start = starts.get(at) else return []
  end = starts.get(at + 1) else lines.size
  if start <= end <= lines.size { lines[start..end] } else { [] }
}

// The claim has its heading's number, mark and parents, and the features below it, word for word.
spec fn states(application: Application, at: Int, lines: [Line]) -> Bool {
  (some(stated), some(heading)) = (application.claims.get(at), lines.first()) else return false
  written = wordings(lines[1..])
  is_headed(application.claims, stated.label, stated.parents, heading_words(heading.text))
    and is_marked(stated.is_withdrawn, heading_words(heading.text))
    and has_notes_last(lines[1..])
    and stated.own.size == written.size
    and every index, feature in stated.own {
      application.features.get(feature) is some(found) and found.wording.bytes == written[index]
    }
}

spec fn heading_words(heading: [u8]) -> [[u8]] {
  heading.lower_ascii()
    .replace(",", " ")
    .replace("(", " (")
    .trim_end_chars(ascii_set(".:"))
    .word_list()
}

// The first number is the claim's own. Its parents are the claims with the later numbers, and no
// others.
spec fn is_headed(claims: [Claim], label: [u8], parents: [Size], words: [[u8]]) -> Bool {
  words.size >= 2
    and label == words[1]
    and (every word in words[2..] {
      if is_number(word) {
        any parent in parents { has_label(claims, parent, word) }
      }
    })
    and every parent in parents {
      any word in words[2..] { has_label(claims, parent, word) }
    }
}

// The claim is withdrawn just if the mark follows its own number. No later word is the mark.
spec fn is_marked(is_withdrawn: Bool, words: [[u8]]) -> Bool {
  is_withdrawn == (words.size > 2 and words[2] == "(withdrawn)")
    and every at in 3..words.size { words[at] != "(withdrawn)" }
}

spec fn is_number(word: [u8]) -> Bool {
  any byte in word { '0' <= byte <= '9' }
}

spec fn has_label(claims: [Claim], at: Int, label: [u8]) -> Bool {
  claims.get(at) is some(found) and found.label.bytes == label
}

// Each dash begins a feature, and any other line but a note is added to the latest one. Words
// above the first dash count as a feature too, so the reader can't pass over them.
spec fn wordings(lines: [Line]) -> [[u8]] {
  claim result.size >= lines.count(line => line.text.starts_with("- "))

  line = lines.last()?.text.bytes else return []
  earlier = wordings(lines[..lines.size - 1])
  if line.starts_with("- ") { return earlier + [line[2..]] }
  if line.is_empty() or is_note(line) { return earlier }
  latest = earlier.last() else return [line]
  earlier.with_item_at(earlier.size - 1, latest + " " + line)
}

// Below a note and above the next dash, there's nothing that would be taken for wording.
spec fn has_notes_last(lines: [Line]) -> Bool {
  every at, line in lines {
    if ends_in_notes(lines[..at]) {
      line.text.is_empty() or line.text.starts_with("- ") or is_note(line.text)
    }
  }
}

// The last feature of these lines has had a note.
spec fn ends_in_notes(lines: [Line]) -> Bool {
  line = lines.last() else return false
  not line.text.starts_with("- ") and (is_note(line.text) or ends_in_notes(lines[..lines.size - 1]))
}

spec fn is_note(line: [u8]) -> Bool {
  line.lower_ascii().starts_with("also:") or line.lower_ascii().starts_with("range:")
}

spec fn has_wordings(features: [NewFeature], written: [[u8]]) -> Bool {
  features.size == written.size
    and every at, feature in features { feature.wording.bytes == written[at] }
}

// Among the claims that are mentioned, there's another whose every feature this claim has. So no
// document can cover this claim without covering that one.
spec fn includes_one(application: Application, at: Size, mention: Mention) -> Bool {
  stated = application.claims.get(at) else return false
  any earlier in 0..at {
    mention.is_met_by(application.claims[earlier].label)
      and every feature in application.claims[earlier].features { stated.features.has(feature) }
  }
}
