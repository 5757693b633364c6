// An earlier document, cut into passages that are short enough to judge on one screen.
import ./prose
import ./tokens { Tokens }
import ./units

// `paragraph` is the document's own number for it, such as "[0012]". The text is on one line.
pub data Passage { paragraph: Text?, line: Int, text: Text }

pub type Document { pub readonly name: Text, pub readonly passages: List<Passage> }
  // No two passages have the same text, since a saved verdict names its passage by that.
  claim @passages.all_distinct(passage => passage.text)

// A paragraph that's longer than this is cut between sentences.
const comfortable_bytes = 600

// A sentence that's longer than this is probably a table or a list, and is cut between words.
const runaway_words = 300

// Such as "[0012], line 30".
pub fn Passage.place(self) -> Text {
  if @paragraph is some(number) { "{number}, line {@line}" } else { "line {@line}" }
}

type Word { text: Text, line: Int }
type Paragraph { number: Text? = none, words: List<Word> = [] }

pub fn Document.new(name: Str, text: Str) -> Document {
  var passages = List<Passage>(), seen = Set<Text>()
  for paragraph in paragraphs(text) {
    for passage in paragraph.passages() {
      if seen.add(passage.text) { passages.push(passage) }
    }
  }

  Document { name, passages }
}

// A paragraph ends at a blank line, or where a line begins with the next one's number.
fn paragraphs(text: Str) -> List<Paragraph> {
  lines = prose.lines(text).map(line => prose.one_line(line))
  var done = List<Paragraph>(), current = Paragraph {}, latest: Str? = none
  for index, line in lines {
    var number = paragraph_number(line)
    if number is some(found)
        and current.goes_on_past(lines[index..], found)
        and not follows(found, latest) {
      number = none
    }

    latest = number else latest

    // A number may be alone on its line, with a blank line before its text.
    if number is not none or (line.is_empty() and not current.words.is_empty()) {
      done.push(replace(edit current, Paragraph { number }))
    }

    for word in line.trim_prefix(number else "").words() {
      current.words.push(Word { text: word, line: index + 1 })
    }
  }

  done + [current]
}

// Patents use at least three digits, which tells a paragraph's number from a citation such as [12].
fn paragraph_number(line: Str) -> Str? {
  (digits, some(_)) = (try line.strip_prefix("[")).cut(']') else return none
  is_number = digits.size >= 3 and digits.bytes.all(byte => byte.is_digit())
  if is_number { line[..digits.size + 2] } else { none }
}

// Whether the number that begins these lines is in the middle of a sentence, as it is when "see
// paragraph [0012] of" or "the [001] axis" wraps there.
fn Paragraph.goes_on_past(self, lines: [Text], number: Str) -> Bool {
  before = @words.last()?.text.bytes.last() else return false
  after = lines.first_items(2).join(" ")[number.size..].trim_start().get(0) else return false
  (before.is_letter() or before == ',') and after is 'a'..='z' | ',' | '.' | ';' | ')' | '-'
}

// The items of one sentence may each be a paragraph, and are then numbered in turn.
fn follows(number: Str, earlier: Str?) -> Bool {
  brackets = ascii_set("[]")
  ours = number.trim_chars(brackets).to_int() else return false
  earlier?.trim_chars(brackets).to_int() == ours - 1
}

fn Paragraph.passages(self) -> List<Passage> {
  var passages = List<Passage>(), start = 0
  for at, word in @words {
    is_end = at + 1 == @words.size
      or ends_sentence(word.text, @words[at + 1].text)
      or (at - start >= runaway_words and is_clear_of_ranges(@words[at - 1..at + 2]))
    if not is_end { continue }

    sentence = @words[start..at + 1].map(each => each.text).join(" ")
    if edit passages.last() is some(last) and last.text.size + sentence.size < comfortable_bytes {
      last.text.add(" {sentence}")
    } else {
      passages.push(Passage { paragraph: @number, line: @words[start].line, text: sentence })
    }

    start = at + 1
  }

  passages
}

const abbreviations = prose.word_set("e.g. i.e. wt. vol. u.s. pat. no. approx.")

fn ends_sentence(word: Str, next_word: Str) -> Bool {
  word.ends_with(".")
    and next_word.get(0) is some('A'..='Z')
    and not abbreviations.has(word.trim_prefix("(").lower_ascii())
}

// Whether a cut after the second of these words is unlikely to fall inside a range or its unit.
fn is_clear_of_ranges(words: [Word]) -> Bool {
  words[..2].all(word => is_subject_word(word.text)) and not prose.is_filler(words[2].text)
}

fn is_subject_word(word: Str) -> Bool {
  not word is "weight" | "volume" | "parts" | "degrees"
    and word.size > 3
    and not prose.is_filler(word)
    and not word.bytes.any(byte => byte.is_digit())
    and units.read_unit(Tokens(word), 0) is none
}
