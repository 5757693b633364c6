// Finds where a feature's wording refers to other claims, as in "the gel of claim 1 or 2".
import ./tokens { Tokens }
import ./units

// A claim's number, such as 3, 3a or 3/2. Its fields put numbers of any length in order.
type Number { digit_count: Size, digits: Text, suffix: Text }

Number is Ordered

// A single number is a span from itself to itself.
pub type Span { first: Number, last: Number }

pub type Mention = preceding | numbered(List<Span>)

// Whether the claim with this label is one of those that are mentioned.
pub fn Mention.is_met_by(self, label: Str) -> Bool {
  :numbered(spans) = self else return true
  number = read_number(label)
  spans.any(span => span.first <= number <= span.last or is_form_of(number, span.last))
}

// 3a and 3/2 are forms of 3, and 3a/2 is one of 3a.
fn is_form_of(form: Number, number: Number) -> Bool {
  form.digits == number.digits
    and (number.suffix.is_empty() or form.suffix.starts_with("{number.suffix}/"))
}

pub fn find_all(wording: Str) -> List<Mention> {
  text = Tokens(wording)
  var found = List<Mention>(), next = 0
  for at, token in text.all {
    if at < next or not token.lower is "claim" | "claims" { continue }
    if text.word(at - 1) is "preceding" | "previous" { found.push(:preceding) }

    items = read_alternatives(text, at)
    next = items.last()?.next else continue
    found.push(:numbered(spans_of(items)))
  }

  found
}

// The byte offsets at which each claim's number begins and ends.
pub fn number_offsets(wording: Str) -> List<(Size, Size)> {
  text = Tokens(wording)
  List
    .filled_by(text.all.size, at => read_numbers(text, at))
    .flat_map(items => items.map(item => (text.all[item.start].start, text.all[item.next - 1].end)))
}

// Reads "claim 1, claim 2 or claim 3" as one list. A comma with no "or" after it offers no choice.
fn read_alternatives(text: Tokens, start: Int) -> List<Item> {
  var items = read_numbers(text, start), count = items.size
  while items.last()?.next is some(end) {
    after_or = text.after_any(end, or_words)
    more = read_numbers(text, after_or else text.after(end, ",") else break)
    if more.is_empty() { break }
    items.append(more)
    if after_or is not none { count = items.size }
  }

  items.truncate(count)
  items
}

// The numbers after the word at `at`, if that's "claim".
fn read_numbers(text: Tokens, at: Int) -> List<Item> {
  if not text.word(at) is "claim" | "claims" { return [] }

  start = text.after_any(at + 1, ["( s )", "no .", "nos .", "#"]) else at + 1
  read_list(text, start, text.word(at) == "claims" or text.word(at + 1) == "(")
}

// How a number is joined to the one before it.
type Link = listed | alternative | span_end

const or_words: List<Str> = [", or", "or", ", and / or", "and / or"]

const links: List<(Link, List<Str>)> = [
  (:alternative, or_words),
  (:listed, [", and", "and", ",", "&"]),
  (:span_end, ["to", "through", "thru", "-", "~"]),
]

// One number as it's written, or several as in "1,2". `next` is the position after it.
type Item { written: Text, link: Link, start: Int, next: Int }

fn read_item(text: Tokens, start: Int, link: Link) -> Item? {
  if not text.is_kind(start, :numeral) { return none }

  var item = Item { written: text.word(start), link, start, next: start + 1 }
  while text.is_glued(item.next)
      and (not text.is_kind(item.next, :symbol) or text.word(item.next) == "/") {
    item.written.add(text.word(item.next))
    item.next += 1
  }

  item
}

fn read_next_item(text: Tokens, earlier: Item) -> Item? {
  for (link, phrases) in links {
    if link == :span_end and earlier.link == :span_end { continue }
    if text.after_any(earlier.next, phrases) is some(start) { return read_item(text, start, link) }
  }

  none
}

// The list may run on into an amount, as in "claim 2 and 1 to 5 wt% oil". If that 1 were taken for
// a claim, depending on claim 1 would be enough.
fn read_list(text: Tokens, start: Int, is_plural: Bool) -> List<Item> {
  var last = read_item(text, start, :listed) else return []
  var items: List<Item> = [last]
  while read_next_item(text, last) is some(item) {
    items.push(item)
    last = item
  }

  // A word such as "heated" may follow "claim 1 or 2" or "claims 1 to 3", and says nothing of them.
  ends_added_span =
    last.link == :span_end and items.size > 2 and items[items.size - 2].link == :listed
  may_count_noun =
    last.link == :listed or ends_added_span or (last.link == :span_end and not is_plural)
  if items.size > 1 and is_amount(text, last, may_count_noun) {
    items.truncate(items.size - if ends_added_span { 2 } else { 1 })
  }

  items
}

fn is_amount(text: Tokens, item: Item, may_count_noun: Bool) -> Bool {
  next = item.next
  item.written.has('.')
    or units.read_unit(text, next) is not none
    or (text.word(next) is "-" | ":" and text.is_glued(next) and text.is_glued(next + 1))
    or (item.link == :listed
      and text.after_any(next, ["or more", "or less", "to about"]) is not none)
    or (may_count_noun and units.read_noun(text, next) is not none)
}

fn spans_of(items: [Item]) -> List<Span> {
  var spans = List<Span>()
  for item in items {
    // "Claim 1.2" is a feature of claim 1.
    for index, written in item.written.cut_in(ascii_set(". ")).0.split(',').list() {
      number = read_number(written)
      if index == 0 and item.link == :span_end and edit spans.last() is some(span) {
        span = Span { first: min(span.first, number), last: max(span.first, number) }
      } else {
        spans.push(Span { first: number, last: number })
      }
    }
  }

  spans
}

fn read_number(label: Str) -> Number {
  end = label.bytes.skip(0, ascii_set("0123456789"))
  digits = label[..end].trim_start_chars("0")
  Number { digit_count: digits.size, digits, suffix: label[end..] }
}
