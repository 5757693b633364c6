// A measure such as pH is named before its numbers, and doesn't reach into a clause that has a new
// subject. That's a comma or a conjunction, then a name, and then a verb.
part of quantities

// Whether such a clause begins after `link`. The measure was named at `named_at`.
fn brings_new_subject(text: Tokens, link: Int, named_at: Int) -> Bool {
  // The pH carries on after ", if soda is used,".
  is_aside = text.word(link - 1) == ","
    and is_remark(text.word(link))
    and after_remark(text, link - 1) is not none
  if not is_link(text, link) or is_aside or not names_subject(text, link + 1) { return false }

  // Without a verb so far, "the pH of the gel and the cream" is all one subject.
  (text.word(link) == "," and vocabulary.determiners.has(text.word(link + 1)))
    or has_had_verb(text, link, named_at)
}

// True for "the HLB is" and "an HLB of 12", but not for "is then", "it is" or "kept at".
fn names_subject(text: Tokens, start: Int) -> Bool {
  var is_named = false
  for at in start..text.all.size {
    word = text.word(at)
    if is_link(text, at) or ends_sentence(text, at) { break }
    if is_any_verb(text, at) { return is_named }
    if word == "of" and read_phrase(text, at + 1) is some(phrase) and phrase.unit() is none {
      return is_named
    }

    is_named = is_named
      or (is_name(text, at) and not is_adverb(word) and not vocabulary.linking_adverbs.has(word))
  }

  false
}

// Whether the clause that has the word at `named_at` has a verb before `end`.
fn has_had_verb(text: Tokens, end: Int, named_at: Int) -> Bool {
  for at in reverse 0..end {
    if is_any_verb(text, at) { return true }
    if at < named_at and (is_link(text, at) or ends_sentence(text, at)) { break }
  }

  false
}
