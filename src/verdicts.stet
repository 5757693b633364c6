// The examiner's answers. Each is about one feature and one passage, so a claim that inherits the
// feature has the answer too, with nothing to copy.
import ./claimed_ranges { Name }

// Only `discloses` counts toward covering a claim.
pub table Verdict | label: Str {
  discloses       | "confirmed"
  partly          | "only in part"
  does_not        | "rejected"
}

// Does this passage of this document disclose this feature?
pub data Question { feature: Size, document: Size, passage: Size }

// The range that a yes rests on, for one claimed range. Its `words` begin at the byte offset
// `start` in the passage, or with none, she typed them.
pub data Choice { claimed: Name, words: Text, start: Size? }

pub type Verdicts {
  // By feature and document, and then by passage.
  given: Map<(Size, Size), Map<Size, Verdict>> = Map(),
  chosen: Map<Question, List<Choice>> = Map(),
}

pub fn Verdicts.new() -> Verdicts {
  claim every question: Question { result.get(question) is none }

  Verdicts {}
}

pub fn Verdicts.get(self, question: Question) -> Verdict? {
  by_passage = try @given.get((question.feature, question.document))
  try by_passage.get(question.passage)
}

// Only a yes has any.
pub fn Verdicts.choices(self, question: Question) -> List<Choice> {
  claim result.is_empty() or @get(question) == :discloses

  if @get(question) != :discloses { return [] }
  @chosen.get(question) else []
}

// Gives a verdict, or takes one back.
pub fn Verdicts.set(edit self, question: Question, verdict: Verdict?, choices: [Choice] = []) {
  claim @get(question) == verdict
  claim every other: Question { other == question or @get(other) == (old self).get(other) }
  claim if verdict == :discloses { @choices(question) == choices }
  claim every other: Question {
    other == question or @choices(other) == (old self).choices(other)
  }

  if choices.is_empty() { _ = @chosen.swap_remove(question) } else { @chosen[question] = choices }

  edit by_passage = @given.get_or_insert((question.feature, question.document), Map())
  match verdict {
    some(given) => by_passage[question.passage] = given
    none => _ = by_passage.swap_remove(question.passage)
  }
}

// The examiner has said that some passage of the document discloses the feature.
pub spec fn Verdicts.has_confirmed_passage(self, feature: Size, document: Size) -> Bool {
  any passage: Size {
    @get(Question { feature, document, passage }) == some(:discloses)
  }
}

pub fn Verdicts.is_confirmed(self, feature: Size, document: Size) -> Bool {
  claim result == @has_confirmed_passage(feature, document)

  by_passage = @given.get((feature, document)) else return false
  by_passage.any((_, verdict) => verdict == :discloses)
}

// The passages that have this verdict, in the document's order.
pub fn Verdicts.passages(self, feature: Size, document: Size, verdict: Verdict) -> List<Size> {
  claim every passage: Size {
    result.has(passage) == (@get(Question { feature, document, passage }) == verdict)
  }

  by_passage = @given.get((feature, document)) else return []
  by_passage.filter_map((passage, given) => if given == verdict { passage } else { none }).sorted()
}

pub fn Verdicts.list(self) -> List<(Question, Verdict)> {
  claim every (question, verdict) in result { @get(question) == verdict }
  claim every question: Question {
    if @get(question) is some(verdict) { result.has((question, verdict)) }
  }

  claim result.all_distinct(((question, _)) => question)

  var all = List<(Question, Verdict)>()
  for (feature, document), by_passage in @given {
    invariant all.all_distinct(((question, _)) => question)
    invariant every (question, verdict) in all {
      @get(question) == verdict and not _rest.has((question.feature, question.document))
    }

    invariant every question: Question {
      if @get(question) is some(verdict) and not _rest.has((question.feature, question.document)) {
        all.has((question, verdict))
      }
    }

    all.append(
      by_passage.map((passage, verdict) => (Question { feature, document, passage }, verdict))
    )
  }

  all
}
