// Which questions are waiting, and which to ask first.
import ./case { Case }
import ./coverage
import ./verdicts { Question, Verdicts }

// A claim that one document could still cover, since each of the `missing` features has a passage
// left to ask about there. `promise` adds up those passages' scores.
pub data Goal { target: Size, is_covered_elsewhere: Bool, missing: Size, promise: Int }

// The next question about one feature and one document. `turn` is 0 unless it has been skipped.
pub data Entry { question: Question, score: Int, turn: Int, goal: Goal? = none }

// For each skipped question, a number that's higher the later it was skipped.
pub type Skips = Map<Question, Int>

pub fn build(case: Case, verdicts: Verdicts, skips: Skips) -> List<Entry> {
  application = case.application
  is_covered = List.filled_by(application.claims.size, at => {
    not coverage.covering(application, verdicts, at, case.documents.size).is_empty()
  })

  var entries = List<Entry>()
  for document in 0..case.documents.size {
    var waiting = List.filled_by(application.features.size, feature => {
      next_entry(case, verdicts, skips, feature, document)
    })

    for target in 0..application.claims.size {
      missing = coverage.missing(application, verdicts, target, document)
      aim(edit waiting, missing, target, is_covered[target])
    }

    entries.append(waiting.filter_map(entry => entry))
  }

  // Among equals, a feature that more claims inherit is worth more.
  reach =
    List.filled_by(application.features.size, feature => application.claims_with(feature).size)
  entries.sorted_by(
    entry => (entry.turn, urgency(entry.goal), -reach[entry.question.feature], -entry.score)
  )
}

// One confirmed passage settles a feature for that document, and for every claim that has it.
fn next_entry(
  case: Case,
  verdicts: Verdicts,
  skips: Skips,
  feature: Size,
  document: Size,
) -> Entry? {
  if verdicts.is_confirmed(feature, document) { return none }

  unanswered = case.suggestions[feature][document].filter_map(suggested => {
    question = Question { feature, document, passage: suggested.passage }
    if verdicts.get(question) is not none { return none }
    Entry { question, score: suggested.score, turn: skips.get(question) else 0 }
  })

  try unanswered.min_by(entry => entry.turn)
}

// If every missing feature has a question waiting, makes the claim their goal, unless they have a
// more urgent one.
fn aim(edit waiting: [Entry?], missing: [Size], target: Size, is_covered_elsewhere: Bool) {
  var promise = 0
  for feature in missing { promise += waiting[feature]?.score else return }

  goal = Goal { target, is_covered_elsewhere, missing: missing.size, promise }
  for feature in missing {
    if edit waiting[feature] is some(entry) and urgency(goal) < urgency(entry.goal) {
      entry.goal = goal
    }
  }
}

// Lower comes first: a claim that nothing covers yet, with the fewest answers to go.
fn urgency(goal: Goal?) -> (Int, Int, Int) {
  aimed = goal else return (2, 0, 0)
  (if aimed.is_covered_elsewhere { 1 } else { 0 }, aimed.missing, -aimed.promise)
}

// The claims that this document would newly cover if the answer were yes.
pub fn completed_by(case: Case, verdicts: Verdicts, question: Question) -> List<Size> {
  case.application.claims_with(question.feature).filter(at => {
    coverage.missing(case.application, verdicts, at, question.document) == [question.feature]
  })
}
