// Which questions are waiting, and which to ask first.
part queue_meaning

import ./case { Case }
import ./claims { Claim }
import ./coverage
import ./grades
import ./verdicts { Question, Verdicts }

// A claim that one document could still cover, since each of the `missing` features has a passage
// left to ask about there. `promise` adds up those passages' scores.
pub data Goal { target: Size, is_covered_elsewhere: Bool, missing: Size, promise: Int }

// The next question about one feature and one document. `turn` is 0 unless it has been skipped.
// It `is_follow_up` if another passage is confirmed already, so that only the grade is at stake.
pub data Entry { question: Question, score: Int, turn: Int, is_follow_up: Bool, goal: Goal? = none }

// For each skipped question, a number that's higher the later it was skipped.
pub type Skips = Map<Question, Turn>
pub type Turn = Int where it > 0

pub fn build(case: Case, verdicts: Verdicts, skips: Skips) -> List<Entry> {
  claim is_queue(case, verdicts, skips, result)

  application = case.application
  is_covered = coverage.covered_claims(application, verdicts, case.documents.size)
  var entries = List<Entry>()
  for document in 0..case.documents.size {
    invariant every entry in entries { is_sound(case, verdicts, skips, entry) }
    invariant every done in 0..document { asks_all(case, verdicts, skips, entries, done) }

    entries.append(document_entries(case, verdicts, skips, is_covered, document))
  }

  // Among equals, a feature that more claims inherit is worth more.
  reach =
    List.filled_by(application.features.size, feature => application.claims_with(feature).size)
  entries.sorted_by(
    entry => (
      entry.turn,
      entry.is_follow_up,
      urgency(entry.goal),
      -reach[entry.question.feature],
      -entry.score,
    )
  )
}

fn document_entries(
  case: Case,
  verdicts: Verdicts,
  skips: Skips,
  is_covered: [Bool],
  document: Size,
) -> List<Entry> {
  proved require is_covered.size == case.application.claims.size
  proved require every at, is_so in is_covered { is_so == is_won(case, verdicts, at) }

  claim every entry in result { is_sound(case, verdicts, skips, entry) }
  claim asks_all(case, verdicts, skips, result, document)

  application = case.application
  var waiting = List.filled_by(application.features.size, feature => {
    next_entry(case, verdicts, skips, feature, document)
  })

  for target in 0..application.claims.size {
    invariant waiting.size == application.features.size
    invariant every feature in 0..waiting.size {
      is_next(case, verdicts, skips, feature, document, waiting[feature])
    }

    invariant every each in waiting {
      if each is some(entry) { has_best_goal(case, verdicts, entry, target) }
    }

    if application.claims[target].is_withdrawn { continue }

    missing = coverage.missing(application, verdicts, target, document)
    prove every feature in 0..waiting.size {
      (waiting[feature] is not none) == can_be_asked(case, verdicts, feature, document)
    }

    spec is_in_reach = every each in missing { waiting.get(each) is some(some(_)) }
    prove every feature in 0..waiting.size {
      if waiting[feature] is some(entry) {
        could_complete(case, verdicts, entry.question, target)
          == (missing.has(feature) and is_in_reach)
      }
    }

    spec before = waiting
    aim(edit waiting, missing, target, is_covered[target])
    prove every feature in 0..waiting.size {
      if waiting[feature] is some(entry) {
        before[feature] is some(was)
          and was.question == entry.question
          and has_best_goal(case, verdicts, was, target)
          and has_best_goal(case, verdicts, entry, target + 1)
      }
    }
  }

  waiting.filter_map(entry => entry)
}

// One confirmed passage settles a feature for that document, and for every claim that has it,
// unless its range only overlaps or lies outside. A later example may then lie inside.
fn next_entry(
  case: Case,
  verdicts: Verdicts,
  skips: Skips,
  feature: Size,
  document: Size,
) -> Entry? {
  claim is_next(case, verdicts, skips, feature, document, result)
  claim result?.goal is none

  if not case.application.needed.has(feature) { return none }

  is_follow_up = verdicts.is_confirmed(feature, document)
  if is_follow_up
      and not grades.of_feature(case, verdicts, feature, document)
        is some(:overlapping | :outside) {
    return none
  }

  unanswered = case.suggestions[feature][document].filter_map(suggested => {
    question = Question { feature, document, passage: suggested.passage }
    if verdicts.get(question) is not none { return none }
    Entry { question, score: suggested.score, turn: skips.get(question) else 0, is_follow_up }
  })

  try unanswered.min_by(entry => entry.turn)
}

// If every missing feature has a question waiting, makes the claim their goal, unless they have a
// more urgent one.
fn aim(edit waiting: [Entry?], missing: [Size], target: Size, is_covered_elsewhere: Bool) {
  claim waiting.size == old waiting.size
  claim every feature in 0..waiting.size {
    if missing.has(feature)
        and (every each in missing { (old waiting).get(each) is some(some(_)) }) {
      (old waiting)[feature] is some(was)
        and waiting[feature] is some(now)
        and is_aimed(was, now, target, is_covered_elsewhere, missing.size)
    } else {
      waiting[feature] == (old waiting)[feature]
    }
  }

  var promise = 0
  for at, feature in missing {
    invariant every done in missing[..at] { waiting.get(done) is some(some(_)) }

    promise += waiting[feature]?.score else return
  }

  goal = Goal { target, is_covered_elsewhere, missing: missing.size, promise }
  for at, feature in missing {
    invariant every each in 0..waiting.size {
      if missing[..at].has(each) {
        (old waiting)[each] is some(was)
          and waiting[each] is some(now)
          and is_aimed(was, now, target, is_covered_elsewhere, missing.size)
      } else {
        waiting[each] == (old waiting)[each]
      }
    }

    if edit waiting[feature] is some(entry) and urgency(goal) < urgency(entry.goal) {
      entry.goal = goal
    }
  }
}

// Lower comes first: a claim that nothing covers yet, with the fewest answers to go.
fn urgency(goal: Goal?) -> (Int, Int, Int) {
  aimed = goal else return (2, 0, 0)
  (if aimed.is_covered_elsewhere { 1 } else { 0 }, aimed.missing, -aimed.promise)
}

// The pending claims that this document would newly cover if the answer were yes.
pub fn completed_by(case: Case, verdicts: Verdicts, question: Question) -> List<Size> {
  claim every at: Size {
    result.has(at) == is_last_missing(case, verdicts, question, at)
  }

  case.application.claims_with(question.feature).filter(at => {
    coverage.missing(case.application, verdicts, at, question.document) == [question.feature]
  })
}

// Such as "fully covers claims 1 and 2", for those that a yes would complete, if there are any.
pub fn gain(case: Case, verdicts: Verdicts, question: Question) -> Text? {
  claim (result is not none) == any at: Size { is_last_missing(case, verdicts, question, at) }
  claim if result is some(words) {
    words == "fully covers {case.application.name_claims(completed_by(case, verdicts, question))}"
  }

  completed = completed_by(case, verdicts, question)
  if completed.is_empty() { none } else { "fully covers {case.application.name_claims(completed)}" }
}
