// What the queue has to hold, and in what order, without its scores.
part of queue

pub spec fn is_queue(case: Case, verdicts: Verdicts, skips: Skips, entries: [Entry]) -> Bool {
  (every entry in entries { is_sound(case, verdicts, skips, entry) })
    and (every document in 0..case.documents.size {
      asks_all(case, verdicts, skips, entries, document)
    })
    and every later in 0..entries.size {
      every at in 0..later { may_precede(entries[at], entries[later]) }
    }
}

// A pending claim has the feature, the passage is a likely one with no verdict, and the document
// has no other that settles it.
spec fn is_open(case: Case, verdicts: Verdicts, question: Question) -> Bool {
  by_document = case.suggestions.get(question.feature) else return false
  suggested = by_document.get(question.document) else return false
  claims.is_needed(case.application.claims, question.feature)
    and (any each in suggested { each.passage == question.passage })
    and verdicts.get(question) is none
    and (not is_confirmed(verdicts, question)
      or grades.of_feature(case, verdicts, question.feature, question.document)
        is some(:overlapping | :outside))
}

spec fn is_confirmed(verdicts: Verdicts, question: Question) -> Bool {
  verdicts.has_confirmed_passage(question.feature, question.document)
}

spec fn can_be_asked(case: Case, verdicts: Verdicts, feature: Size, document: Size) -> Bool {
  any passage: Size {
    is_open(case, verdicts, Question { feature, document, passage })
  }
}

// The claim is pending and still needs this question's feature, and a yes to some open questions
// would cover it.
spec fn could_complete(case: Case, verdicts: Verdicts, question: Question, target: Int) -> Bool {
  aimed = case.application.claims.get(target) else return false
  not aimed.is_withdrawn
    and aimed.features.has(question.feature)
    and not is_confirmed(verdicts, question)
    and every feature in aimed.features {
      verdicts.has_confirmed_passage(feature, question.document)
        or can_be_asked(case, verdicts, feature, question.document)
    }
}

// This question's feature is the only one of this pending claim's that the document lacks.
pub spec fn is_last_missing(
  case: Case,
  verdicts: Verdicts,
  question: Question,
  target: Int,
) -> Bool {
  aimed = case.application.claims.get(target) else return false
  not aimed.is_withdrawn
    and aimed.features.has(question.feature)
    and every feature in aimed.features {
      verdicts.has_confirmed_passage(feature, question.document) == (feature != question.feature)
    }
}

spec fn is_won(case: Case, verdicts: Verdicts, target: Int) -> Bool {
  coverage.is_covered_by_any(case.application.claims, verdicts, target, case.documents.size)
}

spec fn answers_to_go(case: Case, verdicts: Verdicts, question: Question, target: Int) -> Int {
  aimed = case.application.claims.get(target) else return 0
  coverage.missing_count(aimed, verdicts, question.document)
}

// A claim that nothing covers comes first, and then the one with fewer answers to go.
spec fn is_as_urgent(goal: Goal?, is_covered_elsewhere: Bool, missing: Int) -> Bool {
  aimed = goal else return false
  if aimed.is_covered_elsewhere == is_covered_elsewhere {
    aimed.missing <= missing
  } else {
    is_covered_elsewhere
  }
}

// The entry's goal is a claim that it could complete, and none of the first `count` is more urgent.
spec fn has_best_goal(case: Case, verdicts: Verdicts, entry: Entry, count: Int) -> Bool {
  (if entry.goal is some(goal) {
    could_complete(case, verdicts, entry.question, goal.target)
      and goal.is_covered_elsewhere == is_won(case, verdicts, goal.target)
      and goal.missing == answers_to_go(case, verdicts, entry.question, goal.target)
  })
    and every target in 0..count {
      if could_complete(case, verdicts, entry.question, target) {
        is_as_urgent(
          entry.goal,
          is_won(case, verdicts, target),
          answers_to_go(case, verdicts, entry.question, target),
        )
      }
    }
}

spec fn is_sound(case: Case, verdicts: Verdicts, skips: Skips, entry: Entry) -> Bool {
  is_open(case, verdicts, entry.question)
    and entry.turn == turn_of(skips, entry.question)
    and entry.is_follow_up == is_confirmed(verdicts, entry.question)
    and has_best_goal(case, verdicts, entry, case.application.claims.size)
}

spec fn turn_of(skips: Skips, question: Question) -> Int { skips.get(question) else 0 }

// The entry asks about the same feature and document, and was skipped no later, if at all.
spec fn stands_for(entry: Entry, skips: Skips, question: Question) -> Bool {
  entry.question.feature == question.feature
    and entry.question.document == question.document
    and entry.turn <= turn_of(skips, question)
}

// No open question about this document is left out.
spec fn asks_all(
  case: Case,
  verdicts: Verdicts,
  skips: Skips,
  entries: [Entry],
  document: Int,
) -> Bool {
  every question: Question {
    if question.document == document
        and question.feature < case.application.features.size
        and is_open(case, verdicts, question) {
      any entry in entries { stands_for(entry, skips, question) }
    }
  }
}

spec fn may_precede(first: Entry, second: Entry) -> Bool {
  if first.turn != second.turn { return first.turn < second.turn }
  if first.is_follow_up != second.is_follow_up { return second.is_follow_up }
  goal = second.goal else return true
  is_as_urgent(first.goal, goal.is_covered_elsewhere, goal.missing)
}

spec fn is_next(
  case: Case,
  verdicts: Verdicts,
  skips: Skips,
  feature: Int,
  document: Size,
  next: Entry?,
) -> Bool {
  (if next is some(entry) {
    entry.question.feature == feature
      and entry.question.document == document
      and is_open(case, verdicts, entry.question)
      and entry.turn == turn_of(skips, entry.question)
      and entry.is_follow_up == is_confirmed(verdicts, entry.question)
  })
    and every question: Question {
      if question.feature == feature
          and question.document == document
          and is_open(case, verdicts, question) {
        next is some(entry) and stands_for(entry, skips, question)
      }
    }
}

// `now` has the more urgent of this goal and the one that it had, and is otherwise the same.
spec fn is_aimed(
  was: Entry,
  now: Entry,
  target: Size,
  is_covered_elsewhere: Bool,
  missing: Int,
) -> Bool {
  goal = now.goal else return false
  now == Entry { ..was, goal: now.goal }
    and (now.goal == was.goal
      or (goal.target == target
        and goal.is_covered_elsewhere == is_covered_elsewhere
        and goal.missing == missing))
    and is_as_urgent(goal, is_covered_elsewhere, missing)
    and if was.goal is some(earlier) {
      is_as_urgent(goal, earlier.is_covered_elsewhere, earlier.missing)
    }
}

// The harm that must never happen: she's asked something that can't complete any claim, while a
// question that could, and that she hasn't skipped, has to wait.
pub proof fn no_hopeless_question_comes_first(
  case: Case,
  verdicts: Verdicts,
  skips: Skips,
  entries: [Entry],
  waiting: Question,
  target: Size,
) {
  require is_queue(case, verdicts, skips, entries)
  require case.has(waiting) and is_open(case, verdicts, waiting) and not skips.has(waiting)
  require could_complete(case, verdicts, waiting, target)

  claim entries.first() is some(first) and any aimed: Size {
    could_complete(case, verdicts, first.question, aimed)
      and (is_won(case, verdicts, target) or not is_won(case, verdicts, aimed))
  }

  prove asks_all(case, verdicts, skips, entries, waiting.document)

  if entries.find_where(entry => stands_for(entry, skips, waiting)) is some(at) {
    prove could_complete(case, verdicts, entries[at].question, target)
  }
}

// The harm that must never happen: marking one claim takes away a question that another needs,
// as it could if the other depends on it.
pub proof fn no_pending_claim_loses_a_question(
  case: Case,
  verdicts: Verdicts,
  skips: Skips,
  entries: [Entry],
  question: Question,
  target: Claim,
) {
  require is_queue(case, verdicts, skips, entries) and case.has(question)
  require case.application.claims.has(target) and not target.is_withdrawn
  require target.features.has(question.feature)
  require case.suggestions.get(question.feature) is some(by_document)
    and by_document.get(question.document) is some(suggested)
    and any each in suggested { each.passage == question.passage }
  require verdicts.get(question) is none and not is_confirmed(verdicts, question)

  claim any entry in entries { stands_for(entry, skips, question) }

  prove asks_all(case, verdicts, skips, entries, question.document)
}

// The screen promises that a yes completes a claim. It's then kept, by the rule for coverage.
pub proof fn a_yes_completes(
  case: Case,
  before: Verdicts,
  after: Verdicts,
  question: Question,
  at: Size,
) {
  require after.get(question) == some(:discloses)
  require every other: Question { other == question or after.get(other) == before.get(other) }
  require at < case.application.claims.size

  claim completed_by(case, before, question).has(at)
    == (claims.is_pending(case.application.claims, at)
      and coverage.is_covered(case.application, after, at, question.document)
      and not coverage.is_covered(case.application, before, at, question.document))

  prove every feature: Size {
    after.has_confirmed_passage(feature, question.document)
      == (feature == question.feature or before.has_confirmed_passage(feature, question.document))
  }
}
