// How the ranges that she chose lie against the claimed ones. A grade has no say in what's covered.
part grades_meaning

import ./case { Case }
import ./claimed_ranges { Claimed }
import ./claims { Claim }
import ./comparison
import ./quantities { Quantity }
import ./ranges { Fit }
import ./units
import ./verdicts { Choice, Question, Verdicts }

// From best to worst.
pub table Grade | symbol: Str {
  within        | "●"
  overlapping   | "◐"
  outside       | "○"
  unstated      | "?"
}

table of_fit(fit: Fit) -> Grade {
  :contained   => :within
  :overlapping => :overlapping
  :outside     => :outside
}

fn of_range(claimed: Claimed, passage: Str, choices: [Choice]) -> Grade {
  claim if comparison.chosen_range(claimed, passage, choices) is some(found) {
    result != :unstated
      and (result == :within) == ranges.is_subset(found.quantity.range, claimed.quantity.range)
      and (result == :outside)
        == not ranges.share_a_value(found.quantity.range, claimed.quantity.range)
  } else {
    result == :unstated
  }

  claim if result == :within { has_contained_choice(claimed, passage, choices) }

  found = comparison.chosen_range(claimed, passage, choices) else return :unstated
  of_fit(found.relation.fit)
}

// The worst among the feature's claimed ranges.
fn of_passage(case: Case, verdicts: Verdicts, question: Question) -> Grade {
  spec all = case.claimed[question.feature]
  claim if case.may_hide_range[question.feature] {
    result == :unstated
  } else {
    (every claimed in all {
      Int(of_range(claimed, case.passage(question).text, verdicts.choices(question))) <= Int(result)
    })
      and any claimed in all {
        of_range(claimed, case.passage(question).text, verdicts.choices(question)) == result
      }
  }

  claim if result == :within { is_all_contained(case, verdicts, question) }

  if case.may_hide_range[question.feature] { return :unstated }

  choices = verdicts.choices(question)
  case.claimed[question.feature]
      .map(claimed => of_range(claimed, case.passage(question).text, choices))
      .max_by(grade => Int(grade))
    else panic("the feature has a range")
}

// The best among its confirmed passages in the document.
pub fn of_feature(case: Case, verdicts: Verdicts, feature: Size, document: Size) -> Grade? {
  claim is_earned(case, verdicts, feature, document, result)
  claim if result is some(best) {
    confirmed = verdicts.passages(feature, document, :discloses)
    (every passage in confirmed {
      Int(best) <= Int(of_passage(case, verdicts, Question { feature, document, passage }))
    })
      and any passage in confirmed {
        best == of_passage(case, verdicts, Question { feature, document, passage })
      }
  }

  if case.claimed[feature].is_empty() and not case.may_hide_range[feature] { return none }

  try verdicts.passages(feature, document, :discloses)
    .map(passage => of_passage(case, verdicts, Question { feature, document, passage }))
    .min_by(grade => Int(grade))
}

// Every feature's grade in one document. Passages are read again for it, so claims share the list.
pub fn of_features(case: Case, verdicts: Verdicts, document: Size) -> List<Grade?> {
  claim are_right(case, verdicts, document, result)

  List.filled_by(case.application.features.size, at => of_feature(case, verdicts, at, document))
}

// A claim's grade in one document, and the features that have that grade.
pub data Graded { grade: Grade, features: List<Size> }

// The worst among its features, including inherited ones.
pub fn of_claim(covered: Claim, by_feature: [Grade?]) -> Graded? {
  claim every feature in covered.features { counts_toward(by_feature[feature], feature, result) }
  claim if result is some(graded) {
    not graded.features.is_empty()
      and every feature in graded.features { covered.features.has(feature) }
  }

  features = covered.features.keys()
  worst = try features.filter_map(feature => by_feature[feature]).max_by(grade => Int(grade))
  Graded {
    grade: worst,
    features: features.filter(feature => by_feature[feature] == worst).sorted(),
  }
}
