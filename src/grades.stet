// How the ranges that she chose lie against the claimed ones. A grade has no say in what's covered.
import ./case { Case }
import ./claimed_ranges { Claimed }
import ./claims { Claim }
import ./comparison
import ./ranges { Relation }
import ./verdicts { Choice, Question, Verdicts }

// From best to worst.
pub table Grade | symbol: Str {
  within        | "●"
  overlapping   | "◐"
  outside       | "○"
  unstated      | "?"
}

table of_relation(relation: Relation) -> Grade {
  :same or :inside                    => :within
  :surrounds or :overlaps or :touches => :overlapping
  :apart                              => :outside
}

fn of_range(claimed: Claimed, passage: Str, choices: [Choice]) -> Grade {
  found = comparison.chosen_range(claimed, passage, choices) else return :unstated
  of_relation(found.relation)
}

// The worst among the feature's claimed ranges.
fn of_passage(case: Case, verdicts: Verdicts, question: Question) -> Grade {
  if case.may_hide_range[question.feature] { return :unstated }

  choices = verdicts.choices(question)
  case.claimed[question.feature]
      .map(claimed => of_range(claimed, case.passage(question).text, choices))
      .max_by(grade => Int(grade))
    else panic("the feature has a range")
}

// The best among its confirmed passages in the document.
pub fn of_feature(case: Case, verdicts: Verdicts, feature: Size, document: Size) -> Grade? {
  if case.claimed[feature].is_empty() and not case.may_hide_range[feature] { return none }

  try verdicts.passages(feature, document, :discloses)
    .map(passage => of_passage(case, verdicts, Question { feature, document, passage }))
    .min_by(grade => Int(grade))
}

// Every feature's grade in one document. Passages are read again for it, so claims share the list.
pub fn of_features(case: Case, verdicts: Verdicts, document: Size) -> List<Grade?> {
  List.filled_by(case.application.features.size, at => of_feature(case, verdicts, at, document))
}

// A claim's grade in one document, and the features that have that grade.
pub data Graded { grade: Grade, features: List<Size> }

// The worst among its features, including inherited ones.
pub fn of_claim(covered: Claim, by_feature: [Grade?]) -> Graded? {
  features = covered.features.keys()
  worst = try features.filter_map(feature => by_feature[feature]).max_by(grade => Int(grade))
  Graded {
    grade: worst,
    features: features.filter(feature => by_feature[feature] == worst).sorted(),
  }
}
