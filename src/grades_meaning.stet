// What a grade tells the examiner.
part of grades

// One of her choices is for this claimed range, and every number in it is in the claimed range.
spec fn has_contained_choice(claimed: Claimed, passage: Str, choices: [Choice]) -> Bool {
  any choice in choices {
    choice.claimed == claimed.name and any quantity: Quantity {
      comparison.names(choice, passage, quantity)
        and units.can_compare(quantity.measure, claimed.quantity.measure)
        and ranges.is_subset(quantity.range, claimed.quantity.range)
    }
  }
}

spec fn is_all_contained(case: Case, verdicts: Verdicts, question: Question) -> Bool {
  all = case.claimed.get(question.feature) else return false
  document = case.documents.get(question.document) else return false
  passage = document.passages.get(question.passage) else return false
  case.may_hide_range.get(question.feature) == false and every claimed in all {
    has_contained_choice(claimed, passage.text, verdicts.choices(question))
  }
}

// One passage that she confirmed has a contained choice for each of the feature's claimed ranges.
pub spec fn is_shown_within(case: Case, verdicts: Verdicts, feature: Size, document: Size) -> Bool {
  any passage: Size {
    verdicts.get(Question { feature, document, passage }) == :discloses
      and is_all_contained(case, verdicts, Question { feature, document, passage })
  }
}

// No range is claimed, and none may be hidden.
pub spec fn has_no_range(case: Case, feature: Size) -> Bool {
  case.claimed.get(feature) is some(all)
    and all.is_empty()
    and case.may_hide_range.get(feature) == false
}

spec fn is_earned(
  case: Case,
  verdicts: Verdicts,
  feature: Size,
  document: Size,
  grade: Grade?,
) -> Bool {
  (grade is none)
      == (has_no_range(case, feature) or not verdicts.has_confirmed_passage(feature, document))
    and if grade == :within { is_shown_within(case, verdicts, feature, document) }
}

pub spec fn are_right(
  case: Case,
  verdicts: Verdicts,
  document: Size,
  by_feature: [Grade?],
) -> Bool {
  by_feature.size == case.application.features.size and every feature: Size {
    if feature < by_feature.size {
      by_feature[feature] == of_feature(case, verdicts, feature, document)
        and is_earned(case, verdicts, feature, document, by_feature[feature])
    }
  }
}

// The claim's grade is no better than this feature's, and names the feature just if they're equal.
spec fn counts_toward(grade: Grade?, feature: Size, graded: Graded?) -> Bool {
  worst = graded else return grade is none
  worst.features.has(feature) == (grade == worst.grade)
    and if grade is some(own) { Int(own) <= Int(worst.grade) }
}

// The claim has the worst grade among its features, inherited or not.
pub spec fn is_right(
  case: Case,
  verdicts: Verdicts,
  covered: Claim,
  document: Size,
  graded: Graded?,
) -> Bool {
  (every feature in covered.features {
    grade = of_feature(case, verdicts, feature, document)
    is_earned(case, verdicts, feature, document, grade) and counts_toward(grade, feature, graded)
  })
    and if graded is some(worst) {
      not worst.features.is_empty()
        and every feature in worst.features { covered.features.has(feature) }
    }
}
