// What each finding tells the examiner.
part of findings

// A pending claim has the feature, and no document is confirmed to.
pub spec fn is_unfound(case: Case, verdicts: Verdicts, feature: Size) -> Bool {
  is_needed(case.application.claims, feature) and every document: Size {
    if document < case.documents.size { not verdicts.has_confirmed_passage(feature, document) }
  }
}

// It cites exactly the documents that cover the claim. If there are none, it lists exactly the
// claim's unfound features. A withdrawn claim has neither.
pub spec fn is_right(case: Case, verdicts: Verdicts, at: Int, found: Finding) -> Bool {
  about = case.application.claims.get(at) else return false
  if about.is_withdrawn { return found is :withdrawn }

  cites_exactly = every document: Size {
    (found is :covered(cited) and any each in cited { each.document == document })
      == (document < case.documents.size
        and covers(case.application.claims, verdicts, at, document))
  }

  cites_exactly and match found {
    :covered(cited) => not cited.is_empty() and every each in cited {
      each.document < case.documents.size
        and covers(case.application.claims, verdicts, at, each.document)
        and grades.is_right(case, verdicts, about, each.document, each.graded)
    }
    :scattered => every feature in about.features { not is_unfound(case, verdicts, feature) }
    :lacking(listed) => not listed.is_empty() and every feature: Size {
      listed.has(feature) == (about.features.has(feature) and is_unfound(case, verdicts, feature))
    }
    :withdrawn => false
  }
}

pub spec fn are_right(case: Case, verdicts: Verdicts, found: [Finding]) -> Bool {
  found.size == case.application.claims.size
    and every at, each in found { is_right(case, verdicts, at, each) }
}

// The harm that must never happen: a claim's sentence calls it fully covered when no one document
// covers it, or denies it when one does. Or a withdrawn claim is said to have been examined.
pub proof fn the_sentence_follows_the_verdicts(case: Case, verdicts: Verdicts, at: Size) {
  require at < case.application.claims.size

  claim if for_claims(case, verdicts) returns found and found[at].describe(case) returns sentence {
    if case.application.claims[at].is_withdrawn {
      sentence == "Withdrawn"
    } else {
      sentence != "Withdrawn"
        and sentence.starts_with("Fully covered")
          == coverage.is_covered_by_any(case.application.claims, verdicts, at, case.documents.size)
    }
  }
}

// The harm that must never happen: a claim is called within a document, and so not novel, though
// one of its ranges, or a parent's, has no contained choice in a passage that she confirmed there.
pub proof fn within_rests_on_her_choices(
  case: Case,
  verdicts: Verdicts,
  at: Size,
  cited: List<Citation>,
) {
  require at < case.application.claims.size and is_right(case, verdicts, at, :covered(cited))

  claim every each in cited {
    if each.graded?.grade == :within {
      every feature in case.application.claims[at].features {
        grades.has_no_range(case, feature)
          or grades.is_shown_within(case, verdicts, feature, each.document)
      }
    }
  }

  prove every each in cited {
    coverage.all_confirmed(case.application.claims[at], verdicts, each.document)
  } by {
    coverage.inherited_features_suffice(case.application, verdicts, at, each.document)
  }
}
