// What each finding tells the examiner.
part of findings

pub spec fn is_unfound(case: Case, verdicts: Verdicts, feature: Size) -> Bool {
  feature < case.application.features.size and every document: Size {
    if document < case.documents.size { not verdicts.has_confirmed_passage(feature, document) }
  }
}

// It cites exactly the documents that cover the claim. If there are none, it lists exactly the
// claim's unfound features.
pub spec fn is_right(case: Case, verdicts: Verdicts, at: Int, found: Finding) -> Bool {
  about = case.application.claims.get(at) else return false
  cites_exactly = every document: Size {
    (found is :covered(cited) and any each in cited { each.document == document })
      == (document < case.documents.size
        and covers(case.application.claims, verdicts, at, document))
  }

  cites_exactly and match found {
    :covered(cited) => not cited.is_empty()
    :scattered => every feature in about.features { not is_unfound(case, verdicts, feature) }
    :lacking(listed) => not listed.is_empty() and every feature: Size {
      listed.has(feature) == (about.features.has(feature) and is_unfound(case, verdicts, feature))
    }
  }
}

pub spec fn are_right(case: Case, verdicts: Verdicts, found: [Finding]) -> Bool {
  found.size == case.application.claims.size
    and every at, each in found { is_right(case, verdicts, at, each) }
}

// The harm that must never happen: a claim's sentence calls it fully covered when no one document
// covers it, or denies it when one does.
pub proof fn the_sentence_follows_the_verdicts(case: Case, verdicts: Verdicts, at: Size) {
  require at < case.application.claims.size

  claim if for_claims(case, verdicts) returns found and found[at].describe(case) returns sentence {
    sentence.starts_with("Fully covered")
      == coverage.is_covered_by_any(case.application.claims, verdicts, at, case.documents.size)
  }
}
