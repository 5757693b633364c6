// What the examiner's verdicts add up to. It's worked out afresh each time, so it can't be stale.
import ./claims { Application, Claim, is_needed, is_pending }
import ./verdicts { Question, Verdicts }

// The rule, in the spec's words: this one document has a confirmed passage for each feature that
// the claim adds, and likewise for every claim that it depends on, however far back.
pub spec fn covers(claims: [Claim], verdicts: Verdicts, at: Int, document: Size) -> Bool {
  decreases max(at, 0)

  0 <= at < claims.size
    and (every feature in claims[at].own { verdicts.has_confirmed_passage(feature, document) })
    and every parent in claims[at].parents {
      parent < at and covers(claims, verdicts, parent, document)
    }
}

// Some one of the documents fully covers the claim.
pub spec fn is_covered_by_any(
  claims: [Claim],
  verdicts: Verdicts,
  at: Int,
  documents: Int,
) -> Bool {
  any document: Size {
    document < documents and covers(claims, verdicts, at, document)
  }
}

pub spec fn missing_count(each: Claim, verdicts: Verdicts, document: Size) -> Int {
  each.features.count(feature => not verdicts.has_confirmed_passage(feature, document))
}

// The claim's features, inherited or not, that the document has no confirmed passage for.
pub fn missing(
  application: Application,
  verdicts: Verdicts,
  at: Size,
  document: Size,
) -> List<Size> {
  require at < application.claims.size

  claim every feature: Size {
    result.has(feature)
      == (application.claims[at].features.has(feature)
        and not verdicts.has_confirmed_passage(feature, document))
  }

  claim result.all_distinct(feature => feature)
  claim result.size == missing_count(application.claims[at], verdicts, document)

  application.claims[at].features.keys()
    .filter(feature => not verdicts.is_confirmed(feature, document))
}

pub fn is_covered(application: Application, verdicts: Verdicts, at: Size, document: Size) -> Bool {
  require at < application.claims.size

  claim result == covers(application.claims, verdicts, at, document)
  claim result == all_confirmed(application.claims[at], verdicts, document)

  proof inherited_features_suffice(application, verdicts, at, document)
  application.claims[at].features.all(feature => verdicts.is_confirmed(feature, document))
}

// The documents that fully cover the claim, each by itself.
pub fn covering(
  application: Application,
  verdicts: Verdicts,
  at: Size,
  documents: Size,
) -> List<Size> {
  require at < application.claims.size

  claim every document: Size {
    result.has(document)
      == (document < documents and covers(application.claims, verdicts, at, document))
  }

  var found = List<Size>()
  for document in 0..documents {
    if is_covered(application, verdicts, at, document) { found.push(document) }
  }

  found
}

// The pending claims that this one document fully covers.
pub fn covered_by(application: Application, verdicts: Verdicts, document: Size) -> List<Size> {
  claim every at: Size {
    result.has(at)
      == (is_pending(application.claims, at) and covers(application.claims, verdicts, at, document))
  }

  var found = List<Size>()
  for at in 0..application.claims.size {
    invariant every each: Size {
      found.has(each)
        == (each < at
          and is_pending(application.claims, each)
          and covers(application.claims, verdicts, each, document))
    }

    if application.claims[at].is_withdrawn { continue }
    if is_covered(application, verdicts, at, document) { found.push(at) }
  }

  found
}

// For each claim, whether some one document fully covers it.
pub fn covered_claims(application: Application, verdicts: Verdicts, documents: Size) -> List<Bool> {
  claim result.size == application.claims.size
  claim every at, is_so in result {
    is_so == is_covered_by_any(application.claims, verdicts, at, documents)
  }

  List.filled_by(application.claims.size, at => {
    any document in 0..documents { is_covered(application, verdicts, at, document) }
  })
}

// The pending claims' features that no document has a confirmed passage for.
pub fn unfound(application: Application, verdicts: Verdicts, documents: Size) -> List<Size> {
  claim every feature: Size {
    result.has(feature)
      == (is_needed(application.claims, feature) and every document in 0..documents {
        not verdicts.has_confirmed_passage(feature, document)
      })
  }

  var features = List<Size>()
  for feature in 0..application.features.size {
    invariant every each: Size {
      features.has(each)
        == (each < feature
          and application.needed.has(each)
          and every document in 0..documents { not verdicts.has_confirmed_passage(each, document) })
    }

    if not application.needed.has(feature) { continue }
    if not any document in 0..documents { verdicts.is_confirmed(feature, document) } {
      features.push(feature)
    }
  }

  features
}

pub spec fn all_confirmed(each: Claim, verdicts: Verdicts, document: Size) -> Bool {
  every feature in each.features { verdicts.has_confirmed_passage(feature, document) }
}

// Checking a claim's set of features is the same as walking up through its parents.
pub proof fn inherited_features_suffice(
  application: Application,
  verdicts: Verdicts,
  at: Size,
  document: Size,
) {
  require at < application.claims.size

  claim covers(application.claims, verdicts, at, document)
    == all_confirmed(application.claims[at], verdicts, document)
  decreases at

  spec all = application.claims
  prove every parent in all[at].parents {
    parent < at
      and covers(all, verdicts, parent, document) == all_confirmed(all[parent], verdicts, document)
  } by {
    inherited_features_suffice(application, verdicts, parent, document)
  }
}

// The harm that must never happen: a claim counts as covered, though the document lacks something
// that the claim or its parent asks for. It can't be covered on no evidence at all, either.
pub proof fn no_claim_is_covered_cheaply(
  application: Application,
  verdicts: Verdicts,
  at: Size,
  document: Size,
) {
  require at < application.claims.size

  claim if is_covered(application, verdicts, at, document) {
    every parent in application.claims[at].parents {
      is_covered(application, verdicts, parent, document)
    }
  }

  claim not is_covered(application, Verdicts.new(), at, document)
}

// The harm that must never happen: marking one claim hides something that another still lacks.
pub proof fn no_pending_claim_loses_an_unfound_feature(
  application: Application,
  verdicts: Verdicts,
  at: Size,
  feature: Size,
  documents: Size,
) {
  require at < application.claims.size and not application.claims[at].is_withdrawn
  require application.claims[at].features.has(feature)
  require every document in 0..documents { not verdicts.has_confirmed_passage(feature, document) }

  claim unfound(application, verdicts, documents).has(feature)
}

// Verdicts that differ only in their choices of range cover the same claims.
pub proof fn choices_change_no_coverage(
  application: Application,
  first: Verdicts,
  second: Verdicts,
  at: Size,
  document: Size,
) {
  require at < application.claims.size
  require every question: Question { first.get(question) == second.get(question) }

  claim is_covered(application, first, at, document)
    == is_covered(application, second, at, document)
}
