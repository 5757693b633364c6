// Where things stand for each feature and claim, in the words that the screen and the chart share.
part findings_meaning

import ./case { Case, tag }
import ./claims { is_needed, is_pending }
import ./coverage { covers }
import ./grades { Grade, Graded }
import ./verdicts { Question, Verdicts }

// Where one feature stands in one document.
pub table Mark | symbol: Str | label: Str {
  confirmed    | "✓"         | "confirmed"
  partly       | "~"         | "only in part"
  waiting      | "?"         | "not yet judged"
  rejected     | "✗"         | "rejected"
  nothing      | "·"         | "no likely passage"
}

pub fn mark(case: Case, verdicts: Verdicts, feature: Size, document: Size) -> Mark {
  claim (result == :confirmed) == verdicts.has_confirmed_passage(feature, document)
  claim (result.label == "confirmed") == verdicts.has_confirmed_passage(feature, document)
  claim (result.symbol == "✓") == verdicts.has_confirmed_passage(feature, document)

  if verdicts.is_confirmed(feature, document) { return :confirmed }
  if not verdicts.passages(feature, document, :partly).is_empty() { return :partly }
  if unjudged(case, verdicts, feature, document) > 0 { return :waiting }
  if verdicts.passages(feature, document, :does_not).is_empty() { :nothing } else { :rejected }
}

// Such as "rejected" or "confirmed (outside)".
pub fn mark_words(case: Case, verdicts: Verdicts, feature: Size, document: Size) -> Text {
  claim result.starts_with("confirmed") == verdicts.has_confirmed_passage(feature, document)
  claim if grades.of_feature(case, verdicts, feature, document) is some(grade) {
    result == "confirmed ({grade.name})"
  } else {
    result == mark(case, verdicts, feature, document).label
  }

  label = mark(case, verdicts, feature, document).label
  grade = grades.of_feature(case, verdicts, feature, document) else return label
  "{label} ({grade.name})"
}

// How many of the likely passages have no verdict.
pub fn unjudged(case: Case, verdicts: Verdicts, feature: Size, document: Size) -> Int {
  case.suggestions[feature][document].count(suggested => {
    verdicts.get(Question { feature, document, passage: suggested.passage }) is none
  })
}

// A document that fully covers a claim.
pub data Citation { document: Size, graded: Graded? }

pub type Finding =
  | covered(cited: List<Citation>)
  | scattered  // Each feature is confirmed somewhere, but no one document has them all.
  | lacking(features: List<Size>)
  | withdrawn

// Returns a finding for each claim.
pub fn for_claims(case: Case, verdicts: Verdicts) -> List<Finding> {
  claim are_right(case, verdicts, result)

  unfound = Set.of(coverage.unfound(case.application, verdicts, case.documents.size))
  by_document = List.filled_by(case.documents.size, at => grades.of_features(case, verdicts, at))
  List.filled_by(
    case.application.claims.size,
    at => finding(case, verdicts, at, unfound, by_document),
  )
}

fn finding(
  case: Case,
  verdicts: Verdicts,
  at: Size,
  unfound: Set<Size>,
  by_document: [List<Grade?>],
) -> Finding {
  require at < case.application.claims.size
  proved require every feature: Size { unfound.has(feature) == is_unfound(case, verdicts, feature) }
  proved require by_document.size == case.documents.size
  proved require every document, each in by_document {
    grades.are_right(case, verdicts, document, each)
  }

  claim is_right(case, verdicts, at, result)

  if case.application.claims[at].is_withdrawn { return :withdrawn }

  documents = coverage.covering(case.application, verdicts, at, case.documents.size)
  if not documents.is_empty() {
    return :covered(documents.map(document => Citation {
      document,
      graded: grades.of_claim(case.application.claims[at], by_document[document]),
    }))
  }

  lacking = case.application.claims[at].features.keys().filter(feature => unfound.has(feature))
  if lacking.is_empty() { :scattered } else { :lacking(lacking.sorted()) }
}

pub fn Finding.citation(self, document: Size) -> Citation? {
  :covered(cited) = self else return none
  try cited.first_where(each => each.document == document)
}

pub fn Finding.describe(self, case: Case) -> Text {
  claim result.starts_with("Fully covered") == (self is :covered(_))
  claim result.starts_with("Not covered") == (self is :scattered | :lacking(_))
  claim (result == "Withdrawn") == (self is :withdrawn)
  claim if self is :covered(cited) { result == "Fully covered by {citations(case, cited)}" }
  claim if self is :lacking(features) {
    result == "Not covered: {feature_names(case, features)} unfound"
  }

  claim if self is :scattered { not result.contains("unfound") }

  match self {
    :covered(cited) => "Fully covered by {citations(case, cited)}"
    :scattered => "Not covered: every feature is found, but not in one document"
    :lacking(features) => "Not covered: {feature_names(case, features)} unfound"
    :withdrawn => "Withdrawn"
  }
}

// Each of the documents covers the claim by itself, which "D1 and D2" wouldn't say.
fn citations(case: Case, cited: [Citation]) -> Text {
  cited.map(each => each.describe(case)).join(", and by ")
}

// Such as "D1", "D1 (within)" or "D2 (overlapping: 1.2, 2.1)".
pub fn Citation.describe(self, case: Case) -> Text {
  claim match @graded {
    none => result == tag(@document)
    some(worst) if worst.grade == :within => result == "{tag(@document)} (within)"
    some(worst) =>
      result == "{tag(@document)} ({worst.grade.name}: {feature_names(case, worst.features)})"
  }

  graded = @graded else return tag(@document)
  names = if graded.grade == :within { "" } else { ": {feature_names(case, graded.features)}" }
  "{tag(@document)} ({graded.grade.name}{names})"
}

pub fn feature_names(case: Case, features: [Size]) -> Text {
  features.map(feature => case.application.features[feature].name).join(", ")
}

// Such as "3/5": how many of the claim's features, inherited or not, the document has. A
// withdrawn claim has no tally.
pub fn tally(case: Case, verdicts: Verdicts, at: Size, document: Size) -> Text {
  require at < case.application.claims.size

  spec features = case.application.claims[at].features
  claim if is_pending(case.application.claims, at) {
    result
      == "{features.count(feature => verdicts.has_confirmed_passage(feature, document))}/{features.size}"
  } else {
    result.is_empty()
  }

  if case.application.claims[at].is_withdrawn { return "" }

  total = case.application.claims[at].features.size
  "{total - coverage.missing(case.application, verdicts, at, document).size}/{total}"
}

// A claim's cell in the chart on the screen.
pub fn claim_cell(
  case: Case,
  verdicts: Verdicts,
  at: Size,
  found: Finding,
  document: Size,
) -> Text {
  require at < case.application.claims.size
  proved require is_right(case, verdicts, at, found)

  claim if document < case.documents.size {
    result.starts_with("FULL")
      == (is_pending(case.application.claims, at)
        and covers(case.application.claims, verdicts, at, document))
  }

  claim if case.application.claims[at].is_withdrawn { result.is_empty() }

  claim if found.citation(document) is some(cited) {
    result == "FULL{cited.graded?.grade.symbol else ""}"
  } else {
    result == tally(case, verdicts, at, document)
  }

  cited = found.citation(document) else return tally(case, verdicts, at, document)
  "FULL{cited.graded?.grade.symbol else ""}"
}

// Such as "1 of 3 claims fully covered". Withdrawn claims are in neither number.
pub fn progress(case: Case, verdicts: Verdicts) -> Text {
  spec all = case.application.claims
  spec total = all.count(each => not each.is_withdrawn)
  spec covered = range_list(0, all.size).count(at => {
    is_pending(all, at) and coverage.is_covered_by_any(all, verdicts, at, case.documents.size)
  })

  claim result == "{covered} of {total.with_noun("claim", "claims")} fully covered"

  application = case.application
  is_covered = coverage.covered_claims(application, verdicts, case.documents.size)
  counted = List.filled_by(
    is_covered.size,
    at => is_covered[at] and not application.claims[at].is_withdrawn,
  )
  pending = application.claims.count(each => not each.is_withdrawn)
  "{counted.count(is_so => is_so)} of {pending.with_noun("claim", "claims")} fully covered"
}
