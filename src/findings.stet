// Where things stand for each feature and claim, in the words that the screen and the chart share.
import ./case { Case, tag }
import ./coverage { covers }
import ./verdicts { Question, Verdicts }

// Where one feature stands in one document.
pub table Mark | symbol: Str | label: Str {
  confirmed    | "✓"         | "confirmed"
  partly       | "~"         | "only in part"
  waiting      | "?"         | "not yet judged"
  rejected     | "✗"         | "rejected"
  nothing      | "·"         | "no likely passage"
}

pub fn mark(case: Case, verdicts: Verdicts, feature: Size, document: Size) -> Mark {
  claim (result == :confirmed) == verdicts.has_confirmed_passage(feature, document)

  if verdicts.is_confirmed(feature, document) { return :confirmed }
  if not verdicts.passages(feature, document, :partly).is_empty() { return :partly }
  if unjudged(case, verdicts, feature, document) > 0 { return :waiting }
  if verdicts.passages(feature, document, :does_not).is_empty() { :nothing } else { :rejected }
}

// How many of the likely passages have no verdict.
pub fn unjudged(case: Case, verdicts: Verdicts, feature: Size, document: Size) -> Int {
  case.suggestions[feature][document].count(suggested => {
    verdicts.get(Question { feature, document, passage: suggested.passage }) is none
  })
}

pub type Finding =
  | covered(documents: List<Size>)
  | scattered  // Each feature is confirmed somewhere, but no one document has them all.
  | lacking(features: List<Size>)

// Returns a finding for each claim.
pub fn for_claims(case: Case, verdicts: Verdicts) -> List<Finding> {
  unfound = Set.of(coverage.unfound(case.application, verdicts, case.documents.size))
  List.filled_by(case.application.claims.size, at => finding(case, verdicts, at, unfound))
}

fn finding(case: Case, verdicts: Verdicts, at: Size, unfound: Set<Size>) -> Finding {
  require at < case.application.claims.size

  claim every document: Size {
    (result is :covered(cited) and cited.has(document))
      == (document < case.documents.size
        and covers(case.application.claims, verdicts, at, document))
  }

  claim if result is :covered(cited) { not cited.is_empty() }

  documents = coverage.covering(case.application, verdicts, at, case.documents.size)
  if not documents.is_empty() { return :covered(documents) }
  lacking = case.application.claims[at].features.keys().filter(feature => unfound.has(feature))
  if lacking.is_empty() { :scattered } else { :lacking(lacking.sorted()) }
}

pub fn Finding.describe(self, case: Case) -> Text {
  match self {
    :covered(documents) => "Fully covered by {documents.map(each => tag(each)).join(", and by ")}"
    :scattered => "Not covered: every feature is found, but not in one document"
    :lacking(features) => "Not covered: {feature_names(case, features)} unfound"
  }
}

pub fn feature_names(case: Case, features: [Size]) -> Text {
  features.map(feature => case.application.features[feature].name).join(", ")
}

// Such as "3/5": how many of the claim's features, inherited or not, the document has.
pub fn tally(case: Case, verdicts: Verdicts, at: Size, document: Size) -> Text {
  total = case.application.claims[at].features.size
  "{total - coverage.missing(case.application, verdicts, at, document).size}/{total}"
}
