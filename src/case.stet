// All that the examiner supplied, and the passages to suggest. It doesn't change while she works.
import parallel
import ./claimed_ranges { Claimed }
import ./claims { Application, Feature }
import ./documents { Document, Passage }
import ./matching { Index, Match }
import ./verdicts { Question }

pub type Case {
  pub readonly application: Application,
  pub readonly documents: List<Document>,
  // These two are by feature.
  pub readonly claimed: List<List<Claimed>>,
  pub readonly may_hide_range: List<Bool>,
  pub readonly index: Index,
  // By feature and then by document, with the best passage first.
  pub readonly suggestions: List<List<List<Match>>>,
}
  // A saved verdict names its document.
  claim @documents.all_distinct(document => document.name)

pub fn Case.new(take application: Application, take documents: List<Document>) -> Case {
  require Set.of(documents.map(document => document.name)).size == documents.size

  claim identical(result.application, old application) and result.documents == old documents
  claim every at, feature in result.application.features {
    result.claimed.get(at) == claimed_ranges.of(feature)
      and result.may_hide_range.get(at) == claimed_ranges.may_hide_one(feature)
  }

  claimed = application.features.map(feature => claimed_ranges.of(feature))
  may_hide_range = application.features.map(feature => claimed_ranges.may_hide_one(feature))
  index = Index(documents)
  queries = application.features.map(feature => index.query(feature))
  by_document = parallel.filled_by(documents.size, at => index.suggest(queries, documents, at))
  suggestions = List.filled_by(queries.size, feature => by_document.map(each => each[feature]))
  Case { application, documents, claimed, may_hide_range, index, suggestions }
}

pub spec fn Case.has(self, question: Question) -> Bool {
  question.feature < @application.features.size
    and question.document < @documents.size
    and question.passage < @documents[question.document].passages.size
}

pub fn Case.feature(self, question: Question) -> read Feature {
  @application.features[question.feature]
}

pub fn Case.passage(self, question: Question) -> read Passage {
  @documents[question.document].passages[question.passage]
}

// Examiners cite documents as D1, D2 and so on.
pub fn tag(document: Size) -> Text { "D{document + 1}" }

pub fn Case.title(self, document: Size) -> Text { "{tag(document)} {@documents[document].name}" }
