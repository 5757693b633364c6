// Ranks a document's passages by how likely they are to disclose a feature. This only chooses what
// to ask about, and no score ever counts as a verdict.
import text_search
import unicode
import ./claimed_ranges { Claimed }
import ./claims { Feature }
import ./documents { Document }
import ./prose
import ./quantities { Quantity }
import ./ranges
import ./units

// A score is the percentage of the feature's words that the passage has, with rare words counting
// for more, plus a bonus for ranges that meet.
pub data Match { passage: Size, score: Int }

const likely_score = 25
const overlap_bonus = 20
const contained_bonus = 2 * overlap_bonus
const suggestions_per_document = 5

// For each document, the passages that have each term.
pub type Index { postings: List<Map<Text, List<Size>>>, passage_count: Int }

pub fn Index.new(documents: [Document]) -> Index {
  postings = documents.map(document => {
    var by_term = Map<Text, List<Size>>()
    for at, passage in document.passages {
      for found in terms(passage.text) {
        edit passages = by_term.get_or_insert(found.text, [])
        if passages.last() != at { passages.push(at) }
      }
    }

    by_term
  })

  Index { postings, passage_count: documents.sum(document => document.passages.size) }
}

// A word that's worth searching for, without its case, accents or ending, and where it was found.
pub data Term { text: Text, start: Size, end: Size }

pub fn terms(text: Str) -> List<Term> {
  var found = List<Term>(), rest = text
  while not rest.is_empty() {
    from_word = unicode.split_prefix_where(rest, char => not is_word_char(char)).1
    (word, after) = unicode.split_prefix_where(from_word, is_word_char)
    rest = after
    folded = text_search.fold(word)
    if folded.is_empty() or prose.is_filler(folded) or word.chars.all(char => char.is_digit()) {
      continue
    }

    found.push(Term {
      text: stem(folded),
      start: text.size - from_word.size,
      end: text.size - after.size,
    })
  }

  found
}

fn is_word_char(char: Char) -> Bool { char.is_digit() or unicode.is_letter(char) }

// Chemical endings such as -ate, -ite and -ide name different compounds, so they're left alone.
fn stem(word: Str) -> Text {
  american = word.replace("sulph", "sulf").replace("aluminium", "aluminum")
  if american.size <= 3 or american.ends_with("ss") { return american }
  if american.strip_suffix("ies") is some(root) { return "{root}y" }
  for ending in ["ing", "ed", "ers", "er"] {
    if american.strip_suffix(ending) is some(root) and root.size >= 5 { return root }
  }

  american.trim_suffix("s")
}

// The terms to look for: those of the feature's wording, and then those of each synonym.
pub fn search_terms(feature: Feature) -> List<Set<Text>> {
  // Most passages have "wt" in them.
  amount_words = quantities.amount_words(feature.wording)
  own = terms(feature.wording).filter(term => not amount_words.has(term.start))
  ([own] + feature.synonyms.map(synonym => terms(synonym))).map(
    found => Set.of(found.map(term => term.text))
  )
}

// For each of the feature's names, the percentage that each of its terms is worth.
pub type Query { claimed: List<Claimed>, names: List<List<(Text, F64)>> }

pub fn Index.query(self, feature: Feature) -> Query {
  names = search_terms(feature).map(name => {
    weights = name.keys().map(term => (term, @rarity(term)))
    total = weights.sum(((_, weight)) => weight)
    weights.map(((term, weight)) => (term, 100.0 * weight / total))
  })

  Query { claimed: claimed_ranges.of(feature), names }
}

// A term that no document has counts for little, or it would drown those that can be found.
fn Index.rarity(self, term: Str) -> F64 {
  uses = @postings.sum(by_term => by_term.get(term)?.size else 0)
  if uses == 0 { 1.0 } else { (1.0 + F64(@passage_count) / F64(uses)).ln() }
}

// Every passage that shares a word with the feature, the best first.
pub fn Index.rank(self, query: Query, document: Size) -> List<Match> {
  var best = Map<Size, F64>()
  for name in query.names {
    var scores = Map<Size, F64>()
    for (term, weight) in name {
      passages = @postings[document].get(term) else continue
      for passage in passages { scores.get_or_insert(passage, 0.0) += weight }
    }

    for passage, score in scores { best[passage] = max(best.get(passage) else 0.0, score) }
  }

  best
    .map((passage, score) => Match {
      passage,
      score: score.round().to_int() else panic("a score is a percentage"),
    })
    .sorted_by(each => (-each.score, each.passage))
}

// For each query, the few passages of this document that are worth asking about, the best first.
pub fn Index.suggest(
  self,
  queries: [Query],
  documents: [Document],
  document: Size,
) -> List<List<Match>> {
  // Reading ranges is slow, so each passage's are read once at most, for all the queries.
  var read = Map<Size, List<Quantity>>()
  queries.map(query => {
    var best = List<Match>()
    for each in @rank(query, document) {
      // The rest have no better words, so none of them could get in even with the whole bonus.
      to_beat = best.get(suggestions_per_document - 1)?.score else 0
      if each.score < likely_score or each.score + query.best_bonus() <= to_beat { break }

      score = if query.claimed.is_empty() {
        each.score
      } else {
        text = documents[document].passages[each.passage].text
        each.score
          + query.bonus(read.get_or_insert_by(each.passage, () => quantities.find_all(text)))
      }

      best.insert(best.partition_point(other => other.score >= score), Match { ..each, score })
      best.truncate(suggestions_per_document)
    }

    best.filter(each => 2 * each.score >= best[0].score)
  })
}

fn Query.best_bonus(self) -> Int {
  if @claimed.is_empty() { 0 } else { contained_bonus }
}

fn Query.bonus(self, disclosed: [Quantity]) -> Int {
  var bonus = 0
  for claimed in @claimed {
    for theirs in disclosed {
      if not units.can_compare(theirs.measure, claimed.quantity.measure) { continue }

      match ranges.relate(theirs.range, claimed.quantity.range).fit {
        :contained => return contained_bonus
        :overlapping => bonus = overlap_bonus
        :outside => {}
      }
    }
  }

  bonus
}
