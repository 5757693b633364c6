import ./claimed_ranges
import ./coverage
import ./samples

fn gel_review() -> Review { Review(samples.gel_case(), Verdicts.new()) }

fn asked_text(review: Review) -> Text {
  question = review.asked() else return "nothing"
  review.case.passage(question).text
}

test "a no brings the next passage, and a yes settles the feature" {
  var review = gel_review()
  expect asked_text(review) == "It has 10 to 20 wt% glycerol."
  review.answer(:does_not)
  expect asked_text(review) == "A rinse has 50 vol% glycerol."
  review.undo()
  expect asked_text(review) == "It has 10 to 20 wt% glycerol." and review.verdicts.list().is_empty()
  review.answer(:discloses)
  expect asked_text(review) == "Xanthan thickens the gel."
}

test "skipping goes round every question, and records nothing" {
  var review = gel_review(), seen = List<Text>()
  for _ in 0..12 {
    seen.push(asked_text(review))
    review.skip()
  }

  expect Set.of(seen).size == 6 and seen[..6] == seen[6..] and review.verdicts.list().is_empty()
}

fn typed(range: Str) -> List<Choice> {
  [Choice { claimed: claimed_ranges.Name { words: "5 to 15 wt%" }, words: range, start: none }]
}

const glycerol = Question { feature: 0, document: 1, passage: 1 }

test "only a yes saves choices, and undo restores them" {
  var review = gel_review()
  review.rely_on(typed("6 wt%"))
  expect review.verdicts.choices(glycerol).is_empty()
  review.answer(:discloses)
  review.call_up(glycerol)
  review.answer(:discloses)
  expect review.verdicts.choices(glycerol) == typed("6 wt%")

  verdict: Verdict? =
    each(some(Verdict.discloses), some(Verdict.partly), some(Verdict.does_not), none)
  review.call_up(glycerol)
  review.rely_on(typed("7 wt%"))
  review.answer(verdict)
  expect review.choices(glycerol) == if verdict == :discloses { typed("7 wt%") } else { [] }
  review.call_up(glycerol)
  review.rely_on(typed("8 wt%"))
  review.undo()
  expect review.choices(glycerol) == typed("6 wt%")
}

test "unsaved choices last until another question is asked" {
  var review = gel_review()
  review.rely_on(typed("6 wt%"))
  review.call_up(glycerol)
  review.call_up(none)
  expect review.choices(glycerol) == typed("6 wt%")
  if each(true, false) {
    review.skip()
  } else {
    review.call_up(Question { ..glycerol, passage: 0 })
  }

  review.call_up(glycerol)
  review.answer(:discloses)
  expect review.verdicts.choices(glycerol).is_empty()
}

// A model of the spec, for three claims in a chain and a fourth by itself.
const words: List<Str> = ["salt", "ice", "lime", "mint", "rum"]
const needs: List<List<Size>> = [[0, 1], [0, 1, 2], [0, 1, 2, 3], [4]]
const chain = """
  Claim 1
  - salt
  - ice
  Claim 2 depends on 1
  - lime
  Claim 3 depends on 2
  - mint
  Claim 4
  - rum
  """

type Log = List<(Question, Verdict?)>

fn model_verdicts(log: Log) -> Map<Question, Verdict?> { Map.of_pairs(log) }

fn model_confirms(log: Log, feature: Size, document: Size) -> Bool {
  model_verdicts(log).any((question, verdict) => {
    question.feature == feature and question.document == document and verdict == :discloses
  })
}

fn model_covering(log: Log, target: Size) -> List<Size> {
  documents: List<Size> = [0, 1, 2]
  documents.filter(document => needs[target].all(feature => model_confirms(log, feature, document)))
}

fn completes_open_claim(log: Log, pending: [Size], question: Question) -> Bool {
  any target in pending {
    model_covering(log, target).is_empty()
      and not model_covering(log + [(question, :discloses)], target).is_empty()
  }
}

// The questions whose passage names the feature, and whose answer could still matter.
fn model_open(case: Case, log: Log, pending: [Size]) -> List<Question> {
  var open = List<Question>()
  for document, each in case.documents {
    for passage, paragraph in each.passages {
      feature = words.find_where(word => paragraph.text.starts_with(word)) else continue
      if not pending.any(target => needs[target].has(feature)) { continue }

      question = Question { feature, document, passage }
      is_answered = model_verdicts(log).get(question) is some(some(_))
      if not is_answered and not model_confirms(log, feature, document) { open.push(question) }
    }
  }

  open
}

type Step = answer(Verdict?) | yes | undo | skip | call_up(u8, u8)

test "a review agrees with a model of the spec" (contents: [u16; 3], steps: List<Step>) {
  expect_agreement(contents, steps, pending: [0, 1, 2, 3])
}

// Each bit withdraws a claim. A file with all four withdrawn is refused.
type Marks = Int where 1 <= it <= 14

test "it still does when claims are withdrawn" (
  contents: [u16; 3],
  steps: List<Step>,
  marks: Marks,
) {
  targets: List<Size> = [0, 1, 2, 3]
  expect_agreement(contents, steps, pending: targets.filter(at => ((marks >> at) & 1) == 0))
}

fn expect_agreement(contents: [u16; 3], steps: [Step], pending: [Size]) {
  labels: List<Str> = ["1", "2", "3", "4"]
  claims = samples.marked(chain, labels.filter(label => not pending.any(at => labels[at] == label)))

  // Each bit leaves one of a word's two passages out of a document.
  texts = contents.map(
    bits => List
      .filled_by(10, at => {
        if ((bits >> at) & 1) == 1 { "nothing {at}" } else { "{words[at % 5]} {at}" }
      })
      .join("\n\n")
  )
  case = samples.case_of(claims, [("a", texts[0][..]), ("b", texts[1][..]), ("c", texts[2][..])])
  var review = Review(case, Verdicts.new()), log: Log = [], skipped = Set<Question>()

  for step in steps.first_items(25) {
    asked = review.asked()
    match step {
      :yes | :answer(_) => {
        verdict: Verdict? = if step is :answer(given) { given } else { :discloses }
        review.answer(verdict)
        if asked is some(question) { log.push((question, verdict)) }
      }
      :undo => {
        review.undo()
        _ = log.pop()
      }
      :skip => {
        review.skip()
        if asked is some(question) { _ = skipped.add(question) }
      }
      :call_up(a, b) =>
        review.call_up(Question { feature: a % 5, document: a % 3, passage: b % 10 })
    }

    expect Map.of_pairs(
      review.verdicts.list().map(((question, verdict)) => (question, some(verdict)))
    )
      == Map.of_pairs(
        model_verdicts(log).filter_map((question, verdict) => (question, some(try verdict)))
      )
    for target in 0..needs.size {
      expect coverage.covering(case.application, review.verdicts, target, 3)
        == model_covering(log, target)
    }

    open = model_open(case, log, pending)
    expect review.waiting.all(entry => open.has(entry.question))
    expect review.waiting.size == Set.of(open.map(each => (each.feature, each.document))).size
    if open.any(each => not skipped.has(each) and completes_open_claim(log, pending, each)) {
      expect completes_open_claim(log, pending, review.waiting[0].question)
    }
  }
}
