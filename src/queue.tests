import ./samples

// Each entry's feature and document, in order.
fn order(case: Case, confirmed: [Question], rejected: [Question] = []) -> List<Text> {
  var given = Verdicts.new()
  for question in confirmed { given.set(question, :discloses) }
  for question in rejected { given.set(question, :does_not) }
  build(case, given, Map()).map(entry => {
    "{case.feature(entry.question).name} {case.documents[entry.question.document].name}"
  })
}

const twins: List<(Str, Str)> = [("a", "salt\n\nice\n\nlime"), ("b", "salt\n\nice\n\nlime")]
const drink = "Claim 1\n- salt\n- ice\nClaim 2 depends on 1\n- lime"

fn at(feature: Size, document: Size) -> Question {
  Question { feature, document, passage: feature }
}

test "a document that could cover a claim comes before a better match that couldn't" {
  expect order(samples.gel_case(), [])
    == ["1.1 baker.txt", "1.2 baker.txt", "2.1 baker.txt", "1.1 abel.txt", "2.1 abel.txt"]
}

test "the last missing feature of a claim comes first" {
  case = samples.case_of(drink, twins)
  expect order(case, [at(0, 1)])[0] == "1.2 b"

  var given = Verdicts.new()
  given.set(at(0, 1), :discloses)
  given.set(at(2, 1), :discloses)
  expect completed_by(case, given, at(1, 1)) == [0, 1]
  expect completed_by(case, given, at(1, 0)).is_empty()
}

test "a claim that's still open comes before a second document for a covered one" {
  case = samples.case_of("Claim 1\n- salt\nClaim 2\n- ice\n- lime", twins)
  expect order(case, [at(0, 0)]).last() == "1.1 b"
}

test "a document falls back once it has no passage left for a feature" {
  expect order(samples.case_of(drink, twins), [at(0, 0)], rejected: [at(1, 0)])
    == ["1.1 b", "1.2 b", "2.1 b", "2.1 a"]
}

// Confirms the first passage with this typed range, and skips the questions about some features.
fn order_after(words: Str, skipped: [Size] = []) -> List<Text> {
  claims = "Claim 1\n- 1 to 3 g salt\nClaim 2\n- ice\n- lime"
  case = samples.case_of(claims, [("a", "Salt, 2 g.\n\nIce.\n\nMore salt, 2 g.")])
  var given = Verdicts.new()
  given.set(at(0, 0), :discloses, [samples.choice("1 to 3 g", "", words)])
  var skips: Skips = Map()
  for feature in skipped { skips[at(feature, 0)] = 1 }
  build(case, given, skips).map(entry => case.passage(entry.question).text)
}

test "an overlapping or outside grade keeps the questions coming, after all other unskipped ones" {
  words = each("2 to 4 g", "4 g")
  expect order_after(words) == ["Ice.", "More salt, 2 g."]
  expect order_after(words, skipped: [1]) == ["More salt, 2 g.", "Ice."]
}

test "a grade of within or unstated settles the feature" {
  expect order_after(each("2 g", "")) == ["Ice."]
}

test "a withdrawn claim's features are asked about only while a pending claim inherits them" {
  claims = "Claim 1\n- salt\nClaim 2 (withdrawn)\n- ice\nClaim 3 _ depends on 2\n- lime"
  expect order(samples.case_of(claims.replace("_", "(withdrawn)"), twins[..1]), []) == ["1.1 a"]

  case = samples.case_of(claims.replace("_", ""), twins[..1])
  expect order(case, []) == ["1.1 a", "2.1 a", "3.1 a"]

  var given = Verdicts.new()
  expect gain(case, given, at(1, 0)) is none
  given.set(at(2, 0), :discloses)
  expect gain(case, given, at(1, 0)) == "fully covers claim 3"
}

test "a withdrawn claim doesn't break a tie for the feature that it inherits" {
  claims = "Claim 1\n- salt\nClaim 2\n- ice\nClaim 3 _ depends on 2\n- rum"
  (mark, first) = each(("", "2.1 a"), ("(withdrawn)", "1.1 a"))
  expect order(samples.case_of(claims.replace("_", mark), twins), [])[0] == first
}

test "an overlap brings no further question once its claim is withdrawn" {
  claims = "Claim 1 (withdrawn)\n- 1 to 3 g salt\nClaim 2\n- ice"
  case = samples.case_of(claims, [("a", "Salt, 2 g.\n\nMore salt, 2 g.")])
  var given = Verdicts.new()
  given.set(at(0, 0), :discloses, [samples.choice("1 to 3 g", "", "2 to 4 g")])
  expect build(case, given, Map()).is_empty()
}
