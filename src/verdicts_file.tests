import ./samples

test "verdicts read back as they were saved" (answers: List<(u8, Bool, u8, Verdict)>) {
  var given = Verdicts.new()
  for (feature, is_baker, passage, verdict) in answers {
    (document, passages): (Size, u8) = if is_baker { (1, 5) } else { (0, 2) }
    given.set(Question { feature: feature % 4, document, passage: passage % passages }, verdict)
  }

  case = samples.gel_case()
  loaded = decode(case, encode(case, given, []))
  expect loaded.verdicts.list() == given.list() and loaded.unmatched.is_empty()
}

// The file after a yes to "salt" in claim 1.
fn saved_yes() -> Text {
  var given = Verdicts.new()
  given.set(Question { feature: 0, document: 0, passage: 0 }, :discloses)
  encode(samples.case_of("Claim 1\n- salt", [("b", "Add salt.")]), given, [])
}

test "a verdict follows its words when they move" {
  moved =
    samples.case_of("Claim 1\n- ice\n- salt", [("a", "Add salt."), ("b", "Ice.\n\nAdd\nsalt.")])
  expect decode(moved, saved_yes()).verdicts.list()
    == [(Question { feature: 1, document: 1, passage: 1 }, :discloses)]
}

test "a line of ranges doesn't change the words that a verdict is on" {
  edited = samples.case_of("Claim 1\n- salt\n  range: 1 to 2 wt%", [("b", "Add salt.")])
  expect decode(edited, saved_yes()).verdicts.list().size == 1
}

test "a verdict on words that have changed doesn't count, but is kept" {
  edited = match each(0..4) {
    0 => samples.case_of("Claim 1\n- sea salt", [("b", "Add salt.")])
    1 => samples.case_of("Claim 2\n- salt", [("b", "Add salt.")])
    2 => samples.case_of("Claim 1\n- salt", [("c", "Add salt.")])
    else => samples.case_of("Claim 1\n- salt", [("b", "Add no salt.")])
  }

  loaded = decode(edited, saved_yes())
  expect loaded.verdicts.list().is_empty()
  expect encode(edited, loaded.verdicts, loaded.unmatched) == saved_yes()
}

test "choices are saved with a yes, even while it's set aside" (choices: List<Choice>) {
  question = Question { feature: 0, document: 0, passage: 0 }
  var given = Verdicts.new()
  given.set(question, :discloses, choices)
  case = samples.case_of("Claim 1\n- salt", [("b", "Add salt.")])
  edited = samples.case_of("Claim 1\n- sea salt", [("b", "Add salt.")])
  aside = decode(edited, encode(case, given, []))
  loaded = decode(case, encode(edited, aside.verdicts, aside.unmatched))
  expect loaded.verdicts.choices(question) == choices
}

test "a yes from before there were choices has none" {
  saved = `{"verdicts": [{"claim": "1", "feature": "2 wt% salt", "document": "b", `
    + `"passage": "Add 2 wt% salt.", "verdict": "discloses"}]}`
  loaded = decode(samples.case_of("Claim 1\n- 2 wt% salt", [("b", "Add 2 wt% salt.")]), saved)
  question = Question { feature: 0, document: 0, passage: 0 }
  expect loaded.verdicts.get(question) == :discloses
    and loaded.verdicts.choices(question).is_empty()
}

test "two verdicts on one question are refused" {
  case = samples.case_of("Claim 1\n- salt", [("b", "Add salt.")])
  first = json.decode<File>(saved_yes()).verdicts[0]
  twice = json.encode(File { verdicts: [first, Record { ..first, verdict: :does_not }] })
  expect decode(case, twice) fails Repeated { position: 2 }
}
