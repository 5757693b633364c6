import ./claims_file
import ./verdicts { Verdict }

// Features 0 and 1 are claim 1's, 2 is claim 2's, and 3 is claim 3's.
fn chain() -> Application {
  claims_file.parse("Claim 1\n- a\n- b\nClaim 2 depends on 1\n- c\nClaim 3 depends on 2\n- d")
}

// Each answer is a feature, a document and a verdict, about a passage of its own.
fn answered(answers: [(Size, Size, Verdict)]) -> Verdicts {
  var given = Verdicts.new()
  for passage, (feature, document, verdict) in answers {
    given.set(Question { feature, document, passage }, verdict)
  }

  given
}

test "two documents together don't cover a claim" {
  given = answered([(0, 0, :discloses), (1, 1, :discloses)])
  expect covering(chain(), given, 0, 2).is_empty()
  expect missing(chain(), given, 0, 0) == [1] and unfound(chain(), given, 2) == [2, 3]
}

test "a claim waits for its grandparent's features, and then gets their answers" {
  var given = answered([(0, 1, :discloses), (2, 1, :discloses), (3, 1, :discloses)])
  expect covering(chain(), given, 2, 2).is_empty() and missing(chain(), given, 2, 1) == [1]
  given.set(Question { feature: 1, document: 1, passage: 9 }, :discloses)
  expect covering(chain(), given, each(0, 1, 2), 2) == [1]
}

test "only a confirmed passage counts, and a rejected one doesn't cancel it" {
  given = answered([(0, 0, :does_not), (0, 0, :discloses), (1, 0, :partly), (1, 0, :does_not)])
  expect missing(chain(), given, 0, 0) == [1]
}

test "taking a verdict back uncovers the claim" {
  var given = answered([(0, 0, :discloses), (1, 0, :discloses)])
  expect is_covered(chain(), given, 0, 0)
  given.set(Question { feature: 1, document: 0, passage: 1 }, none)
  expect not is_covered(chain(), given, 0, 0) and given.list().size == 1
}
