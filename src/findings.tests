// The proofs say which claims, features and documents a sentence is about. These tests check the
// names that are printed for them, and the column that each cell is in, against a plain model.
import extra/term_ui as ui
import ./chart
import ./overview { Cursor }
import ./review { Review }
import ./samples
import ./screens
import ./verdicts { Verdict }

// No label is its claim's position, and the last claim has two parents.
const claims_text = """
  Claim 3
  - salt
  - ice
  Claim 1a depends on 3
  - lime
  Claim 7
  - rum
  Claim 2 depends on 7 and 1a
  - mint
  """

const features: List<Str> = ["3.1 salt", "3.2 ice", "1a.1 lime", "7.1 rum", "2.1 mint"]

const needs: List<(Str, Str, List<Int>)> = [
  ("3", "Claim 3", [0, 1]),
  ("1a", "Claim 1a, with all of claim 3", [0, 1, 2]),
  ("7", "Claim 7", [3]),
  ("2", "Claim 2, with all of claims 7 and 1a", [0, 1, 2, 3, 4]),
]

const documents: List<Int> = [0, 1, 2]

// For each document, an answer about each feature. A yes is the likeliest, so that claims get
// covered.
type Answer = yes | yes_after_no | yes_after_part | partly | no | unanswered
type Answers { by_document: [[Answer; 5]; 3], marks: Marks }

// Each bit withdraws a claim. A file with all four withdrawn is refused.
type Marks = Int where 0 <= it <= 14

fn Answers.is_withdrawn(self, label: Str) -> Bool {
  any at, each in needs { each.0 == label and ((@marks >> at) & 1) == 1 }
}

fn Answers.pending(self) -> List<(Str, Str, List<Int>)> {
  needs.filter(each => not @is_withdrawn(each.0))
}

fn Answers.is_needed(self, feature: Int) -> Bool { @pending().any(each => each.2.has(feature)) }

fn Answers.is_yes(self, feature: Int, document: Int) -> Bool {
  @by_document[document][feature] is :yes | :yes_after_no | :yes_after_part
}

fn Answers.is_unfound(self, feature: Int) -> Bool {
  not documents.any(each => @is_yes(feature, each))
}

fn Answers.covers(self, needed: [Int], document: Int) -> Bool {
  needed.all(each => @is_yes(each, document))
}

fn Answers.tally(self, needed: [Int], document: Int) -> Text {
  "{needed.count(each => @is_yes(each, document))}/{needed.size}"
}

fn Answers.sentence(self, label: Str, needed: [Int]) -> Text {
  if @is_withdrawn(label) { return "Withdrawn" }

  cited = documents.filter(each => @covers(needed, each)).map(each => "D{each + 1}")
  unfound = needed.filter(each => @is_unfound(each)).map(each => Text(features[each].cut(' ').0))
  if not cited.is_empty() { return "Fully covered by {cited.join(", and by ")}" }
  if not unfound.is_empty() { return "Not covered: {unfound.join(", ")} unfound" }
  "Not covered: every feature is found, but not in one document"
}

fn Answers.review(self) -> Review {
  text = "One.\n\nTwo."
  var given = Verdicts.new()
  for document, answers in @by_document {
    for feature, answer in answers {
      in_turn: List<Verdict> = match answer {
        :yes => [:discloses]
        :yes_after_no => [:does_not, :discloses]
        :yes_after_part => [:partly, :discloses]
        :partly => [:partly]
        :no => [:does_not]
        :unanswered => []
      }

      for passage, verdict in in_turn {
        given.set(Question { feature, document, passage }, verdict)
      }
    }
  }

  marked =
    samples.marked(claims_text, needs.map(each => each.0).filter(each => @is_withdrawn(each)))
  Review(samples.case_of(marked, [("a", text), ("b", text), ("c", text)]), given)
}

table in_words(answer: Answer) -> (Str, Str) {
  :yes or :yes_after_no or :yes_after_part => ("confirmed", "✓")
  :partly                                  => ("only in part", "~")
  :no                                      => ("rejected", "✗")
  :unanswered                              => ("no likely passage", "·")
}

test "the chart names what a plain model does" (answers: Answers) {
  expect_chart(Answers { ..answers, marks: 0 })
  expect_chart(answers)
}

fn expect_chart(answers: Answers) {
  review = answers.review()
  text = chart.markdown(review.case, review.verdicts, [])
  var rows = needs.map(((label, heading, needed)) => {
    cells = documents.map(each => if answers.is_withdrawn(label) {
      ""
    } else {
      answers.tally(needed, each)
    })

    "| {heading} | {answers.sentence(label, needed)} | {cells.join(" | ")} |"
  })

  var unfound = List<Text>()
  for at, feature in features {
    expect text.contains(feature) == answers.is_needed(at)
    if not answers.is_needed(at) { continue }

    marks = documents.map(each => in_words(answers.by_document[each][at]).0)
    rows.push("| {feature} | {marks.join(" | ")} |")
    if answers.is_unfound(at) {
      unfound.push("- {feature}")
      needed_by = text.cut_text("- {feature}\n  - Needed by ").1 else panic("it's listed")
      expect numbers_in(needed_by.cut('.').0)
        == answers.pending().filter(each => each.2.has(at)).map(each => Text(each.0))
    }
  }

  lines = text.lines().map(line => Text(line))
  expect lines.filter(line => line.starts_with("| ") and not line.ends_with("| D1 | D2 | D3 |"))
    == rows
  expect lines.filter(line => line.starts_with("- ") and not line.starts_with("- D")) == unfound

  summaries = lines.filter(line => line.starts_with("Fully covers"))
  for document in documents {
    labels = answers.pending()
      .filter(((_, _, needed)) => answers.covers(needed, document))
      .map(each => each.0)
    named = summaries[document].cut('.').0.replace(",", "").words().list()
    expect named.filter(word => word[0].is_digit()) == labels

    lacking =
      [0, 1, 2, 3, 4].filter(at => answers.is_needed(at) and not answers.is_yes(at, document))
    expect numbers_in(summaries[document].cut('.').1 else "")
      == lacking.map(at => Text(features[at].cut(' ').0))
  }
}

fn numbers_in(sentence: Str) -> List<Text> {
  sentence.trim_suffix(".")
    .replace(",", "")
    .words()
    .list()
    .filter(word => word[0].is_digit())
    .map(word => Text(word))
}

test "the overview shows what a plain model does" (answers: Answers) {
  expect_overview(Answers { ..answers, marks: 0 })
  expect_overview(answers)
}

fn expect_overview(answers: Answers) {
  review = answers.review()
  var session = ui.Session.new((100, 24)), cursor = Cursor {}
  screen = session
    .render((edit provider) => with ui.View = edit provider { overview.show(review, edit cursor) })
    .text()
  lines = screens.lines(screen, ignoring: "[]")

  expect lines[0] == "D1 D2 D3" and screen.contains("{answers.sentence("3", needs[0].2)}.")
  if answers.is_withdrawn("3") { expect not screen.contains("no confirmed passage") }
  for (label, heading, needed) in needs {
    cells = documents.map(each => if answers.covers(needed, each) {
      "FULL"
    } else {
      answers.tally(needed, each)
    })

    expect lines.has(
      if answers.is_withdrawn(label) { Text(heading) } else { "{heading} {cells.join(" ")}" }
    )
  }

  for at, feature in features {
    if not answers.is_needed(at) {
      expect not screen.contains(feature)
      continue
    }

    expect lines.has(
      "{feature} {documents.map(each => in_words(answers.by_document[each][at]).1).join(" ")}"
    )
  }

  pending = answers.pending()
  covered = pending.count(((_, _, needed)) => documents.any(each => answers.covers(needed, each)))
  expect progress(review.case, review.verdicts)
    == "{covered} of {pending.size} {if pending.size == 1 { "claim" } else { "claims" }} fully covered"
}

// The same claims with ranges: 3.1 has two, 7.1 has none, and 2.1 may hide one.
fn ranged_claims() -> Text {
  claims_text
    .replace("salt", "3 to 5 g salt for 3 to 5 hours")
    .replace("ice", "3 to 5 g ice")
    .replace("lime", "lime\n  range: 3 to 5 g")
    .replace("mint", "3 to 5 g mint B3")
}

const claimed_units: List<List<Str>> = [["g", "hours"], ["g"], ["g"], [], ["g"]]
const grade_names: List<Str> = ["within", "overlapping", "outside", "unstated"]

// What she may choose against a claimed 3 to 5, with its grade's position. The first is no choice.
const picks: List<(Str, Int)> = [
  ("", 3),
  ("4", 0),
  ("3 to 5", 0),
  ("3", 0),
  ("4 to 5", 0),
  ("2 to 6", 1),
  ("4 to 6", 1),
  ("5 to 6", 1),
  ("6", 2),
]

// For each document and feature, two passages. The first is always confirmed, and the second may
// be. Each has a pick for up to two ranges. A third passage is never judged.
type Passages { picked: [[u8; 2]; 2], is_second_confirmed: Bool }
type Reliance { by_document: [[Passages; 5]; 2] }

fn Reliance.grade(self, feature: Int, document: Int) -> Int? {
  if feature == 3 { return none }
  if feature == 4 { return 3 }

  passages = @by_document[document][feature]
  passages.picked[..if passages.is_second_confirmed { 2 } else { 1 }]
    .filter_map(
      each => each[..claimed_units[feature].size].map(at => picks[at % picks.size].1).max()
    )
    .min()
}

fn Reliance.citation(self, needed: [Int], document: Int) -> Text {
  worst = needed.filter_map(each => @grade(each, document)).max() else return "D{document + 1}"
  if worst == 0 { return "D{document + 1} (within)" }
  names =
    needed.filter(each => @grade(each, document) == worst).map(each => features[each].cut(' ').0)
  "D{document + 1} ({grade_names[worst]}: {names.join(", ")})"
}

fn Reliance.review(self) -> Review {
  text = ["One", "Two", "Three"].map(word => "{word}: salt, ice, lime, rum, mint B3.").join("\n\n")
  var given = Verdicts.new()
  for document, by_feature in @by_document {
    for feature, passages in by_feature {
      for passage, picked in passages.picked {
        choices = List.filled_by(claimed_units[feature].size, at => {
          unit = claimed_units[feature][at]
          samples.choice("3 to 5 {unit}", "", "{picks[picked[at] % picks.size].0} {unit}")
        })

        verdict: Verdict = if passage == 0 or passages.is_second_confirmed {
          :discloses
        } else {
          :partly
        }

        given.set(Question { feature, document, passage }, verdict, choices)
      }
    }
  }

  Review(samples.case_of(ranged_claims(), [("a", text[..]), ("b", text[..])]), given)
}

test "the grades and the further questions are those of a plain model" (reliance: Reliance) {
  review = reliance.review()
  text = chart.markdown(review.case, review.verdicts, [])
  for (_, heading, needed) in needs {
    cited = [0, 1].map(document => reliance.citation(needed, document))
    expect text.contains("| {heading} | Fully covered by {cited.join(", and by ")} |")
  }

  for feature, each in review.case.application.features {
    marks = [0, 1].map(document => {
      reliance.grade(feature, document).map(at => "confirmed ({grade_names[at]})") else "confirmed"
    })

    expect text.contains("| {each.name} {each.wording} | {marks.join(" | ")} |")
    for document in 0..2 {
      is_waiting =
        review.waiting.any(entry => entry.question == Question { feature, document, passage: 2 })
      expect is_waiting == (reliance.grade(feature, document) is some(1 | 2))
    }
  }
}
