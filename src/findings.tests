// The proofs say which claims, features and documents a sentence is about. These tests check the
// names that are printed for them, and the column that each cell is in, against a plain model.
import extra/term_ui as ui
import ./chart
import ./overview { Cursor }
import ./review { Review }
import ./samples
import ./verdicts { Verdict }

// No label is its claim's position, and the last claim has two parents.
const claims_text = """
  Claim 3
  - salt
  - ice
  Claim 1a depends on 3
  - lime
  Claim 7
  - rum
  Claim 2 depends on 7 and 1a
  - mint
  """

const features: List<Str> = ["3.1 salt", "3.2 ice", "1a.1 lime", "7.1 rum", "2.1 mint"]

const needs: List<(Str, Str, List<Int>)> = [
  ("3", "Claim 3", [0, 1]),
  ("1a", "Claim 1a, with all of claim 3", [0, 1, 2]),
  ("7", "Claim 7", [3]),
  ("2", "Claim 2, with all of claims 7 and 1a", [0, 1, 2, 3, 4]),
]

const documents: List<Int> = [0, 1, 2]

// For each document, an answer about each feature. A yes is the likeliest, so that claims get
// covered.
type Answer = yes | yes_after_no | yes_after_part | partly | no | unanswered
type Answers { by_document: [[Answer; 5]; 3] }

fn Answers.is_yes(self, feature: Int, document: Int) -> Bool {
  @by_document[document][feature] is :yes | :yes_after_no | :yes_after_part
}

fn Answers.is_unfound(self, feature: Int) -> Bool {
  not documents.any(each => @is_yes(feature, each))
}

fn Answers.covers(self, needed: [Int], document: Int) -> Bool {
  needed.all(each => @is_yes(each, document))
}

fn Answers.tally(self, needed: [Int], document: Int) -> Text {
  "{needed.count(each => @is_yes(each, document))}/{needed.size}"
}

fn Answers.sentence(self, needed: [Int]) -> Text {
  cited = documents.filter(each => @covers(needed, each)).map(each => "D{each + 1}")
  unfound = needed.filter(each => @is_unfound(each)).map(each => Text(features[each].cut(' ').0))
  if not cited.is_empty() { return "Fully covered by {cited.join(", and by ")}" }
  if not unfound.is_empty() { return "Not covered: {unfound.join(", ")} unfound" }
  "Not covered: every feature is found, but not in one document"
}

fn Answers.review(self) -> Review {
  text = "One.\n\nTwo."
  var given = Verdicts.new()
  for document, answers in @by_document {
    for feature, answer in answers {
      in_turn: List<Verdict> = match answer {
        :yes => [:discloses]
        :yes_after_no => [:does_not, :discloses]
        :yes_after_part => [:partly, :discloses]
        :partly => [:partly]
        :no => [:does_not]
        :unanswered => []
      }

      for passage, verdict in in_turn {
        given.set(Question { feature, document, passage }, verdict)
      }
    }
  }

  Review(samples.case_of(claims_text, [("a", text), ("b", text), ("c", text)]), given)
}

table in_words(answer: Answer) -> (Str, Str) {
  :yes or :yes_after_no or :yes_after_part => ("confirmed", "✓")
  :partly                                  => ("only in part", "~")
  :no                                      => ("rejected", "✗")
  :unanswered                              => ("no likely passage", "·")
}

test "the chart names what a plain model does" (answers: Answers) {
  review = answers.review()
  text = chart.markdown(review.case, review.verdicts, [])
  var rows = needs.map(((_, heading, needed)) => {
    "| {heading} | {answers.sentence(needed)} | {documents.map(each => answers.tally(needed, each)).join(" | ")} |"
  })

  var unfound = List<Text>()
  for at, feature in features {
    marks = documents.map(each => in_words(answers.by_document[each][at]).0)
    rows.push("| {feature} | {marks.join(" | ")} |")
    if answers.is_unfound(at) { unfound.push("- {feature}") }
  }

  lines = text.lines().map(line => Text(line))
  expect lines.filter(line => line.starts_with("| ") and not line.ends_with("| D1 | D2 | D3 |"))
    == rows
  expect lines.filter(line => line.starts_with("- ") and not line.starts_with("- D")) == unfound

  standings = lines.filter(line => line.starts_with("Fully covers"))
  for document in documents {
    labels = needs.filter(((_, _, needed)) => answers.covers(needed, document)).map(each => each.0)
    named = standings[document].cut('.').0.replace(",", "").words().list()
    expect named.filter(word => word[0].is_digit()) == labels
  }
}

test "the overview shows what a plain model does" (answers: Answers) {
  review = answers.review()
  var session = ui.Session.new((100, 24)), cursor = Cursor {}
  screen = session
    .render((edit provider) => with ui.View = edit provider { overview.show(review, edit cursor) })
    .text()
  lines =
    screen.lines().map(line => line.replace("[", " ").replace("]", " ").words().list().join(" "))

  expect lines[0] == "D1 D2 D3" and screen.contains("{answers.sentence(needs[0].2)}.")
  for (_, heading, needed) in needs {
    cells = documents.map(each => if answers.covers(needed, each) {
      "FULL"
    } else {
      answers.tally(needed, each)
    })

    expect lines.has("{heading} {cells.join(" ")}")
  }

  for at, feature in features {
    expect lines.has(
      "{feature} {documents.map(each => in_words(answers.by_document[each][at]).1).join(" ")}"
    )
  }

  covered = needs.count(((_, _, needed)) => documents.any(each => answers.covers(needed, each)))
  expect progress(review.case, review.verdicts) == "{covered} of 4 claims fully covered"
}
