import ./samples
import ./screens
import ./verdicts { Question, Verdicts }

// The screen's words, when each document covers the only claim with one of these typed ranges.
fn words_with(typed: [Str], take cursor: Cursor) -> Text {
  names = List.filled_by(typed.size, at => "{at}.txt")
  case = samples.case_of("Claim 1\n- 1 to 3 g salt", names.map(name => (name[..], "Salt.")))
  var given = Verdicts.new()
  for document, words in typed {
    choice = samples.choice("1 to 3 g", "", words)
    given.set(Question { feature: 0, document, passage: 0 }, :discloses, [choice])
  }

  review = Review(case, given)
  var session = ui.Session.new((80, 24))
  frame =
    session.render((edit provider) => with ui.View = edit provider { show(review, edit cursor) })
  screens.words(frame.text())
}

test "the cells tell the grades apart, and the finding is given whole" {
  screen = words_with(["2 g", "2 to 4 g", "4 g", ""], Cursor {})
  expect screen.contains("Claim 1 [FULL●] FULL◐ FULL○ FULL?")
  expect screen.contains("FULL● within FULL◐ overlapping FULL○ outside FULL? unstated")
  expect screen.contains(
    "Fully covered by D1 (within), and by D2 (overlapping: 1.1), and by D3 (outside: 1.1), "
      + "and by D4 (unstated: 1.1)."
  )
}

test "a finding that's too long for the screen still gives the selected document's grade" {
  screen = words_with(List.filled(40, "4 g"[..]), Cursor { document: 39 })
  expect screen.contains("D40 (outside: 1.1)") and screen.contains("Claim 1 FULL○")
}

test "a feature's details have its grade" {
  expect words_with(["4 g"], Cursor { row: 1 }).contains("confirmed (outside): 1 to 3 g salt")
}
