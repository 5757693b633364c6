import ./samples
import ./screens
import ./verdicts { Verdicts }

const passage_text = "It has 11 wt% SLES and 2.5 wt% betaine."

// The screen's words, line by line, once she has chosen this range.
fn lines_with(words: Str) -> List<Text> {
  var review =
    Review(samples.case_of("Claim 1\n- 1 to 3 wt% betaine", [("a", passage_text)]), Verdicts.new())
  review.rely_on([samples.choice("1 to 3 wt%", passage_text, words)])
  question = review.asked() else panic("the passage is a likely one")
  var session = ui.Session.new((90, 24))
  frame =
    session.render((edit provider) => with ui.View = edit provider { _ = show(review, question) })
  screens.lines(frame.text())
}

test "her choice is marked among the bars" {
  lines = lines_with("2.5 wt%")
  expect lines.filter(line => line.contains("▶"))
    == ["▶ inside ┊ ● ┊ 2.5 wt% betaine", "▶ relied on: 2.5 wt% betaine"]
  expect lines.has("outside ┊ ┊ ● 11 wt% SLES")
  expect lines.has("Your choice of ranges isn't saved until you press y.")
}

test "a choice that she typed has its bar" {
  expect lines_with("6 wt%").has("▶ outside ┊ ┊ ● 6 wt% (entered by the examiner)")
}
