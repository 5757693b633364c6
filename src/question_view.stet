// One question: a feature, a passage, and what hangs on the answer.
import extra/term_ui as ui
import extra/tui { Style, StyledRange }
import ./case { Case, tag }
import ./comparison
import ./grades
import ./matching
import ./queue { Entry }
import ./ranges_view
import ./review { Review }
import ./styles
import ./verdicts { Question }

// The least room that shows the start of both the feature and the passage.
const min_columns = 20
const min_rows = 6

const unread_range_advice: Text =
  "This feature may have a range that wasn't read, so a yes is unstated. "
    + "Add a \"range:\" line below it in claims.txt, with its ranges or \"none\"."

// Returns false if there's no room for the question.
pub fn show(review: Review, question: Question) -> Bool {
  var has_room = false
  ui.with_size((columns, rows) => {
    has_room = columns >= min_columns and rows >= min_rows
    if has_room {
      show_panels(review, question, columns, rows)
    } else {
      ui.text("The window is too small for the question, so no verdict counts.", style: styles.bad)
    }
  })

  has_room
}

fn show_panels(review: Review, question: Question, columns: Size, rows: Size) {
  case = review.case
  feature = case.feature(question)
  passage = case.passage(question)
  comparisons =
    comparison.compare(case.claimed[question.feature], passage.text, review.choices(question))
  highlights = shared_words(case, question) + ranges_view.highlights(comparisons)

  // A long feature mustn't push the passage out of view, so it's cut short and repeated below.
  feature_room = max(rows / 2, rows - panel_rows(passage.text, columns))
  is_cut = panel_rows(feature.wording, columns) > feature_room
  feature_height: ui.Length = if is_cut { :fixed(feature_room) } else { :auto }

  // The name makes each question start at its top.
  ui.scroll("{question}", () => {
    ui.panel(feature_title(case, question.feature), height: feature_height, padding: (1, 0), () => {
      ui.text(feature.wording, style: styles.strong)
    })

    ui.panel("{case.title(question.document)} · {passage.place()}", padding: (1, 0), () => {
      ui.styled_text(tui.styled_runs(passage.text, highlights))
    })

    if is_cut {
      ui.panel("The whole feature", padding: (1, 0), () => {
        ui.text(feature.wording, style: styles.strong)
      })
    }

    if case.may_hide_range[question.feature] {
      ui.column(padding: (2, 0), () => ui.text(unread_range_advice, style: styles.doubtful))
    }

    ranges_view.show(comparisons, passage.text, columns)
    ui.column(padding: (2, 0), () => {
      ui.text("Does this passage disclose the feature?", style: styles.strong)
      ui.text(stakes(review, question), style: styles.muted)
    })
  })
}

// The height of a panel of text, with a row for each border.
fn panel_rows(text: Str, columns: Size) -> Int {
  tui.wrap([tui.Run { text }], max(columns - ranges_view.frame_columns, 1)).size + 2
}

fn feature_title(case: Case, feature: Size) -> Text {
  name = case.application.features[feature].name
  owner = case.application.features[feature].owner
  heirs = case.application.claims_with(feature).filter(at => at != owner)
  if heirs.is_empty() { return "Feature {name}" }
  "Feature {name} · inherited by {case.application.name_claims(heirs)}"
}

// Marks the passage's words that the feature has too.
fn shared_words(case: Case, question: Question) -> List<StyledRange> {
  names = matching.search_terms(case.feature(question))
  matching.terms(case.passage(question).text)
    .filter(term => names.any(name => name.has(term.text)))
    .map(term => StyledRange {
      start: term.start,
      end: term.end,
      style: Style { ..styles.claimed, bold: true },
    })
}

// Says why this question is worth her time.
fn stakes(review: Review, question: Question) -> Text {
  claim if result.starts_with("With a yes") {
    queue.gain(review.case, review.verdicts, question) is some(gain)
      and result == "With a yes, {tag(question.document)} {gain}."
  }

  application = review.case.application
  document = tag(question.document)
  if review.choices(question) != review.verdicts.choices(question) {
    return "Your choice of ranges isn't saved until you press y."
  }

  if review.verdicts.get(question) is some(verdict) {
    return "Your verdict so far: {verdict.label}. Press x to withdraw it, or Esc to keep it."
  }

  if review.verdicts.is_confirmed(question.feature, question.document) {
    grade = grades.of_feature(review.case, review.verdicts, question.feature, question.document)
    so_far: Text = grade.map(each => " Its grade so far: {each.name}.") else ""
    return "You've already confirmed another passage of {document} for this feature.{so_far}"
  }

  if queue.gain(review.case, review.verdicts, question) is some(gain) {
    return "With a yes, {document} {gain}."
  }

  entry = review.waiting.first_where(each => each.question == question)
    else return "You chose this passage yourself."
  goal = entry.goal
    else return "This can't complete a claim yet: {document} has no likely passage for another feature."
  "{document} needs {goal.missing} more features to cover {application.name_claims([goal.target])}."
}

// The questions that come after this one, as things stand.
pub fn show_next(review: Review, question: Question, rows: Size) {
  next = review.waiting.first_items(rows + 1).filter(entry => entry.question != question)
  if next.is_empty() { return }

  ui.panel("Next in the queue", padding: (1, 0), border_style: styles.muted, () => {
    for entry in next.first_items(rows) {
      ui.label(summary(review.case, entry), style: styles.muted)
    }
  })
}

fn summary(case: Case, entry: Entry) -> Text {
  feature = case.feature(entry.question)
  skipped = if entry.turn > 0 { "(skipped) " } else { "" }
  "{tag(entry.question.document).pad_end(4)}{feature.name.pad_end(5)} {skipped}{feature.wording}"
}
