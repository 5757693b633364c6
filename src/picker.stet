// Lets the examiner look through all of a document's passages for one feature. She can then judge
// one that the word search missed, or go back to one that she has judged.
import text_search
import extra/term_ui as ui
import extra/tui { Run }
import ./review { Review }
import ./styles
import ./verdicts { Question, Verdict }

// `listed` has the passages that pass the filter.
pub type Picker {
  feature: Size,
  document: Size,
  filter: Text = "",
  listed: Frozen<List<Size>>,
  selected: Size = 0,
}

const place_columns = 19
const preview_rows = 10

pub fn Picker.new(review: Review, feature: Size, document: Size) -> Picker {
  Picker { feature, document, listed: Frozen.of(passages(review, feature, document, "")) }
}

// Those that she has judged come first, then the likelier ones, and then the rest in order.
fn passages(review: Review, feature: Size, document: Size, filter: Str) -> List<Size> {
  case = review.case
  all = case.documents[document].passages
  query = case.index.query(case.application.features[feature])
  matches = case.suggestions[feature][document] + case.index.rank(query, document)
  ordered = Verdict.all.flat_map(verdict => review.verdicts.passages(feature, document, verdict))
    + matches.map(each => each.passage)
    + List.filled_by(all.size, at => at)
  Set.of(ordered)
    .keys()
    .filter(at => filter.words().all(word => text_search.contains(all[at].text, word)))
}

fn Picker.question(self, row: Size) -> Question? {
  Question { feature: @feature, document: @document, passage: try @listed.get(row) }
}

// Returns the question that she picks, when she presses Enter.
pub fn show(review: Review, edit picker: Picker) -> Question? {
  case = review.case
  feature = case.application.features[picker.feature]
  ui.label("{feature.name} {feature.wording}", style: styles.strong)

  var picked: Question? = none
  title = "{case.title(picker.document)} · {picker.listed.size.with_noun("passage", "passages")}"
  ui.panel(title, height: :fill, padding: (1, 0), () => {
    filter_before = picker.filter
    is_entered = ui.text_input(
      "filter",
      edit picker.filter,
      placeholder: "Type to search, and press Enter to judge a passage",
    )
    if picker.filter != filter_before {
      picker.listed = Frozen.of(passages(review, picker.feature, picker.document, picker.filter))
      picker.selected = 0
    }

    if is_entered { picked = picker.question(picker.selected) }
    picker.selected = ui.list(
      "passages",
      picker.listed.size,
      picker.selected,
      takes_focus: false,
      row => {
        show_row(review, picker.question(row) else panic("each row is a listed passage"))
      },
    )
  })

  if picker.question(picker.selected) is some(question) {
    passage = case.passage(question)
    ui.panel(
      passage.place(),
      height: :fixed(preview_rows),
      padding: (1, 0),
      () => ui.text(passage.text),
    )
  }

  picked
}

fn show_row(review: Review, question: Question) {
  passage = review.case.passage(question)
  var runs: List<Run> = [Run { text: passage.place().pad_end(place_columns), style: styles.muted }]
  if review.verdicts.get(question) is some(verdict) {
    runs.push(Run { text: "({verdict.label}) ", style: styles.strong })
  }

  runs.push(Run { text: passage.text })
  ui.styled_text(runs, wraps: false)
}
