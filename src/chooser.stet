// Takes the examiner through a feature's claimed ranges, to say what a yes rests on for each.
import extra/term_ui as ui
import extra/tui
import ./case { Case }
import ./claimed_ranges { Claimed }
import ./comparison { Comparison }
import ./entered
import ./prose
import ./ranges_view { pointer }
import ./styles
import ./units
import ./verdicts { Choice, Question }

// What Enter would take.
type Row = unstated | bar(Size) | typed

// `at` is the position of the claimed range that she's choosing for. `choices` also has those that
// don't count for now, so that they're kept.
pub type Chooser {
  question: Question,
  choices: List<Choice>,
  at: Size = 0,
  row: Row = :unstated,
  typed: Text = "",
  refusal: Text = "",
}

data Refusal { message: Text }

pub fn Chooser.new(case: Case, question: Question, choices: [Choice]) -> Chooser {
  claim result.choices == choices

  var chooser = Chooser { question, choices }
  chooser.begin_range(case, 0)
  chooser
}

// It points at her own choice or at "unstated", so that Enter alone chooses nothing new.
fn Chooser.begin_range(edit self, case: Case, at: Size) {
  (@at, @typed, @refusal) = (at, "", "")
  @row = chosen_row(@comparison(case))
}

fn chosen_row(compared: Comparison) -> Row {
  at = compared.bars().find_where(found => found == compared.chosen) else return :unstated
  :bar(at)
}

fn Chooser.comparison(self, case: Case) -> Comparison {
  Comparison(case.claimed[@question.feature][@at], case.passage(@question).text, @choices)
}

fn Chooser.move(edit self, compared: Comparison, step: Int) {
  var rows: List<Row> = [:unstated] + List.filled_by(compared.bars().size, at => Row.bar(at))
  if not @typed.is_empty() { rows.push(:typed) }
  at = rows.find(@row) else panic("she points at one of the rows")
  @row = rows.get(at + step) else return
  @refusal = ""
}

// Returns none for "unstated".
fn Chooser.pointed_choice(self, compared: Comparison, passage: Str) -> Choice? {
  claim if succeeds { (result is none) == (@row == :unstated) }
  claim if succeeds and result is some(choice) { choice.claimed == compared.claimed.name }

  match @row {
    :unstated => none
    :typed => typed_choice(compared.claimed, prose.one_line(@typed))
    :bar(at) => {
      found = compared.bars()[at]
      start: Size? = if found.typed is none { found.quantity.start } else { none }
      Choice { claimed: compared.claimed.name, words: found.quote(passage), start }
    }
  }
}

fn typed_choice(claimed: Claimed, words: Str) -> Choice {
  quantity = entered.read_range(words) catch flaw { fail Refusal { message: flaw.message } }
  if not units.can_compare(quantity.measure, claimed.quantity.measure) {
    advice: Str = if claimed.quantity.measure == :acidity {
      "Begin it with \"pH\"."
    } else {
      "Check its unit."
    }

    fail Refusal { message: "That can't be compared with the claimed range. {advice}" }
  }

  Choice { claimed: claimed.name, words, start: none }
}

// Takes what she points at and moves on, or else says why not. Returns true after the last range.
fn Chooser.accept(edit self, case: Case) -> Bool {
  compared = @comparison(case)
  picked = @pointed_choice(compared, case.passage(@question).text) catch refusal {
    @refusal = refusal.message
    return false
  }

  if picked is none or not @choices.any(each => each == picked) {
    @choices.retain(each => each.claimed != compared.claimed.name)
    if picked is some(choice) { @choices.push(choice) }
  }

  if @at + 1 == case.claimed[@question.feature].size { return true }
  @begin_range(case, @at + 1)
  false
}

// Returns her choices, once she has pressed Enter for the last range.
pub fn show(case: Case, edit chooser: Chooser, columns: Size) -> List<Choice>? {
  // Nothing but her Enter changes a choice.
  claim before Chooser.accept(_, _) { last ui.text_input returned true }
  claim chooser.choices == old chooser.choices or Chooser.accept called

  compared = chooser.comparison(case)
  passage = case.passage(chooser.question).text
  pointed: Size? = if chooser.row is :bar(at) { at } else { none }
  show_passage(case, chooser.question, compared, pointed)

  claimed = compared.claimed
  count = case.claimed[chooser.question.feature].size
  var is_entered = false
  ui.panel(
    "Range {chooser.at + 1} of {count}: {claimed.name.words}{claimed.following}",
    padding: (1, 0),
    () => {
      ui.label("{pointer(chooser.row == :unstated)}unstated", style: styles.strong)
      ranges_view.show_options(compared, pointed, passage, columns)

      typed_before = chooser.typed
      ui.row(() => {
        ui.label(pointer(chooser.row == :typed))
        is_entered = ui.text_input(
          "typed",
          edit chooser.typed,
          placeholder: "Or type a range that wasn't read",
        )
      })

      if chooser.typed != typed_before {
        chooser.row = if chooser.typed.is_empty() { chosen_row(compared) } else { :typed }
        chooser.refusal = ""
      }

      if not chooser.refusal.is_empty() { ui.text(chooser.refusal, style: styles.bad) }
      ui.label("Up and Down point, and Enter takes what's pointed at.", style: styles.muted)
      if ui.is_pressed(:up) { chooser.move(compared, -1) }
      if ui.is_pressed(:down) { chooser.move(compared, 1) }
    },
  )

  if is_entered and chooser.accept(case) { chooser.choices } else { none }
}

// Page Up and Page Down scroll it.
fn show_passage(case: Case, question: Question, compared: Comparison, pointed: Size?) {
  feature = case.feature(question)
  passage = case.passage(question)
  highlights: List<tui.StyledRange> = if pointed is some(at)
      and compared.disclosed.get(at) is some(found) {
    [ranges_view.highlight(found)]
  } else {
    []
  }

  ui.label("{feature.name} {feature.wording}", style: styles.strong)
  ui.panel("{case.title(question.document)} · {passage.place()}", padding: (1, 0), () => {
    ui.scroll(
      "passage",
      takes_focus: false,
      () => ui.styled_text(tui.styled_runs(passage.text, highlights)),
    )
  })
}
