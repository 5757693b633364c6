// The state of the interface, and what each of the examiner's commands does to it.
import ./case { tag }
import ./queue
import ./review { Review }
import ./verdicts { Verdict }

// What her last command did.
pub data Notice { text: Text = "" }

pub type App { pub readonly review: Review, pub notice: Notice = Notice {} }

pub fn App.new(take review: Review) -> App { App { review } }

// Gives a verdict on the question that's on the screen, or with none, withdraws its verdict.
pub fn App.answer(edit self, verdict: Verdict?) {
  question = @review.asked() else return
  case = @review.case
  var text = "{case.feature(question).name} in {tag(question.document)}: "
  text.add("{verdict?.label else "verdict withdrawn"}.")
  completed = queue.completed_by(case, @review.verdicts, question)
  if verdict == :discloses and not completed.is_empty() {
    text.add(" It now fully covers {case.application.name_claims(completed)}.")
  }

  @review.answer(verdict)
  @notice = Notice { text }
}

pub fn App.undo(edit self) {
  @notice = Notice { text: if @review.changes.is_empty() { "Nothing to undo." } else { "Undone." } }
  @review.undo()
}

pub fn App.skip(edit self) {
  @review.skip()
  @notice = Notice { text: "Skipped, with no verdict. It'll come round again." }
}
