// The state of the interface, and what each of the examiner's commands does to it.
import ./case { tag }
import ./chooser { Chooser }
import ./comparison
import ./folder
import ./overview { Cursor }
import ./picker { Picker }
import ./queue
import ./review { Review }
import ./verdicts { Choice, Question, Verdict }
import ./verdicts_file { Record }

// What her last command did.
pub data Notice { text: Text = "", is_warning: Bool = false }

pub type Screen = question | overview | passages(Picker, is_from_overview: Bool) | choosing(Chooser)

// A question that's on the screen, and when the wait for a verdict on it began.
pub data Sighting { question: Question, since: Duration }

// A verdict key that comes sooner than this was pressed before she could see the question.
const time_to_see = 200ms

pub type App {
  path: Path,
  pub readonly review: Review,
  unmatched: Frozen<List<Record>>,
  known: folder.Known,
  pub readonly notice: Notice,
  pub screen: Screen = :question,
  pub cursor: Cursor = Cursor {},
  sighting: Sighting? = none,
  // Gives each wait a timer of its own.
  pub readonly wait_count: Size = 0,
}
  // No other command changes a verdict.
  claim every method except [answer, undo, commit] {
    identical(@review.verdicts, old @review.verdicts)
  }
  // Only a save changes what verdicts.json is taken to hold.
  claim every method except [answer, undo, commit] { identical(@known, old @known) }
  // No other command makes a choice.
  claim every method except [rely_on, commit] {
    @review.draft is none or @review.draft == old @review.draft
  }
  // Only the view can say that a question has been drawn.
  claim every method except [mark_drawn] { @sighting is none or @sighting == old @sighting }
  // The verdicts that were set aside are saved again with every change, in the same folder.
  claim every method {
    identical(@unmatched, old @unmatched) and identical(@path, old @path)
  }

pub fn App.new(
  take path: Path,
  take review: Review,
  take unmatched: List<Record>,
  take known: folder.Known,
) -> App {
  claim identical(result.review, old review) and result.unmatched[..] == old unmatched[..]
  claim identical(result.known, old known)

  var notice = Notice {}
  uncounted = verdicts_file.worth_a_warning(review.case, unmatched)
  if not uncounted.is_empty() {
    count = uncounted.size.with_noun("saved verdict", "saved verdicts")
    notice = Notice {
      text: "Not counted: {count} on wording that has changed or gone.",
      is_warning: true,
    }
  }

  App { path, review, unmatched: Frozen.of(unmatched), known, notice }
}

// No verdict key counts until `mark_drawn` is next called, and then `time_to_see` has passed.
pub fn App.restart_wait(edit self) {
  @sighting = none
  @wait_count += 1
}

pub fn App.mark_drawn(edit self, question: Question, now: Duration) {
  @sighting = Sighting { question, since: now }
}

// Gives a verdict on the question that's on the screen, or with none, withdraws its verdict.
pub fn App.answer(edit self, verdict: Verdict?, now: Duration) {
  claim every each: Question {
    @review.verdicts.get(each) == (old @review).verdicts.get(each)
      or ((old @review).asked() == each and @review.verdicts.get(each) == verdict)
  }

  // No verdict or choice changes unless that very question was drawn a fifth of a second ago or
  // more.
  claim every each: Question {
    (@review.verdicts.get(each) == (old @review).verdicts.get(each)
        and @review.verdicts.choices(each) == (old @review).verdicts.choices(each))
      or (old @sighting is some(seen) and seen.question == each and now - seen.since >= 200ms)
  }

  question = @review.asked() else return
  is_seen =
    @sighting is some(seen) and seen.question == question and now - seen.since >= time_to_see
  if not is_seen {
    @restart_wait()
    @notice = Notice {
      text: "A key came too soon for this question, and wasn't counted.",
      is_warning: true,
    }

    return
  }

  if verdict is none and @review.verdicts.get(question) is none {
    if @review.draft is not none { @notice = Notice { text: "Dropped your choice of ranges." } }
    return @review.drop_draft()
  }

  var next = @review
  next.answer(verdict)
  @commit(next, receipt(@review, question, verdict))
}

// Says what her answer has done.
fn receipt(review: Review, question: Question, verdict: Verdict?) -> Text {
  // Only a yes is said to cover anything.
  claim if verdict == :discloses
      and queue.gain(review.case, review.verdicts, question) is some(gain) {
    result.ends_with(" It now {gain}.")
  } else {
    result
      == "{review.case.feature(question).name} in {tag(question.document)}: {verdict?.label else "verdict withdrawn"}."
  }

  name = review.case.feature(question).name
  text = "{name} in {tag(question.document)}: {verdict?.label else "verdict withdrawn"}."
  if verdict != :discloses { return text }
  gain = queue.gain(review.case, review.verdicts, question) else return text
  "{text} It now {gain}."
}

pub fn App.undo(edit self) {
  claim every each: Question {
    @review.verdicts.get(each) == (old @review).verdicts.get(each)
      or ((old @review).changes.last() is some(change)
        and change.question == each
        and change.before == @review.verdicts.get(each))
  }

  if @review.changes.is_empty() {
    @notice = Notice { text: "Nothing to undo in this sitting." }
    return
  }

  var next = @review
  next.undo()
  @commit(next, "Undone.")
}

// The screen moves on only once the verdicts are on the disk.
fn App.commit(edit self, take next: Review, success: Str) {
  claim identical(@review, old @review) or identical(@review, old next)
  claim identical(@review, old @review)
    or any folder.save_verdicts(path, saved, set_aside, _) returned _ {
      path == @path and identical(@review, saved) and set_aside == @unmatched[..]
    }

  folder.save_verdicts(@path, next, @unmatched, edit @known) catch e {
    text = match e {
      folder.Changed(_) => "Not saved: {folder.advice_on_change}"
      folder.Trouble(trouble) => "Not saved, so try again: {trouble.message}"
    }

    @notice = Notice { text, is_warning: true }
    return
  }

  @review = next
  @notice = Notice { text: success }
}

pub fn App.save_chart(self) { folder.save_chart(@path, @review, @unmatched, @known) }

// Saves the chart in the middle of a sitting.
pub fn App.write_chart(edit self) {
  @notice = Notice { text: "Wrote chart.md." }
  @save_chart() catch trouble { @notice = Notice { text: trouble.message, is_warning: true } }
}

pub fn App.skip(edit self) {
  @review.skip()
  @notice = Notice { text: "Skipped, with no verdict. It'll come round again." }
}

pub fn App.go_to(edit self, take screen: Screen) {
  @screen = screen
  @notice = Notice {}
}

pub fn App.browse(edit self, feature: Size, document: Size) {
  @go_to(:passages(Picker(@review, feature, document), @screen is :overview))
}

pub fn App.choose_ranges(edit self, question: Question) {
  if @review.case.claimed[question.feature].is_empty() {
    @notice = Notice { text: "This feature has no claimed range to choose for.", is_warning: true }
    return
  }

  @go_to(:choosing(Chooser(@review.case, question, @review.choices(question))))
}

// Goes back to the question with these choices, which a yes would save. The notice repeats them,
// since a long passage can push their bars out of view.
pub fn App.rely_on(edit self, choices: [Choice]) {
  question = @review.asked() else return
  passage = @review.case.passage(question).text
  chosen = @review.case.claimed[question.feature].map(claimed => {
    comparison.chosen_range(claimed, passage, choices)?.quote(passage) else "unstated"
  })

  @review.rely_on(choices)
  @screen = :question
  @notice = Notice { text: "Chosen: {chosen.join("; ")}. Only y saves that." }
}

// Puts this question on the screen, or with none, the first one in the queue.
pub fn App.ask(edit self, question: Question?) {
  @review.call_up(question)
  @go_to(:question)
}
