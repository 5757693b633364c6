// The examiner's work on a case: the question in front of her, and what she can do about it.
import ./case { Case }
import ./findings { Finding }
import ./queue { Entry, Skips }
import ./verdicts { Choice, Question, Verdict, Verdicts }

// What a question's verdict was before she changed it.
pub data Change { question: Question, before: Verdict?, choices: List<Choice> }

// Choices that she has made, but hasn't yet saved with a yes.
pub data Draft { question: Question, choices: List<Choice> }

// The screen copies a Review for each key, so its large parts are Frozen.
pub type Review {
  pub readonly case: Frozen<Case>,
  pub readonly verdicts: Verdicts,
  pub readonly waiting: Frozen<List<Entry>>,
  // By claim. Grades read their passages again, which is too slow to do for each frame.
  pub readonly claim_findings: Frozen<List<Finding>>,
  // A question that she has called up, which comes before the queue.
  pub readonly called_up: Question? = none,
  pub readonly changes: List<Change> = [],
  pub readonly draft: Draft? = none,
  skips: Skips = Map(),
  skip_count: Size = 0,
}
  // Nothing but her own answer or undo changes a verdict.
  claim every method except [answer, undo] { identical(@verdicts, old @verdicts) }
  // A verdict is kept by positions in the case, so the case mustn't change under it.
  claim every method { identical(@case, old @case) }
  // The findings and the queue are never out of date.
  claim findings.are_right(@case, @verdicts, @claim_findings)
  claim queue.is_queue(@case, @verdicts, @skips, @waiting)
  // Choices come only from `rely_on`, and unsaved ones are dropped when another question is asked.
  claim every method except [rely_on] { @draft is none or @draft == old @draft }
  claim if @draft is some(unsaved) {
    unsaved.question == (@called_up else @waiting.first()?.question)
  }

pub fn Review.new(take case: Case, take verdicts: Verdicts) -> Review {
  claim identical(result.verdicts, old verdicts) and identical(result.case, old case)

  waiting = queue.build(case, verdicts, Map())
  claim_findings = Frozen.of(findings.for_claims(case, verdicts))
  Review { case: Frozen.of(case), verdicts, waiting: Frozen.of(waiting), claim_findings }
}

pub fn Review.asked(self) -> Question? { @called_up else @waiting.first()?.question }

// The choices that a yes to this question would save.
pub fn Review.choices(self, question: Question) -> List<Choice> {
  if @draft is some(unsaved) and unsaved.question == question { return unsaved.choices }
  @verdicts.choices(question)
}

// Makes these her choices for the question that's being asked, without saving them.
pub fn Review.rely_on(edit self, choices: [Choice]) {
  claim if @asked() is some(question) { @choices(question) == choices }

  @draft = Draft { question: @asked() else return, choices }
}

pub fn Review.drop_draft(edit self) { @draft = none }

// Gives a verdict on the question that's being asked, or with none, withdraws its verdict.
pub fn Review.answer(edit self, verdict: Verdict?) {
  claim every question: Question {
    @verdicts.get(question)
      == if (old self).asked() == question { verdict } else { (old @verdicts).get(question) }
  }

  // Only a yes saves choices, and they're the ones that she had for that question.
  claim every question: Question {
    if (old self).asked() != question {
      @verdicts.choices(question) == (old @verdicts).choices(question)
    } else if verdict == :discloses {
      @verdicts.choices(question) == (old self).choices(question)
    } else {
      @verdicts.choices(question).is_empty()
    }
  }

  claim if (old self).asked() is some(question) {
    @changes
      == old @changes + [
        Change {
          question,
          before: (old @verdicts).get(question),
          choices: (old @verdicts).choices(question),
        },
      ]
  }

  question = @asked() else return
  choices = @choices(question)
  @changes.push(Change {
    question,
    before: @verdicts.get(question),
    choices: @verdicts.choices(question),
  })

  set_verdict(edit self, question, verdict, choices, then_ask: none)
}

// Takes back her latest change, and asks that question again.
pub fn Review.undo(edit self) {
  claim every question: Question {
    @verdicts.get(question)
      == if (old @changes).last() is some(change) and change.question == question {
        change.before
      } else {
        (old @verdicts).get(question)
      }
  }

  claim every question: Question {
    if (old @changes).last() is some(change) and change.question == question {
      if change.before == :discloses { @verdicts.choices(question) == change.choices }
    } else {
      @verdicts.choices(question) == (old @verdicts).choices(question)
    }
  }

  change = @changes.pop() else return
  set_verdict(edit self, change.question, change.before, change.choices, then_ask: change.question)
}

// Changes a verdict, and brings the queue and the findings up to date with it. It isn't a method,
// so that the claim above still lets only `answer` and `undo` call it.
inline fn set_verdict(
  edit review: Review,
  question: Question,
  verdict: Verdict?,
  choices: [Choice],
  then_ask: Question?,
) {
  review.verdicts.set(question, verdict, choices)
  review.called_up = then_ask
  review.draft = none
  review.waiting = Frozen.of(queue.build(review.case, review.verdicts, review.skips))
  review.claim_findings = Frozen.of(findings.for_claims(review.case, review.verdicts))
}

// Sends the question to the back of the queue, with no verdict.
pub fn Review.skip(edit self) {
  question = @asked() else return
  @skip_count += 1
  @skips[question] = @skip_count
  @called_up = none
  @waiting = Frozen.of(queue.build(@case, @verdicts, @skips))
  if @waiting.first()?.question != question { @draft = none }
}

// Calls up any question, or with none, goes back to the queue.
pub fn Review.call_up(edit self, question: Question?) {
  if (question else @waiting.first()?.question) != @asked() { @draft = none }
  @called_up = question
}
