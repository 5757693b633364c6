// The examiner's work on a case: the question in front of her, and what she can do about it.
import ./case { Case }
import ./queue { Entry, Skips }
import ./verdicts { Question, Verdict, Verdicts }

// What a question's verdict was before she changed it.
pub data Change { question: Question, before: Verdict? }

// The screen copies a Review for each key, so its large parts are Frozen.
pub type Review {
  pub readonly case: Frozen<Case>,
  pub readonly verdicts: Verdicts,
  pub readonly waiting: Frozen<List<Entry>>,
  // A question that she has called up, which comes before the queue.
  pub readonly chosen: Question? = none,
  pub readonly changes: List<Change> = [],
  skips: Skips = Map(),
  skip_count: Size = 0,
}
  // Nothing but her own answer or undo changes a verdict.
  claim every method except [answer, undo] { identical(@verdicts, old @verdicts) }
  // A verdict is kept by positions in the case, so the case mustn't change under it.
  claim every method { identical(@case, old @case) }
  // The queue is never out of date.
  claim queue.is_queue(@case, @verdicts, @skips, @waiting)

pub fn Review.new(take case: Case, take verdicts: Verdicts) -> Review {
  claim identical(result.verdicts, old verdicts) and identical(result.case, old case)

  waiting = queue.build(case, verdicts, Map())
  Review { case: Frozen.of(case), verdicts, waiting: Frozen.of(waiting) }
}

pub fn Review.asked(self) -> Question? { @chosen else @waiting.first()?.question }

// Gives a verdict on the question that's being asked, or with none, withdraws its verdict.
pub fn Review.answer(edit self, verdict: Verdict?) {
  claim every question: Question {
    @verdicts.get(question)
      == if (old self).asked() == question { verdict } else { (old @verdicts).get(question) }
  }

  claim if (old self).asked() is some(question) {
    @changes == old @changes + [Change { question, before: (old @verdicts).get(question) }]
  }

  question = @asked() else return
  @changes.push(Change { question, before: @verdicts.get(question) })
  @verdicts.set(question, verdict)
  @chosen = none
  @waiting = Frozen.of(queue.build(@case, @verdicts, @skips))
}

// Takes back her latest change, and asks that question again.
pub fn Review.undo(edit self) {
  claim every question: Question {
    @verdicts.get(question)
      == if (old @changes).last() is some(change) and change.question == question {
        change.before
      } else {
        (old @verdicts).get(question)
      }
  }

  change = @changes.pop() else return
  @verdicts.set(change.question, change.before)
  @chosen = change.question
  @waiting = Frozen.of(queue.build(@case, @verdicts, @skips))
}

// Sends the question to the back of the queue, with no verdict.
pub fn Review.skip(edit self) {
  question = @asked() else return
  @skip_count += 1
  @skips[question] = @skip_count
  @chosen = none
  @waiting = Frozen.of(queue.build(@case, @verdicts, @skips))
}

// Calls up any question, or with none, goes back to the queue.
pub fn Review.choose(edit self, question: Question?) { @chosen = question }
