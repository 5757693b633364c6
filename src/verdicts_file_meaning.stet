// What the records in verdicts.json mean for a case, and the proof that they read back.
part of verdicts_file

// The record has the very words of this question's claim, feature, document and passage.
spec fn is_about(case: Case, record: Record, question: Question) -> Bool {
  case.has(question)
    and case.feature(question).wording == record.feature
    and case.application.claims[case.feature(question).owner].label == record.claim_label
    and case.documents[question.document].name == record.document
    and case.passage(question).text == record.passage
}

spec fn is_unmatched(case: Case, record: Record) -> Bool {
  every question: Question { not is_about(case, record, question) }
}

// The record's claim is withdrawn, and no pending claim inherits its features.
spec fn is_moot(case: Case, record: Record) -> Bool {
  any each in case.application.claims {
    each.label == record.claim_label
      and each.is_withdrawn
      and every feature in each.own { not claims.is_needed(case.application.claims, feature) }
  }
}

// Each record either counts for its question or is set aside, and there are no other verdicts.
spec fn holds(case: Case, records: [Record], verdicts: Verdicts, unmatched: [Record]) -> Bool {
  (every record in records {
    every question: Question {
      if is_about(case, record, question) {
        verdicts.get(question) == record.verdict
          and if record.verdict == :discloses { verdicts.choices(question) == record.choices }
      }
    }
  })
    and (every question: Question {
      verdicts.get(question) is none or any record in records { is_about(case, record, question) }
    })
    and unmatched == records.filter(record => is_unmatched(case, record))
}

spec fn is_written(bytes: [u8], file: File) -> Bool {
  is_utf8(json.unmarked(bytes)) and json.means_as_saved(json.unmarked(bytes), file)
}

spec fn has_no_repeat(case: Case, records: [Record]) -> Bool {
  every later in 0..records.size {
    every at in 0..later {
      every question: Question {
        not (is_about(case, records[at], question) and is_about(case, records[later], question))
      }
    }
  }
}

// The next sitting begins with exactly the verdicts and choices that were saved, and those that
// were set aside.
pub proof fn verdicts_read_back(case: Case, verdicts: Verdicts, unmatched: [Record]) {
  require every record in unmatched { is_unmatched(case, record) }

  claim if encode(case, verdicts, unmatched) returns saved {
    decode(case, saved).unmatched == unmatched and every question: Question {
      decode(case, saved).verdicts.get(question) == verdicts.get(question)
        and decode(case, saved).verdicts.choices(question) == verdicts.choices(question)
    }
  }
}
