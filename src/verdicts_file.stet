// verdicts.json. A verdict is saved with the very words that it was given on, and not with their
// positions, so editing a claim or a document can't move it to words that she never judged.
part verdicts_file_meaning

import json { Json }
import ./case { Case }
import ./claims
import ./verdicts { Choice, Question, Verdict, Verdicts }

pub data Record {
  claim_label: Text,
  feature: Text,
  document: Text,
  passage: Text,
  verdict: Verdict,
  choices: List<Choice> = [],
}

pub Record is Json { claim_label as "claim" }

data File { verdicts: List<Record> }
File is Json { is_saved = true }

// `unmatched` are verdicts on words that the case no longer has. They don't count, but they're kept
// in the file, and count again if those words come back.
pub data Loaded { verdicts: Verdicts, unmatched: List<Record> }

// The file has two verdicts on one question. This is the position of the second, from 1.
pub data Repeated { position: Int }

pub fn encode(case: Case, verdicts: Verdicts, unmatched: [Record]) -> Text {
  claim is_written(result, file_of(case, verdicts, unmatched))

  json.pretty(json.encode(file_of(case, verdicts, unmatched))) + "\n"
}

fn file_of(case: Case, verdicts: Verdicts, unmatched: [Record]) -> File {
  claim if every record in unmatched { is_unmatched(case, record) } {
    holds(case, result.verdicts, verdicts, unmatched) and has_no_repeat(case, result.verdicts)
  }

  records = verdicts.list()
    .map(((question, verdict)) => record_of(case, question, verdict, verdicts.choices(question)))
  File { verdicts: records + unmatched }
}

fn record_of(case: Case, question: Question, verdict: Verdict, choices: [Choice]) -> Record {
  claim result.verdict == verdict and result.choices == choices
  claim is_about(case, result, question)
  claim every other: Question {
    if is_about(case, result, other) { other == question }
  }

  Record {
    claim_label: case.application.claims[case.feature(question).owner].label,
    feature: case.feature(question).wording,
    document: case.documents[question.document].name,
    passage: case.passage(question).text,
    verdict,
    choices,
  }
}

pub fn decode(case: Case, bytes: [u8]) -> Loaded {
  // This holds even if the claims or the documents were edited after the file was saved.
  claim every file: File {
    if is_written(bytes, file) and has_no_repeat(case, file.verdicts) {
      succeeds and holds(case, file.verdicts, result.verdicts, result.unmatched)
    }
  }

  match_up(case, json.decode_saved<File>(bytes).verdicts)
}

fn match_up(case: Case, records: [Record]) -> Loaded {
  claim succeeds == has_no_repeat(case, records)
  claim if succeeds { holds(case, records, result.verdicts, result.unmatched) }

  var loaded = Loaded { verdicts: Verdicts.new(), unmatched: [] }
  for at, record in records {
    invariant holds(case, records[..at], loaded.verdicts, loaded.unmatched)
    invariant has_no_repeat(case, records[..at])

    if find_question(case, record) is some(question) {
      if loaded.verdicts.get(question) is not none { fail Repeated { position: at + 1 } }
      loaded.verdicts.set(question, record.verdict, record.choices)
    } else {
      loaded.unmatched.push(record)
    }
  }

  loaded
}

// The unmatched records to warn of. A withdrawn claim's don't matter, unless it's inherited from.
pub fn worth_a_warning(case: Case, unmatched: [Record]) -> List<Record> {
  claim every record in unmatched { result.has(record) == not is_moot(case, record) }

  application = case.application
  unmatched.filter(record => {
    owner = application.find_claim(record.claim_label) else return true
    stated = application.claims[owner]
    not stated.is_withdrawn or stated.own.any(feature => application.needed.has(feature))
  })
}

fn find_question(case: Case, record: Record) -> Question? {
  claim every question: Question { (result == question) == is_about(case, record, question) }

  owner = try case.application.find_claim(record.claim_label)
  feature = try case.application.features.find_where(each => {
    each.owner == owner and each.wording == record.feature
  })

  document = try case.documents.find_where(each => each.name == record.document)
  passage = try case.documents[document].passages.find_where(each => each.text == record.passage)
  Question { feature, document, passage }
}
