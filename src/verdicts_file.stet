// verdicts.json. A verdict is saved with the very words that it was given on, and not with their
// positions, so editing a claim or a document can't move it to words that she never judged.
import json { Json }
import ./case { Case }
import ./verdicts { Question, Verdict, Verdicts }

pub data Record {
  claim_label: Text,
  feature: Text,
  document: Text,
  passage: Text,
  verdict: Verdict,
}

pub Record is Json { claim_label as "claim" }

data File { verdicts: List<Record> }
File is Json { is_saved = true }

// `unmatched` are verdicts on words that the case no longer has. They don't count, but they're kept
// in the file, and count again if those words come back.
pub data Loaded { verdicts: Verdicts, unmatched: List<Record> }

// The file has two verdicts on one question. This is the position of the second, from 1.
pub data Repeated { position: Int }

pub fn encode(case: Case, verdicts: Verdicts, unmatched: [Record]) -> Text {
  records = verdicts.list().map(((question, verdict)) => Record {
    claim_label: case.application.claims[case.feature(question).owner].label,
    feature: case.feature(question).wording,
    document: case.documents[question.document].name,
    passage: case.passage(question).text,
    verdict,
  })

  json.pretty(json.encode(File { verdicts: records + unmatched })) + "\n"
}

pub fn decode(case: Case, bytes: [u8]) -> Loaded {
  var loaded = Loaded { verdicts: Verdicts.new(), unmatched: [] }
  for at, record in json.decode_saved<File>(bytes).verdicts {
    if find_question(case, record) is some(question) {
      if loaded.verdicts.get(question) is not none { fail Repeated { position: at + 1 } }
      loaded.verdicts.set(question, record.verdict)
    } else {
      loaded.unmatched.push(record)
    }
  }

  loaded
}

fn find_question(case: Case, record: Record) -> Question? {
  claim if result is some(question) {
    case.feature(question).wording == record.feature
      and case.application.claims[case.feature(question).owner].label == record.claim_label
      and case.documents[question.document].name == record.document
      and case.passage(question).text == record.passage
  }

  owner = try case.application.find_claim(record.claim_label)
  feature = try case.application.features.find_where(each => {
    each.owner == owner and each.wording == record.feature
  })

  document = try case.documents.find_where(each => each.name == record.document)
  passage = try case.documents[document].passages.find_where(each => each.text == record.passage)
  Question { feature, document, passage }
}
