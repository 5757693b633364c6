// The files in a case's folder. No other module touches the disk.
import io
import json
import ./case { Case }
import ./chart
import ./claims { Application }
import ./claims_file
import ./documents { Document }
import ./review { Review }
import ./verdicts { Question, Verdicts }
import ./verdicts_file { Loaded, Record }

pub data Trouble { message: Text }

// Each run saves all the verdicts that it knows of, so a second one would erase the first one's.
pub fn lock(folder: Path) -> io.Lock {
  io.lock("{folder}/", 0s) catch e {
    if e.reason is :busy {
      fail Trouble { message: "this case is already open in another window" }
    }

    fail Trouble { message: e.unquoted() }
  }
}

fn verdicts_path(folder: Path) -> Path { "{folder}/verdicts.json" }

pub fn load_verdicts(folder: Path, case: Case) -> Loaded {
  // It starts with no verdicts only if there's no file.
  claim if succeeds {
    (io.read failed io.Error { reason: :missing, .. }) or any io.read(path, _) returned bytes {
      path == verdicts_path(folder) and identical(result, verdicts_file.decode(case, bytes))
    }
  }

  claim if succeeds and io.read failed _ {
    result.unmatched.is_empty()
      and every question: Question { result.verdicts.get(question) is none }
  }

  bytes = io.read(verdicts_path(folder)) catch e {
    if e.reason is :missing { return Loaded { verdicts: Verdicts.new(), unmatched: [] } }
    fail Trouble { message: e.unquoted() }
  }

  verdicts_file.decode(case, bytes) catch e {
    reason = match e {
      json.Error(problem) => "{problem}"
      verdicts_file.Repeated(second) => "verdict {second.position} repeats an earlier question"
    }

    fail Trouble { message: "verdicts.json is damaged: {reason}" }
  }
}

pub fn save_verdicts(folder: Path, review: Review, unmatched: [Record]) {
  claim if succeeds {
    any io.save(path, bytes, is_durable) returned _ {
      path == verdicts_path(folder)
        and is_durable
        and bytes == verdicts_file.encode(review.case, review.verdicts, unmatched).bytes
    }
  }

  text = verdicts_file.encode(review.case, review.verdicts, unmatched)
  io.save(verdicts_path(folder), text) catch e { fail Trouble { message: e.unquoted() } }
}

pub fn save_chart(folder: Path, review: Review, unmatched: [Record]) {
  claim if succeeds {
    any io.save(_, bytes, _) returned _ {
      bytes == chart.markdown(review.case, review.verdicts, unmatched).bytes
    }
  }

  text = chart.markdown(review.case, review.verdicts, unmatched)
  io.save("{folder}/chart.md", text) catch e {
    fail Trouble { message: "the verdicts are saved, but the chart isn't: {e.unquoted()}" }
  }
}

pub fn load_case(folder: Path) -> Case {
  claim if succeeds {
    any load_claims(_) returned loaded { identical(result.application, loaded) }
  }

  Case(load_claims(folder), load_documents(folder))
}

fn load_claims(folder: Path) -> Application {
  // The claims are read from all of the file.
  claim if succeeds {
    any read_plain_text(_, _) returned text { identical(result, claims_file.parse(text)) }
  }

  claims_file.parse(
    read_plain_text("{folder}/claims.txt", "claims.txt")
  ) catch claims_file.Mistake(e) {
    fail Trouble { message: "claims.txt, line {e.line}: {e.problem.message}" }
  }
}

// A file that can't be read stops the program. If it were passed over, the chart would call
// features unfound that nobody had looked for.
fn load_documents(folder: Path) -> List<Document> {
  names = io.list_names("{folder}/documents") catch e { fail Trouble { message: e.unquoted() } }
  var documents = List<Document>()
  for name in names {
    if name.starts_with(".") { continue }

    document = Document(name, read_plain_text("{folder}/documents/{name}", name))
    if document.passages.is_empty() { fail Trouble { message: "{name} has no text in it" } }
    documents.push(document)
  }

  if documents.is_empty() {
    fail Trouble { message: "the folder documents has no documents in it" }
  }

  documents
}

fn read_plain_text(path: Path, name: Str) -> Text {
  claim if succeeds {
    any io.read(from, _) returned bytes { from == path and result.bytes == bytes }
  }

  bytes = io.read(path) catch e { fail Trouble { message: e.unquoted() } }
  if bytes.utf8() is some(text) and not text.has(0) and not text.starts_with("%PDF-") {
    return text
  }

  fail Trouble { message: "{name} isn't plain text. Save it as text, in UTF-8" }
}
