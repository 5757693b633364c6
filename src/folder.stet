// The files in a case's folder. No other module touches the disk.
import file_changes { Snapshot }
import io
import json
import ./case { Case }
import ./chart
import ./claims { Application }
import ./claims_file
import ./documents { Document }
import ./review { Review }
import ./verdicts { Question, Verdicts }
import ./verdicts_file { Loaded, Record }

pub data Trouble { message: Text }

// Each run saves all the verdicts that it knows of, so two couldn't both save.
pub fn lock(folder: Path) -> io.Lock {
  io.lock("{folder}/", 0s) catch e {
    if e.reason is :busy {
      fail Trouble { message: "this case is already open in another window" }
    }

    fail Trouble { message: e.unquoted() }
  }
}

fn verdicts_path(folder: Path) -> Path { "{folder}/verdicts.json" }

// What verdicts.json held when this sitting last read or saved it, or none if it has been missing.
pub data Known { bytes: Frozen<List<u8>>? = none }

// Replacing a file with these contents erases nothing that this sitting hasn't seen.
spec fn Known.covers(self, contents: List<u8>?) -> Bool {
  if contents is some(found) { @bytes is some(ours) and ours[..] == found[..] }
}

// What a sitting begins with. `unmatched` are the verdicts that are set aside.
pub data Saved { verdicts: Verdicts, unmatched: List<Record>, known: Known }

pub fn load_verdicts(folder: Path, case: Case) -> Saved {
  // It starts with no verdicts only if there's no file.
  claim if succeeds {
    (io.read failed io.Error { reason: :missing, .. }) or any io.read(path, _) returned bytes {
      path == verdicts_path(folder)
        and identical(result.verdicts, verdicts_file.decode(case, bytes).verdicts)
        and identical(result.unmatched, verdicts_file.decode(case, bytes).unmatched)
        and result.known.covers(bytes)
    }
  }

  claim if succeeds and io.read failed _ {
    result.unmatched.is_empty()
      and result.known.bytes is none
      and every question: Question { result.verdicts.get(question) is none }
  }

  bytes = io.read(verdicts_path(folder)) catch e {
    if e.reason is :missing {
      return Saved { verdicts: Verdicts.new(), unmatched: [], known: Known {} }
    }

    fail Trouble { message: e.unquoted() }
  }

  loaded = verdicts_file.decode(case, bytes) catch e {
    reason = match e {
      json.Error(problem) => "{problem}"
      verdicts_file.Repeated(second) => "verdict {second.position} repeats an earlier question"
    }

    fail Trouble { message: "verdicts.json is damaged: {reason}" }
  }

  Loaded { verdicts, unmatched } = take loaded
  Saved { verdicts, unmatched, known: Known { bytes: Frozen.of(bytes) } }
}

// Something else has put other contents in verdicts.json.
pub data Changed {}

pub const advice_on_change = "verdicts.json has changed. Quit and reopen the case."

fn read_unchanged(folder: Path, known: Known) -> Snapshot {
  claim if succeeds {
    known.covers(result.bytes) and any file_changes.snapshot(path, _) returned found {
      path == verdicts_path(folder) and identical(result, found)
    }
  }

  found = file_changes.snapshot(verdicts_path(folder)) catch e {
    fail Trouble { message: e.unquoted() }
  }

  bytes = found.bytes else return found
  if known.bytes is some(ours) and ours[..] == bytes[..] { found } else { fail Changed {} }
}

pub fn save_verdicts(folder: Path, review: Review, unmatched: [Record], edit known: Known) {
  claim if succeeds {
    any Snapshot.replace_if_unchanged(_, path, bytes, _) returned _ {
      path == verdicts_path(folder)
        and bytes == verdicts_file.encode(review.case, review.verdicts, unmatched).bytes
    }
  }

  // It never writes over contents that the sitting hasn't read or saved.
  claim never uses files except [files.read, Snapshot.replace_if_unchanged]
  claim before Snapshot.replace_if_unchanged(replaced, _, _, _) {
    (old known).covers(replaced.bytes)
  }

  // What's known changes only to what was saved, which a save that fails has to find in the file.
  spec written = verdicts_file.encode(review.case, review.verdicts, unmatched).bytes
  claim (fails and identical(known, old known))
    or (known.covers(written)
      and (succeeds or any io.read(_, _) returned found { found == written }))

  text = verdicts_file.encode(review.case, review.verdicts, unmatched)
  saved = Known { bytes: Frozen.of(copy text.bytes) }
  read_unchanged(folder, known)
      .replace_if_unchanged(verdicts_path(folder), text) catch io.Error(e) {
    // A save can fail after its file is in place, and the next try mustn't take that for another's.
    if (io.read(verdicts_path(folder)) catch _ { [] }) == text.bytes { known = saved }
    fail Trouble { message: e.unquoted() }
  }

  known = saved
}

pub fn save_chart(folder: Path, review: Review, unmatched: [Record], known: Known) {
  claim if succeeds {
    any io.save(_, bytes, _) returned _ {
      bytes == chart.markdown(review.case, review.verdicts, unmatched).bytes
    }
  }

  // A chart of this sitting's verdicts would leave out those that came with another file.
  claim before io.save(_, _, _) {
    any read_unchanged(within, checked) returned _ {
      within == folder and identical(checked, known)
    }
  }

  text = chart.markdown(review.case, review.verdicts, unmatched)
  _ = read_unchanged(folder, known) catch e {
    reason = match e {
      Changed(_) => Text(advice_on_change)
      Trouble(trouble) => trouble.message
    }

    fail Trouble { message: "The chart isn't written: {reason}" }
  }

  io.save("{folder}/chart.md", text) catch e {
    fail Trouble { message: "the verdicts are saved, but the chart isn't: {e.unquoted()}" }
  }
}

pub fn load_case(folder: Path) -> Case {
  claim if succeeds {
    any load_claims(_) returned loaded { identical(result.application, loaded) }
  }

  Case(load_claims(folder), load_documents(folder))
}

fn load_claims(folder: Path) -> Application {
  // The claims are read from all of the file.
  claim if succeeds {
    any read_plain_text(_, _) returned text { identical(result, claims_file.parse(text)) }
  }

  claims_file.parse(
    read_plain_text("{folder}/claims.txt", "claims.txt")
  ) catch claims_file.Mistake(e) {
    fail Trouble { message: "claims.txt, line {e.line}: {e.problem.message}" }
  }
}

// A file that can't be read stops the program. If it were passed over, the chart would call
// features unfound that nobody had looked for.
fn load_documents(folder: Path) -> List<Document> {
  names = io.list_names("{folder}/documents") catch e { fail Trouble { message: e.unquoted() } }
  var documents = List<Document>()
  for name in names {
    if name.starts_with(".") { continue }

    document = Document(name, read_plain_text("{folder}/documents/{name}", name))
    if document.passages.is_empty() { fail Trouble { message: "{name} has no text in it" } }
    documents.push(document)
  }

  if documents.is_empty() {
    fail Trouble { message: "the folder documents has no documents in it" }
  }

  documents
}

fn read_plain_text(path: Path, name: Str) -> Text {
  claim if succeeds {
    any io.read(from, _) returned bytes { from == path and result.bytes == bytes }
  }

  bytes = io.read(path) catch e { fail Trouble { message: e.unquoted() } }
  if bytes.utf8() is some(text) and not text.has(0) and not text.starts_with("%PDF-") {
    return text
  }

  fail Trouble { message: "{name} isn't plain text. Save it as text, in UTF-8" }
}
