// The files in a case's folder. No other module touches the disk.
import io
import ./case { Case }
import ./claims { Application }
import ./claims_file
import ./documents { Document }

pub data Trouble { message: Text }

pub fn load_case(folder: Path) -> Case { Case(load_claims(folder), load_documents(folder)) }

fn load_claims(folder: Path) -> Application {
  claims_file.parse(
    read_plain_text("{folder}/claims.txt", "claims.txt")
  ) catch claims_file.Mistake(e) {
    fail Trouble { message: "claims.txt, line {e.line}: {e.problem.message}" }
  }
}

// A file that can't be read stops the program. If it were passed over, the chart would call
// features unfound that nobody had looked for.
fn load_documents(folder: Path) -> List<Document> {
  names = io.list_names("{folder}/documents") catch e { fail Trouble { message: e.unquoted() } }
  var documents = List<Document>()
  for name in names {
    if name.starts_with(".") { continue }

    document = Document(name, read_plain_text("{folder}/documents/{name}", name))
    if document.passages.is_empty() { fail Trouble { message: "{name} has no text in it" } }
    documents.push(document)
  }

  if documents.is_empty() {
    fail Trouble { message: "the folder documents has no documents in it" }
  }

  documents
}

fn read_plain_text(path: Path, name: Str) -> Text {
  bytes = io.read(path) catch e { fail Trouble { message: e.unquoted() } }
  if bytes.utf8() is some(text) and not text.has(0) and not text.starts_with("%PDF-") {
    return text
  }

  fail Trouble { message: "{name} isn't plain text. Save it as text, in UTF-8" }
}
