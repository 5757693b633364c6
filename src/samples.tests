// A small case, and ways to make others, that several modules' tests share.
import ./case { Case }
import ./claimed_ranges { Name }
import ./claims_file
import ./documents { Document }
import ./verdicts { Choice }

pub const claims_text = """
  Claim 1
  - 5 to 15 wt% glycerol
  - a xanthan thickener
  Claim 2 depends on 1
  - a pH of 5 to 6
  Claim 3 depends on 2
  - menthol
  """

// This can't cover claim 1, since it has no thickener.
pub const abel = "[0001] Glycerol is 8 wt%.\n[0002] The pH is 7.\n"

pub const baker = """
  [0010] Xanthan thickens the gel.
  [0011] It has 10 to 20 wt% glycerol.
  [0012] A rinse has 50 vol% glycerol.
  [0013] The pH is 5.5.
  [0014] Peppermint oil cools the skin.
  """

pub fn case_of(claims: Str, documents: [(Str, Str)]) -> Case {
  application = claims_file.parse(claims) catch _ { panic("a sample's claims are valid") }
  Case(application, documents.map(((name, text)) => Document(name, text)))
}

// Gives the mark to the claims with these numbers.
pub fn marked(claims: Str, labels: [Str]) -> Text {
  claims.lines()
    .map(line => match line.words().list() {
      ["Claim", label, ..] if labels.has(label) =>
        line.replace("Claim {label}", "Claim {label} (withdrawn)")
      else => Text(line)
    })
    .join("\n")
}

pub fn gel_case() -> Case {
  case_of(claims_text, [("abel.txt", abel), ("baker.txt", baker)])
}

// Chooses the first of the passage's ranges that has these words, or else types them.
pub fn choice(claimed: Str, passage: Str, words: Str) -> Choice {
  Choice { claimed: Name { words: claimed }, words, start: passage.find_bytes(words) }
}

// Lets a generated byte choose among wordings.
pub fn pick(choices: [Str], choice: u8) -> Text { choices[Int(choice) % choices.size] }
