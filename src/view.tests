// A Session runs the view with no terminal.
import system { FakeDisk }
import ./samples
import ./verdicts { Verdicts }

with Fs, Disk, FileInfo, FileControl = FakeDisk.new()

type Desk { app: App, session: ui.Session }

fn Desk.new(size: (Int, Int) = (80, 24)) -> Desk {
  var desk = Desk {
    app: App(".", Review(samples.gel_case(), Verdicts.new()), []),
    session: ui.Session.new(size),
  }

  _ = desk.press("")
  desk
}

// Types the keys, and returns the text on the screen.
fn Desk.press(edit self, keys: Str) -> Text {
  Desk { app, session } = edit self
  session.send_keys(keys)
  session.render((edit provider) => with ui.View = edit provider { show(edit app) }).text()
}

fn shows(screen: Str, parts: [Str]) -> Bool { parts.all(part => screen.contains(part)) }

test "a question shows the feature, the passage and what hangs on it" {
  var desk = Desk()
  expect shows(desk.press(""), [
    "0 of 3 claims fully covered",
    "Feature 1.1 · inherited by claims 2 and 3",
    "5 to 15 wt% glycerol",
    "D2 baker.txt · [0011], line 2",
    "It has 10 to 20 wt% glycerol.",
    "D2 needs 2 more features to cover claim 1.",
  ])
  expect desk.press("y").contains("With a yes, D2 fully covers claim 1.")
  expect shows(desk.press("y"), ["It now fully covers claim 1.", "1 of 3 claims", "Feature 2.1"])
  expect shows(desk.press("u"), ["0 of 3 claims", "Xanthan thickens"])
}

test "each key gives its own verdict, until the queue is empty" {
  var desk = Desk()
  _ = desk.press("pnys")
  expect desk.app.review.verdicts.list().map(((_, verdict)) => verdict)
    == [:partly, :does_not, :discloses]
  expect desk.press("nnnnn").contains("No likely passages are left")
  expect desk.app.review.verdicts.list().size == 6
}

test "a paste isn't a verdict" {
  var desk = Desk()
  _ = desk.press("\x1b[200~yyy\x1b[201~")
  expect desk.app.review.verdicts.list().is_empty()
}

test "a tall window shows the next questions too" {
  var desk = Desk((80, 40))
  expect shows(desk.press(""), ["Next in the queue", "D2  1.2   a xanthan thickener"])
}

test "a verdict that can't be saved isn't accepted, and can be given again" {
  var desk = Desk()
  Fs.free_bytes = 0
  expect shows(desk.press("y"), ["Not saved", "10 to 20 wt% glycerol"])
  expect desk.app.review.verdicts.list().is_empty()
  Fs.free_bytes = 1_000_000
  expect desk.press("y").contains("1.1 in D2: confirmed.")
}

test "ranges are drawn against each other, or it says why not" {
  var desk = Desk()
  expect shows(desk.press(""), [
    "claimed    [━━━━━━━━━━━━━━━━━]            5 to 15 wt% glycerol",
    "overlaps   ┊        [━━━━━━━━━━━━━━━━━]   10 to 20 wt% glycerol",
  ])
  expect desk.press("n")
    .contains("No number in the passage was read as comparable with 5 to 15 wt%.")
}

const down = "\x1b[B"
const right = "\x1b[C"

// The words on the screen's first line that has this text.
fn line_with(screen: Str, text: Str) -> Text {
  (screen.lines().first_where(line => line.contains(text)) else "").words().list().join(" ")
}

test "the overview shows each document's coverage, and takes no verdicts" {
  var desk = Desk()
  screen = desk.press("yync{right}")
  expect line_with(screen, "Claim 1") == "Claim 1 0/2 [FULL]"
  expect line_with(screen, "Claim 3") == "Claim 3, with all of claim 2 0/4 2/4"
  expect line_with(screen, "2.1") == "2.1 a pH of 5 to 6 ? ✗"
  expect shows(screen, ["D2 baker.txt", "Fully covered by D2."])
  expect desk.press(down.repeat(3)).contains("D2 has no confirmed passage for 2.1.")
  _ = desk.press("ypnu")
  expect desk.app.review.verdicts.list().size == 3
  expect desk.press("c").contains("Does this passage disclose")
}

test "documents that don't fit are reached by moving right" {
  var desk = Desk((44, 24))
  expect line_with(desk.press("c"), "documents") == "1 of 2 documents D1"
  expect line_with(desk.press(right + right), "documents") == "1 of 2 documents D2"
}
