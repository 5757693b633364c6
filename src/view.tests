// A Session runs the view with no terminal.
import system { FakeDisk }
import ./case { Case }
import ./folder
import ./samples
import ./screens { down, escape, page_down, right, up }
import ./verdicts { Question, Verdicts }

with Fs, Disk, FileInfo, FileControl = FakeDisk.new()

// --- Driving the view ---

type Desk { app: App, session: ui.Session }

fn Desk.new(size: (Int, Int) = (80, 24), take case: Case = samples.gel_case()) -> Desk {
  var desk = Desk {
    app: App(".", Review(case, Verdicts.new()), [], folder.Known {}),
    session: ui.Session.new(size),
  }

  _ = desk.press("")
  desk
}

// Has one feature and one passage.
fn desk_for(feature: Str, passage: Str, size: (Int, Int) = (80, 24)) -> Desk {
  Desk(size, samples.case_of("Claim 1\n- {feature}", [("a.txt", passage)]))
}

fn heating_desk() -> Desk {
  desk_for("heating at 60 to 80 °C for 1 to 2 hours", "Heating is at 70 °C or 90 °C for 3 hours.")
}

// Types the keys, with time to read before each verdict, and returns the text on the screen.
fn Desk.press(edit self, keys: Str) -> Text {
  var start = 0
  for at, key in keys.bytes {
    if key is 'y' | 'p' | 'n' | 'x' {
      _ = @send(keys[start..at])
      @wait(1s)
      start = at
    }
  }

  @send(keys[start..])
}

// Sends the keys all at once, and returns the text on the screen.
fn Desk.send(edit self, keys: Str) -> Text {
  Desk { app, session } = edit self
  session.send_keys(keys)
  session.render((edit provider) => with ui.View = edit provider { show(edit app) }).text()
}

// Lets time pass, with a frame for each timer, as the real event loop does.
fn Desk.wait(edit self, time: Duration) {
  var left = time
  while left > 0ms {
    step = min(@session.next_timeout() else left, left)
    @session.advance(step)
    left -= step
    _ = @send("")
  }
}

fn Desk.shown(edit self) -> Question? {
  if @press("").contains("Does this") { @app.review.asked() } else { none }
}

// The words of the choices that are saved for the first passage.
fn Desk.saved_choices(self) -> Text {
  loaded = folder.load_verdicts(".", @app.review.case)
  choices = loaded.verdicts.choices(Question { feature: 0, document: 0, passage: 0 })
  choices.map(choice => choice.words).join("; ")
}

fn shows(screen: Str, parts: [Str]) -> Bool { parts.all(part => screen.contains(part)) }

// The words on the screen's first line that has this text.
fn line_with(screen: Str, text: Str) -> Text {
  screens.words(screen.lines().first_where(line => line.contains(text)) else "", ignoring: "")
}

// The words in the panel of ranges, on one line, for a case with one feature and one passage.
fn ranges_panel(feature: Str, passage: Str, columns: Int = 80) -> Text {
  var desk = desk_for(feature, passage, (columns, 60))
  panel = desk.press("").cut_text("Ranges").1 else panic("the feature has a range")
  screens.words(panel.cut_text("╰").0)
}

// --- A question ---

test "a question shows the feature, the passage and what hangs on it" {
  var desk = Desk()
  expect shows(desk.press(""), [
    "0 of 3 claims fully covered",
    "Feature 1.1 · inherited by claims 2 and 3",
    "5 to 15 wt% glycerol",
    "D2 baker.txt · [0011], line 2",
    "It has 10 to 20 wt% glycerol.",
    "D2 needs 2 more features to cover claim 1.",
  ])
  expect desk.press("y").contains("With a yes, D2 fully covers claim 1.")
  expect shows(desk.press("y"), ["It now fully covers claim 1.", "1 of 3 claims", "Feature 2.1"])
  expect shows(desk.press("u"), ["0 of 3 claims", "Xanthan thickens"])
}

test "a feature is said to be inherited only by pending claims" {
  (label, title) = each(
    ("1", "Feature 1.1 · inherited by claims 2 and 3 ─"),
    ("2", "Feature 1.1 · inherited by claim 3 ─"),
    ("3", "Feature 1.1 · inherited by claim 2 ─"),
  )
  claims = samples.marked(samples.claims_text, [label])
  var desk = Desk(case: samples.case_of(claims, [("a.txt", "It has glycerol.")]))
  expect desk.press("").contains(title)
}

test "a tall window shows the next questions too" {
  var desk = Desk((80, 40))
  expect shows(desk.press(""), ["Next in the queue", "D2  1.2   a xanthan thickener"])
}

test "a feature that may hide a range asks for a line of them" {
  (line, is_asked) = each(("", true), ("\n  range: none", false))
  var desk = desk_for("vitamin B3{line}", "Vitamin B3.")
  expect desk.press("").contains("\"range:\" line") == is_asked
}

// --- Its ranges ---

test "ranges are drawn against each other, or it says why not" {
  var desk = Desk()
  expect shows(desk.press(""), [
    "claimed    [━━━━━━━━━━━━━━━━━]            5 to 15 wt% glycerol",
    "overlaps   ┊        [━━━━━━━━━━━━━━━━━]   10 to 20 wt% glycerol",
  ])
  expect desk.press("n")
    .contains("No number in the passage was read as comparable with 5 to 15 wt%.")
}

test "a long wording keeps its last end on the screen" {
  wording = "not less than 8 wt% and not more than 20 wt%"
  expect ranges_panel("5 to 15 wt% glycerol", "Glycerol is {wording}.").contains(wording)
}

test "a range that she gave is drawn in place of the wording's" {
  panel = ranges_panel("5 to 15 wt% glycerol\n  range: at most 2 wt%", "Glycerol is 1 wt%.", 100)
  expect shows(panel, ["at most 2 wt% (entered by the examiner)", "inside"])
  expect not panel.contains("15")
  expect ranges_panel("glycerol\n  range: 3 psi", "Glycerol.").contains("comparable with 3 psi.")
}

type Columns = Int where 40 <= it <= 140

fn long_or_short(low: Str, high: Str, style: u8) -> Text {
  match style % 5 {
    0 => "{low}-{high} wt%"
    1 => "about {low}% by weight to about {high}% by weight"
    2 => "between {low} wt% of the gel and {high} wt%"
    3 => "{low} wt%, based on the total weight of the composition, to {high} wt%"
    else => "greater than or equal to {low} weight percent but less than {high} weight percent"
  }
}

test "at any width, the screen quotes the whole of each range that it draws" (
  columns: Columns,
  styles: [u8; 2],
) {
  (claimed, disclosed) = (long_or_short("5", "15", styles[0]), long_or_short("8", "20", styles[1]))
  panel = ranges_panel("glycerol at {claimed}", "Glycerol is {disclosed} in the gel.", columns)
  expect shows(panel, [claimed[..], disclosed[..]])
}

// --- Verdict keys, and the wait for them ---

test "each key gives its own verdict, until the queue is empty" {
  var desk = Desk()
  _ = desk.press("pnys")
  expect desk.app.review.verdicts.list().map(((_, verdict)) => verdict)
    == [:partly, :does_not, :discloses]
  expect desk.press("nnnnn").contains("No likely passages are left")
  expect desk.app.review.verdicts.list().size == 6
}

test "a paste isn't a verdict" {
  var desk = Desk()
  desk.wait(1s)
  _ = desk.send("\x1b[200~yyy\x1b[201~")
  expect desk.app.review.verdicts.list().is_empty()
}

test "a key that comes too soon is dropped, says so, and starts the wait again" {
  var desk = Desk()
  desk.wait(150ms)
  expect desk.send(each("y", "p", "n", "x")).contains("wasn't counted")
  desk.wait(150ms)
  _ = desk.send("y")
  desk.wait(1s)
  expect desk.app.review.verdicts.list().is_empty()
  expect desk.send("y").contains("1.1 in D2: confirmed.")
}

test "other keys don't wait, and don't make her wait again for the same question" {
  var desk = Desk()
  expect desk.send("s").contains("Skipped")
  desk.wait(1s)
  expect desk.send("{each("w", "u", "x")}y").contains(": confirmed.")
  expect desk.send("u").contains("Undone.")
}

test "whatever she presses, only a verdict key gives a verdict, on the passage that's shown" (
  choices: List<u8>,
) {
  var desk = Desk(), screen = desk.press("")
  for choice in choices.first_items(40) {
    desk.wait(1s)
    events = desk.session.active_events()
    event = events[choice % events.size]
    before = desk.app.review.verdicts
    desk.session.send_event(event)
    shown = replace(edit screen, desk.press(""))

    after = desk.app.review.verdicts
    for (question, _) in before.list() + after.list() {
      if before.get(question) == after.get(question) or event is :key(:char('u'), _) { continue }

      case = desk.app.review.case
      expect event is :key(:char('y' | 'p' | 'n' | 'x'), :plain)
      expect shows(shown, [
        case.feature(question).wording[..],
        case.passage(question).text[..],
        "Does this",
      ])
    }

    expect folder.load_verdicts(".", desk.app.review.case).verdicts.list() == after.list()
  }
}

// She waits and presses a key, and a y may arrive along with it.
type Step { pause: u8, key: u8, has_yes: Bool }
type Steps = List<Step> where it.size <= 30

const pauses: List<Duration> = [0ms, 33ms, 100ms, 199ms, 205ms, 205ms, 1s, 1s]

test "a verdict key counts just when its question has been shown for a fifth of a second" (
  steps: Steps,
) {
  // `age` is the time since the question appeared, or since a key was dropped.
  var desk = Desk(), shown = desk.shown(), age = 0ms
  for step in steps {
    pause = pauses[step.pause % pauses.size]
    desk.wait(pause)
    age += pause

    before = desk.app.review.verdicts
    events = desk.session.active_events()
    event = events[step.key % events.size]
    desk.session.send_event(event)
    if step.has_yes { desk.session.send_keys("y") }
    judged = replace(edit shown, desk.shown())

    after = desk.app.review.verdicts
    for (question, _) in before.list() + after.list() {
      if before.get(question) == after.get(question) or event is :key(:char('u'), _) { continue }
      expect question == judged and age >= 200ms
    }

    gives_verdict = event is :key(:char('y' | 'p' | 'n'), :plain)
    if gives_verdict and judged is some(question) and age >= 205ms and not desk.session.has_quit() {
      expect after.get(question) is not none
    }

    is_dropped = (gives_verdict or event is :key(:char('x'), :plain)) and age <= 200ms
    if shown != judged or is_dropped or step.has_yes { age = 0ms }
  }
}

// --- Long wording and small windows ---

type Layout { columns: u8, rows: u8, feature_words: u8, passage_words: u8 }

// The feature runs from "Gel" to "omega", and the passage from "Not" to "zeta".
fn Layout.desk(self) -> Desk {
  feature = "Gel{" thickener".repeat(@feature_words)} omega"
  passage = "Not a gel thickener{" whatsoever".repeat(@passage_words)} zeta"
  desk_for(feature, passage, (Int(@columns), Int(@rows)))
}

test "a long feature doesn't push the passage off the screen" {
  feature = "glycerol{", and also a thickener".repeat(90)}"
  var desk = desk_for(feature, "No glycerol thickener.")
  shown = desk.press("")
  expect desk.press("y").contains("1.1 in D1: confirmed.")
  expect shown.contains("No glycerol thickener.")
}

test "whatever the window and the wording, a verdict counts just when its passage is in view" (
  layout: Layout,
) {
  var desk = layout.desk()
  shown = desk.press("")
  _ = desk.press("y")
  is_counted = not desk.app.review.verdicts.list().is_empty()
  expect is_counted == shown.contains("Not")
  if layout.columns >= 40 and layout.rows >= 12 { expect is_counted and shown.contains("Gel") }
}

test "however long they are, the feature and the passage can be read to their ends" (
  feature_words: u8,
  passage_words: u8,
) {
  var desk = Layout { columns: 60, rows: 20, feature_words, passage_words }.desk()
  var seen = desk.press("")
  for _ in 0..16 { seen += desk.press(page_down) }
  expect shows(seen, ["omega", "zeta", "Does this"])
}

test "a question that had no room waits its fifth of a second once it has" {
  var desk = Desk((80, 5))
  expect shows(desk.press("y"), ["too small", "wasn't counted"])
  desk.wait(1s)
  desk.session.resize((80, 24))
  expect desk.press("").contains("Does this")
  _ = desk.send("y")
  expect desk.app.review.verdicts.list().is_empty()
  expect desk.press("y").contains("1.1 in D2: confirmed.")
}

test "every screen can be drawn at any size" (columns: u8, rows: u8) {
  var desk = Desk((Int(columns), Int(rows)))
  for keys in ["r", down, "\r", "r", "1", "\r", "\x1b", "b", "\r", "c", down, "\r"] {
    _ = desk.press(keys)
  }
}

// --- The overview and the list of passages ---

test "the overview shows each document's coverage, and takes no verdicts" {
  var desk = Desk()
  screen = desk.press("yync{right}")
  expect line_with(screen, "Claim 1") == "Claim 1 0/2 [FULL?]"
  expect line_with(screen, "Claim 3") == "Claim 3, with all of claim 2 0/4 2/4"
  expect line_with(screen, "2.1") == "2.1 a pH of 5 to 6 ? ✗"
  expect shows(screen, ["D2 baker.txt", "Fully covered by D2 (unstated: 1.1)."])
  expect desk.press(down.repeat(3)).contains("D2 has no confirmed passage for 2.1.")
  _ = desk.press("ypnu")
  expect desk.app.review.verdicts.list().size == 3
  expect desk.press("c").contains("Does this passage disclose")
}

test "documents that don't fit are reached by moving right" {
  var desk = Desk((44, 24))
  expect line_with(desk.press("c"), "documents") == "1 of 2 documents D1"
  expect line_with(desk.press(right + right), "documents") == "1 of 2 documents D2"
}

test "she can find and confirm a passage that the word search missed" {
  var desk = Desk()
  expect desk.press("yyy").contains("2 of 3 claims")
  expect shows(desk.press("c{right}{down.repeat(6)}\r"), [
    "3.1 menthol",
    "D2 baker.txt · 5 passages",
  ])
  expect desk.press("zzz\r").contains("0 passages")
  expect desk.press("\x7f\x7f\x7fskin pepper").contains("1 passage ")
  expect shows(desk.press("\r"), ["Peppermint oil", "With a yes, D2 fully covers claim 3."])
  expect desk.press("y").contains("3 of 3 claims")
}

test "an earlier verdict can be changed or withdrawn" {
  var desk = Desk()
  expect desk.press("yyc{right}{down}\r").contains("(confirmed) It has 10 to 20 wt% glycerol.")
  expect desk.press("\r").contains("Your verdict so far: confirmed.")
  expect shows(desk.press("x"), ["verdict withdrawn", "0 of 3 claims"])
  expect desk.press("u").contains("1 of 3 claims")
  expect shows(desk.press("p"), ["only in part", "0 of 3 claims"])
}

test "Esc goes back to where she came from" {
  var desk = Desk()
  expect desk.press("b").contains("5 passages")
  expect desk.press("\x1b").contains("Does this passage disclose")
  expect desk.press("b{down}\r").contains("A rinse has")
  expect desk.press("\x1b").contains("It has 10 to 20")
  _ = desk.press("c{down}\r")
  expect desk.press("\x1b").contains("Claim 2, with all of claim 1")
}

// --- Choosing ranges ---

test "r takes her through each claimed range, and only y saves what she chose" {
  var desk = heating_desk()
  expect shows(desk.press("r"), ["Range 1 of 2: 60 to 80 °C", "▶ unstated", "Heating is at 70"])
  expect line_with(desk.press(down.repeat(3)), "▶") == "│ ▶ outside ┊ ┊ ● 90 °C │"
  expect shows(desk.press("{up}\r"), ["Range 2 of 2: 1 to 2 hours", "▶ unstated"])
  expect shows(desk.press("{down}\r"), ["relied on: 70 °C", "relied on: 3 hours"])
  expect desk.saved_choices() == ""
  _ = desk.press("y")
  expect desk.saved_choices() == "70 °C; 3 hours"
}

test "nothing is chosen for her, even where there's one bar" {
  var desk = desk_for("1 to 3 wt% betaine", "Betaine is 2 wt%.")
  expect desk.press("{each("", "r\r")}y").contains("confirmed") and desk.saved_choices() == ""
}

test "a confirmed passage reopens with its choices, which she can keep or change" {
  var desk = heating_desk()
  expect desk.press("r{down}\r1 h\ryc{down}\r\r")
    .contains("relied on: 1 h (entered by the examiner)")
  expect desk.press("r\r\r").contains("Your verdict so far: confirmed.")
  _ = desk.press("r{up}\r\ry")
  expect desk.saved_choices() == "1 h"
}

test "Esc abandons only what she chose since r" {
  var desk = heating_desk()
  _ = desk.press("r{down}\r\r")
  _ = desk.press("r{down}\r{down}{escape}")
  _ = desk.press("ccy")
  expect desk.saved_choices() == "70 °C"
}

test "x drops unsaved choices, and a save that fails doesn't" {
  var desk = heating_desk()
  screen = desk.press("r{down}\r\rx")
  expect screen.contains("Dropped") and not screen.contains("relied on")
  Fs.free_bytes = 0
  expect shows(desk.press("r{down}\r\ry"), ["Not saved", "relied on: 70 °C"])
}

test "a typed range is refused with the reason, until she corrects it or points elsewhere" {
  var desk = desk_for("a pH of 5 to 6", "The pH is 7.")
  (typed, reason) = each(
    ("quxypn", "No range can be read"),
    ("5.5 to 6", "Begin it with \"pH\""),
    ("pH 5 and pH 6", "more than one"),
    ("pH 5 with B3", "has a digit"),
  )
  expect shows(desk.press("r{typed}\r"), [reason, typed])
  expect desk.app.review.verdicts.list().is_empty() and not desk.session.has_quit()
  (keys, expected) = each(("\x15pH 5.5", "pH 5.5"), (up, "7"))
  _ = desk.press("{keys}\ry")
  expect desk.saved_choices() == expected
}

test "every one of many bars can be reached" {
  amounts = List.filled_by(30, at => "{at + 1} wt%")
  var desk = desk_for("1 to 3 wt% betaine", "Betaine is {amounts.join(", then ")}.")
  _ = desk.press("r")
  for amount in amounts {
    expect line_with(desk.press(down), "▶").contains(" {amount}")
  }
}

test "the passage can be scrolled while she chooses" {
  var desk = desk_for("1 to 3 wt% betaine", "Betaine{" whatsoever".repeat(200)} zeta")
  expect not desk.press("r").contains("zeta") and desk.press(page_down.repeat(3)).contains("zeta")
}

test "her choices are in view even if the passage fills the screen" {
  var desk = desk_for("1 to 3 wt% betaine at 20 °C", "Betaine{" whatsoever".repeat(200)} is 2 wt%.")
  expect desk.press("r{down}\r\r").contains("Chosen: 2 wt%; unstated. Only y saves that.")
}

test "a yes that comes with the last Enter is too soon" {
  var desk = desk_for("1 to 3 wt% betaine", "Betaine is 2 wt%.")
  desk.wait(1s)
  expect shows(desk.send("r{down}\ry"), ["wasn't counted", "relied on: 2 wt%"])
}

test "r says so if there's no claimed range" {
  var desk = desk_for("a gel", "A gel with 2 wt% oil.")
  expect shows(desk.press("r"), ["no claimed range", "Does this"])
}

const choosing_keys: List<Str> = [
  "r",
  "r{down}\r",
  "\r",
  down,
  up,
  "7 wt%",
  "\x15",
  escape,
  "y",
  "y",
  "p",
  "x",
  "u",
  "s",
  "b\r",
  "c",
]

test "whatever she presses, a yes saves just the choice that's marked on the screen" (
  picks: List<u8>,
) {
  var desk = Desk(), screen = desk.press("")
  for pick in picks.first_items(40) {
    keys = choosing_keys[pick % choosing_keys.size]
    (before, asked) = (desk.app.review.verdicts, desk.app.review.asked())
    shown = replace(edit screen, desk.press(keys))
    after = desk.app.review.verdicts
    is_yes = keys == "y" and shown.contains("Does this")
    if is_yes and asked is some(question) {
      expect after.choices(question).size == shown.count("relied on: ")
      expect after.choices(question).all(choice => shown.contains("relied on: {choice.words}"))
    }

    loaded = folder.load_verdicts(".", desk.app.review.case).verdicts
    for (question, _) in after.list() {
      choices = after.choices(question)
      expect choices == loaded.choices(question)
      expect choices.is_empty()
        or choices == before.choices(question)
        or keys == "u"
        or (is_yes and question == asked)
    }
  }
}

// --- Saving ---

test "a verdict that can't be saved isn't accepted, and can be given again" {
  var desk = Desk()
  Fs.free_bytes = 0
  expect shows(desk.press("y"), ["Not saved", "10 to 20 wt% glycerol"])
  expect desk.app.review.verdicts.list().is_empty()
  Fs.free_bytes = 1_000_000
  expect desk.press("y").contains("1.1 in D2: confirmed.")
}

// What she does, and what something else may do to verdicts.json meanwhile.
table Event | keys: Str {
  yes       | "y"
  no        | "n"
  withdraw  | "b\rx"
  undo      | "u"
  write     | "w"
  removed   | ""
  recopied  | ""
  replaced  | ""
  edited    | ""
}

fn on_disk(name: Str) -> List<u8>? { Fs.files.get(name).map(bytes => copy bytes) }

test "no key changes a file once verdicts.json holds something else, and each works otherwise" (
  events: [Event; 10],
) {
  var desk = Desk(), ours: List<u8>? = none
  theirs = `{"verdicts": [{"claim": "3", "feature": "menthol", "document": "baker.txt", `
    + `"passage": "Peppermint oil cools the skin.", "verdict": "discloses"}]}`
  for event in events {
    match event {
      :removed => _ = Fs.files.swap_remove("verdicts.json")
      :recopied => if ours is some(bytes) { Fs.files["verdicts.json"] = bytes }
      :replaced => Fs.files["verdicts.json"] = copy theirs.bytes
      // This keeps the file's size.
      :edited => if ours is some(bytes) {
        Fs.files["verdicts.json"] = bytes.replace("baker", "BAKER")
      }
      else => {}
    }

    (file, chart) = (on_disk("verdicts.json"), on_disk("chart.md"))
    before = desk.app.review.verdicts.list()
    is_asked = desk.app.review.asked() is not none
    if event == :withdraw and not is_asked { continue }

    screen = desk.press(event.keys)
    after = desk.app.review.verdicts.list()
    if file is not none and file != ours {
      expect (on_disk("verdicts.json"), on_disk("chart.md"), after) == (file, chart, before)
      if event == :write or (event is :yes | :no and is_asked) {
        expect screen.contains("verdicts.json has changed")
      }
    } else if not event.keys.is_empty() {
      expect not screen.contains("has changed")
      if event == :write { expect screen.contains("Wrote chart.md") }
      if after != before {
        expect folder.load_verdicts(".", desk.app.review.case).verdicts.list() == after
      }

      if on_disk("verdicts.json") != file { ours = on_disk("verdicts.json") }
    }
  }
}
