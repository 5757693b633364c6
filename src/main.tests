// These tests run the real main on a simulated machine.
import json { Json }
import tasks
import extra/tui
import server/scenarios {
  HostProcess, becomes_true, main_host, read_file, run_command, start_command, write_file,
}
import ./samples
import ./screens { down, up }
import ./verdicts_file

// --- Cases ---

// The documents are a.txt and b.txt, and each of their passages is a paragraph. There's always a
// hidden file beside them, which has to be ignored.
fn with_case(claims: Str, documents: [List<Str>], scene: fn()) {
  var files: List<(Text, Text)> = [
    ("case/claims.txt", claims),
    ("case/documents/.DS_Store", "\x00"),
  ]
  for at, passages in documents {
    files.push(("case/documents/{["a", "b"][at]}.txt", passages.join("\n\n")))
  }

  scenarios.run(main, autostart: false, files: files.map(file => (file.0[..], file.1.bytes)), scene)
}

const gel_documents: List<List<Str>> = [[samples.abel], [samples.baker]]

const gel_and_pump = "Claim 1\n- a gel\n- a pump"

const dispenser = "Claim 1\n- a gel\nClaim 2 depends on 1\n- 1 to 3 wt% betaine\n"
  + "Claim 3\n- a pump\n- a nozzle\nClaim 4 depends on 3\n- a valve"

fn with_dispenser(claims: Str, scene: fn()) {
  with_case(claims, [["A gel.", "It has 2 wt% betaine.", "A pump.", "A valve."]], scene)
}

fn with_three_parts(scene: fn()) {
  claims = "Claim 1\n- a gel\nClaim 2\n- a pump\nClaim 3\n- a valve"
  with_case(claims, [["A gel.", "A pump.", "A valve."]], scene)
}

// Starts a sitting in which the shampoo's three features have plain yeses.
fn with_shampoo(is_saved_earlier: Bool, scene: fn(HostProcess)) {
  claims = "Claim 1\n- a shampoo\n- 1 to 3 wt% betaine\nClaim 2 depends on 1\n- a pH of 5.5 to 6.5"
  example = "It has 11 wt% SLES, 2.5 wt% betaine and 1 wt% zinc."
  saved = `{"verdicts": [{"claim": "1", "feature": "a shampoo", "document": "a.txt", `
    + `"passage": "A shampoo.", "verdict": "discloses"}, `
    + `{"claim": "1", "feature": "1 to 3 wt% betaine", "document": "a.txt", `
    + `"passage": "`
    + example
    + `", "verdict": "discloses"}, `
    + `{"claim": "2", "feature": "a pH of 5.5 to 6.5", "document": "a.txt", `
    + `"passage": "The pH is 6.5 to 8.", "verdict": "discloses"}]}`
  with_case(claims, [["A shampoo.", example, "The pH is 6.5 to 8."]], () => {
    if is_saved_earlier { write_file("case/verdicts.json", saved) }
    program = start("of 2 claims")
    if not is_saved_earlier { press(program, ["y", "y", "y"]) }
    scene(program)
  })
}

// --- Running the program ---

const time_to_read = 300ms

// A test that has resized the window gives its size.
fn screen(program: HostProcess, columns: Int = 80, rows: Int = 24) -> Text {
  var pane = tui.Pane.new(columns, rows, 0)
  _ = pane.push(program.terminal_output().bytes)
  pane.frame(0).text()
}

// Types each run of keys at once, with time to read before it. Then it waits just `until` the
// screen shows that text, or with none, for as long again.
fn press(program: HostProcess, runs: [Text], until: Str? = none) {
  for keys in runs {
    _ = tasks.sleep(time_to_read)
    program.type_text(keys)
  }

  if until is some(text) {
    expect becomes_true(1s, () => screen(program).contains(text))
  } else {
    _ = tasks.sleep(time_to_read)
  }
}

fn start(expected: Str) -> HostProcess {
  program = start_command("case", has_terminal: true)
  press(program, [], until: expected)
  program
}

// Runs the program where it has to refuse, and returns what it says.
fn refusal(arguments: Str) -> Text {
  outcome = run_command(arguments)
  expect outcome.exit_code == 1
  outcome.stderr
}

fn kill(program: HostProcess) {
  program.signal(:kill)
  _ = program.wait_for_exit(1s)
}

fn quit(program: HostProcess) {
  press(program, ["q"])
  expect program.wait_for_exit(1s) == 0
}

// Calls up a passage of D1 from the chart on the screen, where its feature is on this row.
fn reopen(program: HostProcess, row: Int, search: Str) {
  press(program, ["c{up.repeat(9)}{down.repeat(row)}\r{search}\r"])
}

// Chooses a bar for each claimed range, counting from 1, and then says yes.
fn confirm_with(program: HostProcess, bars: [Int]) {
  press(program, ["r" + bars.map(bar => "{up.repeat(9)}{down.repeat(bar)}\r").join(""), "y"])
}

fn choose_for_shampoo(program: HostProcess) {
  reopen(program, 2, "betaine")
  confirm_with(program, [2])
  reopen(program, 4, "pH")
  confirm_with(program, [1])
}

// --- Reading its files ---

data SavedFile { verdicts: List<verdicts_file.Record> }
SavedFile is Json

fn saved_verdicts() -> Text {
  file = json.decode<SavedFile>(read_file("case/verdicts.json") else "")
  file.verdicts.map(record => "{record.feature}: {record.verdict.name}").join(", ")
}

fn remove_verdicts() {
  main_host().edit_disk((edit disk) => { _ = disk.files.swap_remove("case/verdicts.json") })
}

fn file_names() -> List<Text> {
  var names = List<Text>()
  main_host().edit_disk((edit disk) => { names = disk.files.keys().sorted() })
  names
}

fn written_chart(program: HostProcess) -> Text {
  press(program, ["w"])
  read_file("case/chart.md") else panic("w writes the chart")
}

// The second cell of each of the chart's rows that begins in this way.
fn cells(program: HostProcess, start: Str) -> List<Text> {
  written_chart(program)
    .lines()
    .filter(line => line.starts_with(start) and line[start.size].is_digit())
    .map(line => Text(line.split('|').list()[2].trim()))
}

fn claim_findings(program: HostProcess) -> List<Text> { cells(program, "| Claim ") }

fn is_graded(program: HostProcess, grades: [Str]) -> Bool {
  claim_findings(program) == grades.map(grade => "Fully covered by D1 ({grade})")
}

fn listed_ranges(program: HostProcess) -> List<Text> {
  written_chart(program)
    .lines()
    .filter_map(line => line.strip_prefix("- “").map(rest => Text(rest)))
}

fn unfound_names(chart: Str) -> List<Text> {
  chart.lines()
    .filter(line => line.starts_with("- ") and line[2].is_digit())
    .map(line => Text(line[2..].cut(' ').0))
}

fn expect_shampoo_is_chosen(program: HostProcess) {
  expect is_graded(program, ["within", "overlapping: 2.1"])
  expect cells(program, "| ") == ["confirmed", "confirmed (within)", "confirmed (overlapping)"]
  expect listed_ranges(program) == [
    "2.5 wt% betaine” is contained in the claimed 1 to 3 wt% — relied on",
    "6.5 to 8” shares only an end point with the claimed 5.5 to 6.5 — relied on",
  ]
}

// --- Opening a case, and leaving it ---

test "q quits, and Ctrl-C isn't a success" with scenarios {
  with_case(
    samples.claims_text,
    gel_documents,
    () => for (key, exit_code) in [("q", 0), ("\x03", 130)] {
      program = start("5 to 15 wt% glycerol")
      program.type_text(key)
      expect program.wait_for_exit(1s) == exit_code
    },
  )
}

test "it takes one folder, no more and no less" with scenarios {
  with_three_parts(() => { expect run_command(each("", "case case")).exit_code == 2 })
}

test "a case whose only document is hidden is refused, and no file is written" with scenarios {
  with_case("Claim 1\n- a gel", [], () => {
    before = file_names()
    expect refusal("case") == "claimchart: the folder documents has no documents in it\n"
    expect file_names() == before
  })
}

test "a sitting with nothing to undo says so, and ends by saying where the chart is"
    with scenarios {
  with_case("Claim 1\n- a gel", [["A gel."]], () => {
    program = start_command("case/", has_terminal: true)
    press(program, ["u"], until: "Nothing to undo in this sitting.")
    quit(program)
    expect program.terminal_output().contains("The chart is in case/chart.md")
  })
}

test "it says why it can't start" with scenarios {
  with_case(samples.claims_text, gel_documents, () => {
    expect refusal("case").starts_with("claimchart: can't use the terminal")
    expect refusal("other").contains("no such file or folder")
    write_file("case/claims.txt", "Claim 1\n- water\nClaim 2\n")
    expect refusal("case")
      == "claimchart: claims.txt, line 3: this claim has no features of its own\n"
  })
}

test "a document that can't be read is never passed over" with scenarios {
  with_case(samples.claims_text, gel_documents, () => {
    for contents in ["%PDF-1.7", "A\x00 \x00g\x00e\x00l\x00"] {
      write_file("case/documents/cole", contents)
      expect refusal("case") == "claimchart: cole isn't plain text. Save it as text, in UTF-8\n"
    }

    write_file("case/documents/cole", "\n")
    expect refusal("case") == "claimchart: cole has no text in it\n"
  })
}

test "a second copy can't open a case that's being worked on" with scenarios {
  with_case(samples.claims_text, gel_documents, () => {
    first = start("glycerol")
    press(first, ["y"], until: "confirmed")
    expect refusal("case") == "claimchart: this case is already open in another window\n"
    press(first, ["y"], until: "1 of 3 claims")
  })
}

test "a claim that leaves out the one it mentions is refused, and mending it loses no verdict"
    with scenarios {
  claims = "Claim 1\n- 2 wt% xanthan\nClaim 2\n- the gel of claim 1, with glycerol\n"
  saved = `{"verdicts": [{"claim": "2", "feature": "the gel of claim 1, with glycerol", `
    + `"document": "a.txt", "passage": "The gel has glycerol.", "verdict": "discloses"}]}`
  with_case(claims, [["The gel has glycerol."]], () => {
    write_file("case/verdicts.json", saved)
    write_file("case/chart.md", "An earlier chart")
    message = refusal("case")
    expect message.starts_with("claimchart: claims.txt, line 4: ")
    expect message.contains("\"depends on\"") and message.contains("write out the part")
    expect read_file("case/verdicts.json") == saved
    expect read_file("case/chart.md") == "An earlier chart"

    write_file("case/claims.txt", claims.replace("Claim 2", "Claim 2 depends on 1"))
    program = start("0 of 2 claims")
    press(program, ["w"], until: "Wrote chart.md")
    expect read_file("case/chart.md")
        ?.contains("| Claim 2, with all of claim 1 | Not covered: 1.1 unfound | 1/2 |")
      == true
  })
}

// --- Verdict keys ---

const four_features = "Claim 1\n- a gel\n- glycerol\n- xanthan\n- water"

const four_passages: List<Str> = [
  "A gel.",
  "No glycerol is used.",
  "Xanthan is avoided.",
  "It is free of water.",
]

test "keys that are typed ahead confirm nothing that she hasn't seen" with scenarios {
  with_case(four_features, [four_passages], () => {
    program = start("A gel.")
    _ = tasks.sleep(1s)
    program.type_text("yyyy")
    _ = tasks.sleep(1s)
    expect saved_verdicts() == "a gel: discloses"
    expect screen(program).contains("No glycerol") and screen(program).contains("wasn't counted")
    press(program, ["n"], until: "rejected")
    expect saved_verdicts() == "a gel: discloses, glycerol: does_not"
  })
}

test "a held key gives one verdict, and presses that are apart give one each" with scenarios {
  (presses, gap, expected) = each((60, 1s / 30, 1), (4, 500ms, 4))
  with_case(four_features, [four_passages], () => {
    program = start("A gel.")
    _ = tasks.sleep(1s)
    for _ in 0..presses {
      program.type_text("y")
      _ = tasks.sleep(gap)
    }

    _ = tasks.sleep(1s)
    expect saved_verdicts().count("discloses") == expected
  })
}

// --- The order of questions ---

// Three letters that are different for each number below 26³.
fn letters(number: Int) -> Text {
  [676, 26, 1].map(place => "{Char(u8(97 + number / place % 26))}").join("")
}

test "the passages with ranges are asked about first, after any number of mentions" with scenarios {
  count = each(20, 700)
  texts = List.filled_by(count, at => "Glycerol is useful in product X{letters(at)}.")
    + ["The gel has 12 to 20 wt% glycerol.", "The gel has 10 wt% glycerol."]
  paragraphs = List.filled_by(texts.size, at => "[{(at + 1).zero_pad(4)}] {texts[at]}")
  with_case("Claim 1\n- 8 to 14 wt% glycerol", [paragraphs.map(text => text[..])], () => {
    program = start("1 question waiting")
    for number in [count + 2, count + 1, 1, 2, 3] {
      expect screen(program).contains("a.txt · [{number.zero_pad(4)}]")
      press(program, ["n"])
    }

    expect screen(program).contains("0 questions waiting")
  })
}

// Starts a sitting with the overlapping passage on the screen.
fn with_later_example(scene: fn(HostProcess)) {
  documents: List<List<Str>> = [
    ["Betaine is 2 to 6 wt%.", "Example 1 has 2.5 wt% betaine.", "Xanthan is used."],
    ["It has 0.5 to 5 wt% betaine."],
  ]
  with_case("Claim 1\n- 1 to 3 wt% betaine\nClaim 2\n- xanthan", documents, () => {
    program = start("Example 1")
    press(program, ["b2 to 6\r"])
    expect screen(program).contains("Betaine is 2 to 6 wt%.")
    scene(program)
  })
}

test "after an overlap, a later example is asked about last" with scenarios {
  with_later_example(program => {
    confirm_with(program, [1])
    expect screen(program).contains("3 questions waiting")
      and screen(program).contains("Xanthan is")
    press(program, ["y"], until: "It has 0.5 to 5 wt% betaine.")
    confirm_with(program, [1])
    expect screen(program).contains("Example 1 has")
      and screen(program).contains("so far: overlapping")
    confirm_with(program, [1])
    expect claim_findings(program)
      == ["Fully covered by D1 (within), and by D2 (overlapping: 1.1)", "Fully covered by D1"]
  })
}

test "after a plain yes, a later example isn't asked about" with scenarios {
  with_later_example(program => press(program, ["y"], until: "2 questions waiting"))
}

test "a skipped question waits in the queue, and skipping saves no verdict" with scenarios {
  with_case(gel_and_pump, [["A gel.", "A pump."]], () => {
    program = start("A gel.")
    program.resize(80, 45)
    press(program, ["s"])
    (question, some(next)) = screen(program, rows: 45).cut_text("Next in the queue")
      else panic("a tall window shows the queue")
    expect question.contains("A pump.") and next.contains("(skipped) a gel")
    quit(program)
    expect read_file("case/chart.md") is not none and read_file("case/verdicts.json") is none
  })
}

// --- Saved verdicts ---

test "a verdict on the screen survives a kill, and the next run goes on from it" with scenarios {
  with_case(samples.claims_text, gel_documents, () => {
    first = start("glycerol")
    press(first, ["y"], until: "confirmed")
    kill(first)
    press(start("Xanthan thickens"), ["y"], until: "1 of 3 claims")
  })
}

test "damaged verdicts are left alone" with scenarios {
  with_case(samples.claims_text, gel_documents, () => {
    write_file("case/verdicts.json", "\{\"verdicts\": [")
    expect refusal("case").starts_with("claimchart: verdicts.json is damaged")
    expect read_file("case/verdicts.json") == "\{\"verdicts\": ["
  })
}

test "an amended feature is asked about afresh" with scenarios {
  with_case(samples.claims_text, gel_documents, () => {
    first = start("glycerol")
    press(first, ["y", "y"], until: "1 of 3 claims")
    first.type_text("q")
    _ = first.wait_for_exit(1s)
    write_file("case/claims.txt", samples.claims_text.replace("5 to 15", "5 to 9"))
    second = start("Not counted: 1 saved verdict")
    expect screen(second).contains("0 of 3 claims") and screen(second).contains("5 to 9 wt%")
  })
}

test "a verdict that was set aside outlasts later sittings, and counts when its words are back"
    with scenarios {
  with_case(samples.claims_text, gel_documents, () => {
    amended = samples.claims_text.replace("5 to 15", "5 to 9")
    sittings: List<(Str, Str, List<Text>, Str)> = [
      (samples.claims_text, "0 of 3 claims", ["y", "y"], "1 of 3 claims"),
      (amended, "Not counted: 1 saved verdict", ["n"], "rejected"),
      (samples.claims_text, "Not counted: 1 saved verdict", ["y"], "2 of 3 claims"),
    ]
    for (claims, at_first, keys, at_last) in sittings {
      write_file("case/claims.txt", claims)
      program = start(at_first)
      press(program, keys, until: at_last)
      kill(program)
    }
  })
}

test "verdicts that are copied in during a sitting are left alone, and so is the chart"
    with scenarios {
  with_three_parts(() => {
    first = start("A gel.")
    press(first, ["y", "y", "y"], until: "3 of 3 claims")
    quit(first)
    (saved, chart) = (read_file("case/verdicts.json") else "", read_file("case/chart.md"))
    remove_verdicts()

    second = start("0 of 3 claims")
    write_file("case/verdicts.json", saved)
    press(second, ["n"], until: "Not saved: verdicts.json has changed. Quit and reopen the case.")
    press(second, ["w"], until: "The chart isn't written: verdicts.json has changed.")
    press(second, [each("q", "\x03")])
    expect second.wait_for_exit(1s) == 1
    expect second.terminal_output().contains("claimchart: The chart isn't written")
    expect (read_file("case/verdicts.json"), read_file("case/chart.md")) == (some(saved), chart)
    _ = start("3 of 3 claims fully covered")
  })
}

test "verdicts are still saved if their file has gone, or is an identical copy" with scenarios {
  with_three_parts(() => {
    program = start("A gel.")
    press(program, ["y"], until: "1 of 3 claims")
    saved = read_file("case/verdicts.json") else ""
    remove_verdicts()
    expect read_file("case/verdicts.json") is none
    if each(false, true) { write_file("case/verdicts.json", saved) }
    press(program, ["y"], until: "2 of 3 claims")
    expect saved_verdicts() == "a gel: discloses, a pump: discloses"
    quit(program)
  })
}

test "nothing is saved while a folder is in the place of verdicts.json" with scenarios {
  with_case("Claim 1\n- a gel", [["A gel."]], () => {
    program = start("A gel.")
    main_host().edit_disk((edit disk) => { disk.folders["case/verdicts.json"] = true })
    press(program, ["y"], until: "Not saved, so try again:")
    press(program, ["w"], until: "The chart isn't written:")
    main_host().edit_disk((edit disk) => { _ = disk.folders.swap_remove("case/verdicts.json") })
    press(program, ["y"], until: "1.1 in D1: confirmed.")
    expect saved_verdicts() == "a gel: discloses"
  })
}

test "a file that has one verdict twice is damaged" with scenarios {
  with_case("Claim 1\n- a gel", [["A gel."]], () => {
    program = start("A gel.")
    press(program, ["y"], until: "confirmed")
    quit(program)
    saved = json.decode<SavedFile>(read_file("case/verdicts.json") else "").verdicts
    write_file("case/verdicts.json", json.encode(SavedFile { verdicts: saved + saved }))
    expect refusal("case")
      == "claimchart: verdicts.json is damaged: verdict 2 repeats an earlier question\n"
  })
}

// --- The chart ---

test "the chart is written on w, and however the sitting ends" with scenarios {
  with_case(samples.claims_text, gel_documents, () => {
    program = start("glycerol")
    press(program, ["y", "w"], until: "Wrote chart.md")
    expect read_file("case/chart.md")?.contains("Not covered: 1.2 unfound") == true
    press(program, ["y"], until: "1 of 3 claims")
    match each(0..4) {
      0 => program.type_text("q")
      1 => program.type_text("\x03")
      2 => program.signal(:term)
      else => program.signal(:hup)
    }

    expect program.wait_for_exit(10s) is not none
    expect read_file("case/chart.md")?.contains("| Claim 1 | Fully covered by D2 (unstated: 1.1) |")
      == true
  })
}

test "a chart that can't be written is a failure" with scenarios {
  with_case(samples.claims_text, gel_documents, () => {
    write_file("case/chart.md/in-the-way", "")
    program = start("glycerol")
    press(program, ["w"], until: "but the chart isn't")
    program.type_text("q")
    expect program.wait_for_exit(1s) == 1
  })
}

test "the chart quotes the whole of a unit" with scenarios {
  claims = "Claim 1\n- a hardness of 40 to 60 Shore A"
  with_case(claims, [["The hardness is 50 Shore A after curing."]], () => {
    program = start("The hardness is")
    confirm_with(program, [1])
    expect is_graded(program, ["within"])
    expect listed_ranges(program)
      == ["50 Shore A after curing” is contained in the claimed 40 to 60 Shore A — relied on"]
  })
}

test "a feature that's disclosed only in part is unfound, and the chart says by what"
    with scenarios {
  with_case(gel_and_pump, [["A gel.", "A sprayer."]], () => {
    program = start("A gel.")
    expect screens.words(screen(program))
      .contains("This can't complete a claim yet: D1 has no likely passage for another feature.")
    press(program, ["p"])
    reopen(program, 2, "sprayer")
    expect screen(program).contains("A sprayer.")
    expect screen(program).contains("You chose this passage yourself.")
    quit(program)
    expect read_file("case/chart.md")
        ?.contains("- 1.1 a gel\n  - Needed by claim 1. Disclosed only in part by D1.\n")
      == true
  })
}

// --- Choices and grades ---

test "plain yeses are unstated until she chooses, and her choices survive a kill" with scenarios {
  with_shampoo(each(false, true), program => {
    expect is_graded(program, ["unstated: 1.2", "unstated: 1.2, 2.1"])
    expect listed_ranges(program).count(line => line.ends_with("claimed 1 to 3 wt%")) == 3
    choose_for_shampoo(program)
    expect_shampoo_is_chosen(program)
    kill(program)
    expect_shampoo_is_chosen(start("2 of 2 claims"))
  })
}

test "a choice changes only with a yes, and undo brings it back" with scenarios {
  with_shampoo(false, first => {
    choose_for_shampoo(first)
    before = (read_file("case/verdicts.json"), some(written_chart(first)))
    reopen(first, 2, "betaine")
    press(first, ["r{up}\r"])
    expect screen(first).contains("relied on: 11 wt% SLES")
    quit(first)
    expect (read_file("case/verdicts.json"), read_file("case/chart.md")) == before

    second = start("2 of 2 claims")
    reopen(second, 2, "betaine")
    confirm_with(second, [1])
    expect is_graded(second, ["outside: 1.2", "outside: 1.2"])
    press(second, ["u"])
    expect_shampoo_is_chosen(second)
    press(second, ["n"])
    expect claim_findings(second) == ["Not covered: 1.2 unfound", "Not covered: 1.2 unfound"]
    press(second, ["u"])
    expect_shampoo_is_chosen(second)
  })
}

test "she can type a table's value" with scenarios {
  (typed, grade) = each(
    ("15000 ppm by weight", "within"),
    ("1.5 to 2.0001 wt%", "overlapping: 1.1"),
    ("20001 ppm by weight", "outside: 1.1"),
  )
  with_case("Claim 1\n- 0.5 to 2 wt% zinc", [["Amounts in wt%\nZinc | 1.5 | 2.5"]], () => {
    program = start("No number in the passage")
    press(program, ["r"])
    refused: List<(Str, Str)> = [
      ("1.5", "No range can be read"),
      ("1.5 mol%", "can't be compared"),
      ("1.5 wt% and 2.5 wt%", "more than one range"),
    ]
    for (text, reason) in refused {
      press(program, ["{text}\r"])
      expect screen(program).contains(reason)
      press(program, ["\x7f".repeat(text.size)])
    }

    press(program, typed.char_list().map(key => "{key}") + ["\r"], until: "relied on: {typed}")
    expect read_file("case/verdicts.json") is none
    press(program, ["y"])
    expect is_graded(program, [grade])
    [line] = listed_ranges(program) else panic("one range is listed")
    expect line.starts_with(typed) and line.ends_with("relied on, as entered by the examiner")
  })
}

test "ranges in different passages don't add up to within" with scenarios {
  (first, second) =
    ("Heating is at 70 °C for 3 hours.", "Heating is at 50 to 65 °C for 90 minutes.")
  with_case("Claim 1\n- heating at 60 to 80 °C for 1 to 2 hours", [[first, second]], () => {
    program = start(first)
    confirm_with(program, [1, 1])
    expect is_graded(program, ["outside: 1.1"]) and screen(program).contains(second)
    confirm_with(program, [1, 1])
    expect is_graded(program, ["overlapping: 1.1"])
  })
}

test "an amount that's above a claimed \"or more\" is within it" with scenarios {
  claims = "Claim 1\n- 10 wt% or more poly(vinyl alcohol)"
  with_case(claims, [["The film has 20 wt% poly(vinyl alcohol)."]], () => {
    program = start("The film has")
    confirm_with(program, [1])
    expect is_graded(program, ["within"])
  })
}

test "a feature with a limit on each of two ingredients has two claimed ranges" with scenarios {
  claims = "Claim 1\n- at least 10 wt% silicon and at most 12 wt% silicon carbide"
  with_case(claims, [["It has 11 wt% silicon and 40 wt% silicon carbide."]], () => {
    program = start("It has 11 wt%")
    press(program, ["r"], until: "Range 1 of 2")
    press(program, ["{down}\r{down}{down}\r", "y"])
    expect is_graded(program, ["outside: 1.1"])
  })
}

test "bars come in groups of four, and a chosen one keeps its warnings in the chart"
    with scenarios {
  passage = "Glycerol is 2 wt%, then 4 wt%, then 6 wt%, then 8 wt%, then about 10%, then 16 wt%."
  with_case("Claim 1\n- 8 to 14 wt% glycerol", [[passage]], () => {
    program = start("Glycerol is")
    program.resize(130, 45)
    press(program, [])
    panel = screen(program, 130, 45).cut_text("Ranges").1 else panic("the feature has a range")
    rows = screens.lines(panel)[1..10]
    expect rows[..8].map(row => Text(row.cut(' ').0))
      == ["claimed", "outside", "outside", "outside", "inside", "claimed", "inside", "outside"]
    expect rows[8]
      == `Careful: "about" is taken as exact; only one side says by weight, volume or moles.`

    press(program, ["r"])
    expect screen(program, 130, 45).contains("Bars 1 to 4 of 6")
    press(program, [down.repeat(5)])
    expect screen(program, 130, 45).contains("Bars 5 to 6 of 6")
    press(program, ["\r", "y"])
    expect is_graded(program, ["within"])
    expect listed_ranges(program) == [
      `about 10%” is contained in the claimed 8 to 14 wt% ("about" is taken as exact) `
        + "(only one side says by weight, volume or moles) — relied on",
    ]
  })
}

// --- Claimed ranges ---

// Ends the sitting, and begins another with this line added to the claims.
fn restart_with_ranges(program: HostProcess, claims: Str, ranges: Str) -> HostProcess {
  kill(program)
  write_file("case/claims.txt", "{claims}\n  range: {ranges}")
  start("1 of 1 claim")
}

test "a choice counts only while its claimed range has the same words" with scenarios {
  claims = "Claim 1\n- a gel with a maximum water content of 2 wt%"
  with_case(claims, [["The gel has a water content of 1 wt%."]], () => {
    var program = start("\"range:\" line")
    press(program, ["y"])
    expect is_graded(program, ["unstated: 1.1"])
    program = restart_with_ranges(program, claims, "at most 2 wt%")
    expect is_graded(program, ["unstated: 1.1"])
    reopen(program, 1, "")
    confirm_with(program, [1])
    expect is_graded(program, ["within"])
    program = restart_with_ranges(program, claims, "at most 0.5 wt%")
    expect is_graded(program, ["unstated: 1.1"])

    // It's kept even if she chooses for the new range meanwhile.
    if each(false, true) {
      reopen(program, 1, "")
      confirm_with(program, [1])
      expect is_graded(program, ["outside: 1.1"])
    }

    program = restart_with_ranges(program, claims, "at most 2 wt%")
    expect is_graded(program, ["within"])
    kill(program)
    write_file("case/claims.txt", "{claims}\n  range: some")
    expect refusal("case").starts_with("claimchart: claims.txt, line 3: ")
  })
}

test "a feature with a stray digit is unstated until it has a line of ranges" with scenarios {
  claims = "Claim 1\n- 5 to 10 wt% glycerol and vitamin B3"
  with_case(claims, [["It has 7 wt% glycerol and vitamin B3."]], () => {
    var program = start("\"range:\" line")
    confirm_with(program, [1])
    expect is_graded(program, ["unstated: 1.1"])
    program = restart_with_ranges(program, claims, "5 to 10 wt%")
    reopen(program, 1, "")
    confirm_with(program, [1])
    expect is_graded(program, ["within"])
    expect claim_findings(restart_with_ranges(program, claims, "none")) == ["Fully covered by D1"]
  })
}

test "the numbers in a mention of claims give no grade" with scenarios {
  claims = "Claim 1\n- a gel\nClaim 2\n- a paste\nClaim 3/1 depends on 1\n"
    + "- the product of claim 1 or claim 2, with oil"
  with_case(claims, [["A gel.", "The product has oil."]], () => {
    program = start("A gel.")
    press(program, ["y", "y"])
    expect claim_findings(program)[2] == "Fully covered by D1"
    kill(program)
    write_file("case/claims.txt", claims.replace(" or ", " and "))
    expect refusal("case").starts_with("claimchart: claims.txt, line 6: ")
  })
}

// --- Withdrawn claims ---

test "it refuses a misplaced mark, a withdrawn claim's mistake, and a mark on every claim"
    with scenarios {
  (claims, reason) = each(
    (samples.marked(dispenser, ["1", "2", "3", "4"]), "every claim is withdrawn"),
    (dispenser.replace("Claim 4", "Claim 4 withdrawn"), "line 8: "),
    (dispenser.replace("on 3", "on 3 (withdrawn)"), "line 8: "),
    (samples.marked(dispenser, ["4"]) + "\n  range: some", "line 10: "),
  )
  with_dispenser(claims, () => { expect refusal("case").contains(reason) })
}

test "no question comes first for a withdrawn claim's sake, or is said to cover it" with scenarios {
  claims =
    "Claim 1\n- a gel\nClaim 2 depends on 1\n- a dye\nClaim 3\n- a pump\n- a nozzle\n- a valve"
  with_case(claims, [["A gel.", "A pump.", "A nozzle.", "A valve."], ["A gel.", "A dye."]], () => {
    first = start("of 3 claims")
    reopen(first, 1, "gel")
    press(first, ["y"], until: "5 questions waiting")
    expect screen(first).contains("D2 b.txt")
    quit(first)

    write_file("case/claims.txt", samples.marked(claims, ["2"]))
    second = start("4 questions waiting")
    for _ in 0..3 {
      expect screen(second).contains("Feature 3.") and screen(second).contains("D1 a.txt")
      press(second, ["y"])
    }

    expect screen(second).contains("With a yes, D2 fully covers claim 1.")
    press(second, ["y"], until: "1.1 in D2: confirmed. It now fully covers claim 1.")
    expect screen(second).contains("0 questions waiting")
  })
}

test "withdrawn claims keep their rows, and take up no other room" with scenarios {
  claims = samples.marked(dispenser, ["3"]).replace("Claim 4", "Claim 4 (Withdrawn)")
  with_dispenser(claims, () => {
    program = start("0 of 2 claims fully covered")
    expect screen(program).contains("2 questions waiting") and screen(program).contains("A gel.")
    press(program, ["y"], until: "It has 2 wt% betaine.")
    press(program, ["y"], until: "2 of 2 claims fully covered")
    expect screen(program).contains("0 questions waiting")

    findings: List<Text> = [
      "Fully covered by D1",
      "Fully covered by D1 (unstated: 2.1)",
      "Withdrawn",
      "Withdrawn",
    ]
    chart = written_chart(program)
    expect claim_findings(program) == findings
    expect chart.contains("\n| Claim 3 | Withdrawn |  |\n")
    expect chart.contains("## What remains unfound\n\nEach feature is confirmed in some document.")
    expect chart.contains("## D1 a.txt\n\nFully covers claims 1 and 2.\n")

    press(program, ["c"])
    expect screens.lines(screen(program))[6..9] == ["Claim 3", "Claim 4, with all of claim 3", ""]
    for at, steps in [0, 2, 2, 1] {
      press(program, [down.repeat(steps)])
      expect screens.lines(screen(program)).has("{findings[at]}.")
    }

    for word in ["pump", "nozzle", "valve"] {
      expect not chart.contains(word) and not screen(program).contains(word)
    }
  })
}

test "a withdrawn claim neither inherits nor needs a feature" with scenarios {
  with_dispenser(samples.marked(dispenser, ["2"]), () => {
    program = start("0 of 3 claims fully covered")
    expect screen(program).contains("3 questions waiting") and screen(program).contains("A gel.")
    expect not screen(program).contains("inherited")
    quit(program)
    chart = read_file("case/chart.md") else panic("quitting writes the chart")
    expect unfound_names(chart) == ["1.1", "3.1", "3.2", "4.1"]
    expect chart.contains("- 1.1 a gel\n  - Needed by claim 1. ")
  })
}

test "verdicts and choices outlast a sitting in which their claim is withdrawn" with scenarios {
  with_dispenser(dispenser, () => {
    first = start("A gel.")
    press(first, ["y"], until: "It has 2 wt% betaine.")
    confirm_with(first, [1])
    quit(first)

    write_file("case/claims.txt", samples.marked(dispenser, ["2"]))
    second = start("1 of 3 claims fully covered")
    expect not screen(second).contains("Not counted")
    chart = written_chart(second)
    expect not chart.contains("betaine") and not chart.contains("aren't counted")
    expect chart.contains("Fully covers claim 1.")
    expect screen(second).contains("A pump.")
    press(second, ["y"], until: "3.1 in D1: confirmed.")
    kill(second)

    write_file("case/claims.txt", dispenser)
    third = start("2 of 4 claims fully covered")
    expect screen(third).contains("1 question waiting")
    expect claim_findings(third)[1] == "Fully covered by D1 (within)"
    expect listed_ranges(third)
      == ["2 wt% betaine” is contained in the claimed 1 to 3 wt% — relied on"]
    expect written_chart(third).contains("| 3.1 a pump | confirmed |")
  })
}

test "a pending claim still needs all that it inherits from a withdrawn one" with scenarios {
  with_dispenser(samples.marked(dispenser, ["1", "2", "3"]), () => {
    program = start("0 of 1 claim fully covered")
    expect screen(program).contains("2 questions waiting")
    expect screen(program).contains("Feature 3.1 · inherited by claim 4")
    press(program, ["y", "y"])
    expect claim_findings(program)[2..] == ["Withdrawn", "Not covered: 3.2 unfound"]
    expect unfound_names(written_chart(program)) == ["3.2"]
    expect written_chart(program).contains("- 3.2 a nozzle\n  - Needed by claim 4. ")

    reopen(program, 4, "pump")
    press(program, ["y"], until: "3.2 in D1: confirmed. It now fully covers claim 4.")
    expect claim_findings(program)[2..] == ["Withdrawn", "Fully covered by D1"]
    expect written_chart(program).contains("Fully covers claim 4.\n\n### 3.1 a pump")
  })
}

test "an amended claim's old verdict is warned of only while it matters, and is kept meanwhile"
    with scenarios {
  with_dispenser(dispenser, () => {
    var program = start("A gel.")
    reopen(program, 5, "pump")
    press(program, ["y"], until: "3.1 in D1: confirmed.")

    amended = dispenser.replace("a pump", "a hand pump")
    sittings: List<(Text, Bool)> = [
      (samples.marked(amended, ["3", "4"]), false),
      (samples.marked(amended, ["3"]), true),
      (amended, true),
      (dispenser, false),
    ]
    for (claims, is_warned) in sittings {
      kill(program)
      write_file("case/claims.txt", claims)
      program = start("fully covered")
      expect screen(program).contains("Not counted: 1 saved verdict") == is_warned
      expect written_chart(program).contains("Claim 3, “a pump”") == is_warned

      // This saves the verdicts again.
      press(program, ["n", "u"], until: "Undone.")
    }

    expect written_chart(program).contains("| 3.1 a pump | confirmed |")
  })
}
