// These tests run the real main on a simulated machine.
import json { Json }
import tasks
import extra/tui
import server/scenarios {
  HostProcess, becomes_true, read_file, run_command, start_command, write_file,
}
import ./samples
import ./verdicts_file

const case_files: List<(Str, Str)> = [
  ("case/claims.txt", samples.claims_text),
  ("case/documents/abel.txt", samples.abel),
  ("case/documents/baker.txt", samples.baker),
  ("case/documents/.DS_Store", "\x00"),
]

fn with_case(scene: fn()) {
  scenarios.run(main, autostart: false, files: case_files.map(x => (x.0, x.1.bytes)), scene)
}

fn screen(program: HostProcess) -> Text {
  var pane = tui.Pane.new(80, 24, 0)
  _ = pane.push(program.terminal_output().bytes)
  pane.frame(0).text()
}

// Types the keys, with time to read before each, and waits for the screen to show the text.
fn press(program: HostProcess, keys: Str, expected: Str) {
  for key in keys.chars {
    _ = tasks.sleep(300ms)
    program.type_text("{key}")
  }

  expect becomes_true(1s, () => screen(program).contains(expected))
}

fn start(expected: Str) -> HostProcess {
  program = start_command("case", has_terminal: true)
  press(program, "", expected)
  program
}

test "q quits, and Ctrl-C isn't a success" with scenarios {
  with_case(
    () => for (key, exit_code) in [("q", 0), ("\x03", 130)] {
      program = start("5 to 15 wt% glycerol")
      program.type_text(key)
      expect program.wait_for_exit(1s) == exit_code
    }
  )
}

// Runs the program where it has to refuse, and returns what it says.
fn refusal(arguments: Str) -> Text {
  outcome = run_command(arguments)
  expect outcome.exit_code == 1
  outcome.stderr
}

test "it says why it can't start" with scenarios {
  with_case(() => {
    expect refusal("case").starts_with("claimchart: can't use the terminal")
    expect refusal("other").contains("no such file or folder")
    write_file("case/claims.txt", "Claim 1\n- water\nClaim 2\n")
    expect refusal("case")
      == "claimchart: claims.txt, line 3: this claim has no features of its own\n"
  })
}

test "a document that can't be read is never passed over" with scenarios {
  with_case(() => {
    for contents in ["%PDF-1.7", "A\x00 \x00g\x00e\x00l\x00"] {
      write_file("case/documents/cole", contents)
      expect refusal("case") == "claimchart: cole isn't plain text. Save it as text, in UTF-8\n"
    }

    write_file("case/documents/cole", "\n")
    expect refusal("case") == "claimchart: cole has no text in it\n"
  })
}

test "a verdict on the screen survives a kill, and the next run goes on from it" with scenarios {
  with_case(() => {
    first = start("glycerol")
    press(first, "y", "confirmed")
    first.signal(:kill)
    _ = first.wait_for_exit(1s)
    press(start("Xanthan thickens"), "y", "1 of 3 claims")
  })
}

test "a second copy can't open a case that's being worked on" with scenarios {
  with_case(() => {
    first = start("glycerol")
    press(first, "y", "confirmed")
    expect refusal("case") == "claimchart: this case is already open in another window\n"
    press(first, "y", "1 of 3 claims")
  })
}

test "damaged verdicts are left alone" with scenarios {
  with_case(() => {
    write_file("case/verdicts.json", "\{\"verdicts\": [")
    expect refusal("case").starts_with("claimchart: verdicts.json is damaged")
    expect read_file("case/verdicts.json") == "\{\"verdicts\": ["
  })
}

test "an amended feature is asked about afresh" with scenarios {
  with_case(() => {
    first = start("glycerol")
    press(first, "yy", "1 of 3 claims")
    first.type_text("q")
    _ = first.wait_for_exit(1s)
    write_file("case/claims.txt", samples.claims_text.replace("5 to 15", "5 to 9"))
    second = start("Not counted: 1 saved verdict")
    expect screen(second).contains("0 of 3 claims") and screen(second).contains("5 to 9 wt%")
  })
}

test "a verdict that was set aside outlasts later sittings, and counts when its words are back"
    with scenarios {
  with_case(() => {
    amended = samples.claims_text.replace("5 to 15", "5 to 9")
    sittings: List<(Str, Str, Str, Str)> = [
      (samples.claims_text, "0 of 3 claims", "yy", "1 of 3 claims"),
      (amended, "Not counted: 1 saved verdict", "n", "rejected"),
      (samples.claims_text, "Not counted: 1 saved verdict", "y", "2 of 3 claims"),
    ]
    for (claims, at_first, keys, at_last) in sittings {
      write_file("case/claims.txt", claims)
      program = start(at_first)
      press(program, keys, at_last)
      program.signal(:kill)
      _ = program.wait_for_exit(1s)
    }
  })
}

test "the chart is written on w, and however the sitting ends" with scenarios {
  with_case(() => {
    program = start("glycerol")
    press(program, "yw", "Wrote chart.md")
    expect read_file("case/chart.md")?.contains("Not covered: 1.2 unfound") == true
    press(program, "y", "1 of 3 claims")
    match each(0..4) {
      0 => program.type_text("q")
      1 => program.type_text("\x03")
      2 => program.signal(:term)
      else => program.signal(:hup)
    }

    expect program.wait_for_exit(10s) is not none
    expect read_file("case/chart.md")?.contains("| Claim 1 | Fully covered by D2 (unstated: 1.1) |")
      == true
  })
}

test "a chart that can't be written is a failure" with scenarios {
  with_case(() => {
    write_file("case/chart.md/in-the-way", "")
    program = start("glycerol")
    press(program, "w", "but the chart isn't")
    program.type_text("q")
    expect program.wait_for_exit(1s) == 1
  })
}

test "a claim that leaves out the one it mentions is refused, and mending it loses no verdict"
    with scenarios {
  claims = "Claim 1\n- 2 wt% xanthan\nClaim 2\n- the gel of claim 1, with glycerol\n"
  saved = `{"verdicts": [{"claim": "2", "feature": "the gel of claim 1, with glycerol", `
    + `"document": "a.txt", "passage": "The gel has glycerol.", "verdict": "discloses"}]}`
  scenarios.run(main, autostart: false, () => {
    write_file("case/claims.txt", claims)
    write_file("case/documents/a.txt", "The gel has glycerol.")
    write_file("case/verdicts.json", saved)
    write_file("case/chart.md", "An earlier chart")
    message = refusal("case")
    expect message.starts_with("claimchart: claims.txt, line 4: ")
    expect message.contains("\"depends on\"") and message.contains("write out the part")
    expect read_file("case/verdicts.json") == saved
    expect read_file("case/chart.md") == "An earlier chart"

    write_file("case/claims.txt", claims.replace("Claim 2", "Claim 2 depends on 1"))
    program = start("0 of 2 claims")
    press(program, "w", "Wrote chart.md")
    expect read_file("case/chart.md")
        ?.contains("| Claim 2, with all of claim 1 | Not covered: 1.1 unfound | 1/2 |")
      == true
  })
}

// Opens a case with four questions, and waits for a second after the first one appears.
fn with_four_questions(scene: fn(HostProcess)) {
  scenarios.run(main, autostart: false, () => {
    write_file("case/claims.txt", "Claim 1\n- a gel\n- glycerol\n- xanthan\n- water")
    write_file(
      "case/documents/a.txt",
      "A gel.\n\nNo glycerol is used.\n\nXanthan is avoided.\n\nIt is free of water.",
    )
    program = start("A gel.")
    _ = tasks.sleep(1s)
    scene(program)
  })
}

fn saved_verdicts() -> Text {
  file = json.decode<SavedFile>(read_file("case/verdicts.json") else "")
  file.verdicts.map(record => "{record.feature}: {record.verdict.name}").join(", ")
}

data SavedFile { verdicts: List<verdicts_file.Record> }
SavedFile is Json

test "keys that are typed ahead confirm nothing that she hasn't seen" with scenarios {
  with_four_questions(program => {
    program.type_text("yyyy")
    _ = tasks.sleep(1s)
    expect saved_verdicts() == "a gel: discloses"
    expect screen(program).contains("No glycerol") and screen(program).contains("wasn't counted")
    press(program, "n", "rejected")
    expect saved_verdicts() == "a gel: discloses, glycerol: does_not"
  })
}

test "a held key gives one verdict, and presses that are apart give one each" with scenarios {
  (presses, gap, expected) = each((60, 1s / 30, 1), (4, 500ms, 4))
  with_four_questions(program => {
    for _ in 0..presses {
      program.type_text("y")
      _ = tasks.sleep(gap)
    }

    _ = tasks.sleep(1s)
    expect saved_verdicts().count("discloses") == expected
  })
}
