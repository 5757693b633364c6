// These tests run the real main on a simulated machine.
import extra/tui
import server/scenarios { HostProcess, becomes_true, run_command, start_command, write_file }
import ./samples

const case_files: List<(Str, Str)> = [
  ("case/claims.txt", samples.claims_text),
  ("case/documents/abel.txt", samples.abel),
  ("case/documents/baker.txt", samples.baker),
  ("case/documents/.DS_Store", "\x00"),
]

fn with_case(scene: fn()) {
  scenarios.run(main, autostart: false, files: case_files.map(x => (x.0, x.1.bytes)), scene)
}

fn screen(program: HostProcess) -> Text {
  var pane = tui.Pane.new(80, 24, 0)
  _ = pane.push(program.terminal_output().bytes)
  pane.frame(0).text()
}

// Types the keys, and waits for the screen to show the text.
fn press(program: HostProcess, keys: Str, expected: Str) {
  program.type_text(keys)
  expect becomes_true(1s, () => screen(program).contains(expected))
}

fn start(expected: Str) -> HostProcess {
  program = start_command("case", has_terminal: true)
  press(program, "", expected)
  program
}

test "q quits, and Ctrl-C isn't a success" with scenarios {
  with_case(
    () => for (key, exit_code) in [("q", 0), ("\x03", 130)] {
      program = start("5 to 15 wt% glycerol")
      program.type_text(key)
      expect program.wait_for_exit(1s) == exit_code
    }
  )
}

// Runs the program where it has to refuse, and returns what it says.
fn refusal(arguments: Str) -> Text {
  outcome = run_command(arguments)
  expect outcome.exit_code == 1
  outcome.stderr
}

test "it says why it can't start" with scenarios {
  with_case(() => {
    expect refusal("case").starts_with("claimchart: can't use the terminal")
    expect refusal("other").contains("no such file or folder")
    write_file("case/claims.txt", "Claim 1\n- water\nClaim 2\n")
    expect refusal("case")
      == "claimchart: claims.txt, line 3: this claim has no features of its own\n"
  })
}

test "a document that can't be read is never passed over" with scenarios {
  with_case(() => {
    for contents in ["%PDF-1.7", "A\x00 \x00g\x00e\x00l\x00"] {
      write_file("case/documents/cole", contents)
      expect refusal("case") == "claimchart: cole isn't plain text. Save it as text, in UTF-8\n"
    }

    write_file("case/documents/cole", "\n")
    expect refusal("case") == "claimchart: cole has no text in it\n"
  })
}
