// claimchart FOLDER
//
// Asks a patent examiner whether earlier documents disclose each feature of an application's
// claims.
import cli
import io
import screen_io { ScreenIo }
import system
import terminal
import extra/term_ui as ui
import ./app { App }
import ./backlog { Backlog }
import ./folder
import ./review { Review }
import ./view

// Charts the claims in FOLDER/claims.txt against the text files in FOLDER/documents.
data Options { folder: cli.File }

Options is cli.Cli { folder as "FOLDER" }

// A verdict is given or taken back only in the handlers of the keys that say so.
claim never uses App.answer except [view.verdict_keys]
claim never uses App.undo except [view.verdict_keys]

// A range is chosen only on the screen for that.
claim never uses Review.rely_on except [view.choosing_screen]

// A question is marked as drawn only by the timer that follows its frame.
claim never uses App.mark_drawn except [view.time_question]

// How long the program has to finish after a signal such as SIGTERM.
const time_to_stop = 5s

// Takes over the terminal, runs the view until it ends, and then puts the terminal back.
fn run_on_screen(edit app: App) -> ui.Ending {
  (ending, received) = terminal.full_screen(time_to_stop, screen => with ScreenIo = screen.io() {
    with Backlog = backlog.Frames {} {
      with ScreenIo = backlog.Watcher {} {
        ui.run(edit app, (edit draft, edit provider) => with ui.View = edit provider {
          view.show(edit draft, is_stalled: not Backlog.is_empty())
        })
      }
    }
  })

  // If a signal stopped the program, it exits by that signal once main has returned.
  if received is some(signal) { Signals.exit_with_signal(signal) }
  ending
}

fn run(path: Path) -> ui.Ending {
  // A sitting begins with just what was loaded, and that's read only once the case is locked.
  claim before folder.load_verdicts(_, _) { folder.lock returned _ }
  claim before App.new(_, review, unmatched, known) {
    any folder.load_verdicts(_, read_for) returned saved {
      identical(review.case, read_for)
        and identical(review.verdicts, saved.verdicts)
        and unmatched == saved.unmatched
        and identical(known, saved.known)
    }
  }

  case = folder.load_case(path)
  _lock = folder.lock(path)
  loaded = folder.load_verdicts(path, case)
  var app = App(path, Review(case, loaded.verdicts), loaded.unmatched, loaded.known)
  ending = run_on_screen(edit app) catch e {
    fail folder.Trouble { message: "can't use the terminal: {e}" }
  }

  // However the sitting ended, the chart mustn't be left behind the verdicts.
  app.save_chart()
  ending
}

fn main() -> u8 {
  options = cli.read<Options>("claimchart") catch e { return cli.report(e) }
  ending = run(options.folder.path()) catch trouble {
    return io.report(1, "claimchart: {system.unquoted_line(trouble.message)}")
  }

  Console.print("The chart is in {options.folder.text().trim_end_chars("/")}/chart.md")
  match ending {
    :quit => 0
    :interrupted => 130  // as a shell reports Ctrl-C
  }
}
