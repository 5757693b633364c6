// What the screen shows, and what each key does. This runs again after every key, so change the
// state only inside a handler.
import extra/term_ui as ui
import extra/tui { Style }
import ./app { App, Screen }
import ./chooser
import ./findings
import ./overview
import ./picker
import ./question_view
import ./review { Review }
import ./styles
import ./verdicts { Question }

// A window has to be this tall before any of it is given to the rest of the queue.
const roomy_rows = 30
const next_rows = 4

// The terminal `is_stalled` if it has yet to take an earlier frame.
pub fn show(edit app: App, is_stalled: Bool = false) {
  title_bar(app.review)
  var shown: Question? = none
  match app.screen {
    :question => shown = queue_screen(edit app)
    :overview => overview_screen(edit app)
    :passages(_, _) => passages_screen(edit app)
    :choosing(_) => ui.with_size((columns, _) => choosing_screen(edit app, columns))
  }

  time_question(edit app, shown, is_stalled)
  ui.text(app.notice.text, style: if app.notice.is_warning { styles.bad } else { styles.good })
  ui.key_help()
}

// Starts the wait for a verdict by a timer, which goes off only after the frame. Saving and drawing
// can be slow, and the keys that pile up meanwhile mustn't count.
fn time_question(edit app: App, shown: Question?, is_stalled: Bool) {
  if ui.has_changed("shown", "{[shown]}") { app.restart_wait() }
  if shown is some(question) and ui.after("wait {app.wait_count}", 1ms) {
    if is_stalled { app.restart_wait() } else { app.mark_drawn(question, ui.elapsed()) }
  }
}

fn title_bar(review: Review) {
  claim any ui.label(text, _, _, _, _) returned _ {
    text == findings.progress(review.case, review.verdicts)
  }

  ui.row(padding: (1, 0), style: Style { reverse: true }, () => {
    ui.label(findings.progress(review.case, review.verdicts))
    ui.spacer()
    ui.label("{review.waiting.size.with_noun("question", "questions")} waiting")
  })
}

// Returns the question that it drew, if any.
fn queue_screen(edit app: App) -> Question? {
  var shown: Question? = none
  if app.review.asked() is some(question) {
    ui.with_size((_, rows) => {
      if question_view.show(app.review, question) { shown = question }
      if rows >= roomy_rows { question_view.show_next(app.review, question, next_rows) }
    })
  } else {
    ui.panel("Done", height: :fill, padding: (1, 0), () => {
      ui.text("No likely passages are left to ask about.", style: styles.strong)
      ui.text(
        "The word search can miss a passage. To look for one yourself, press c for the chart, "
          + "and Enter on a feature that's still unfound. Quitting writes chart.md."
      )
    })
  }

  verdict_keys(edit app)
  if app.review.asked() is some(question) {
    if ui.is_pressed(:char('r'), help: "range") { app.choose_ranges(question) }
    if ui.is_pressed(:char('s'), help: "skip") { app.skip() }
    if ui.is_pressed(:char('b'), help: "browse") { app.browse(question.feature, question.document) }
  }

  if app.review.called_up is not none and ui.is_pressed(:escape) { app.ask(none) }
  if ui.is_pressed(:char('c'), help: "chart") { app.go_to(:overview) }
  leaving_keys(edit app)
  shown
}

fn overview_screen(edit app: App) {
  overview.show(app.review, edit app.cursor)
  if app.cursor.feature(app.review.case.application) is some(feature)
      and ui.is_pressed(:enter, help: "passages") {
    app.browse(feature, app.cursor.document)
  }

  if ui.is_pressed(:char('c'), help: "questions") or ui.is_pressed(:escape) { app.go_to(:question) }
  leaving_keys(edit app)
}

// Letters go to the search box here.
fn passages_screen(edit app: App) {
  :passages(list, is_from_overview) = edit app.screen else return
  back: Screen = if is_from_overview { :overview } else { :question }
  if picker.show(app.review, edit list) is some(question) { app.ask(question) }
  if ui.is_pressed(:escape, help: "back") { app.go_to(back) }
}

// Letters go to the box for a typed range here.
fn choosing_screen(edit app: App, columns: Size) {
  claim before App.rely_on(_, choices) {
    any chooser.show(_, _, _) returned some(made) { made == choices }
  }

  :choosing(state) = edit app.screen else return
  if chooser.show(app.review.case, edit state, columns) is some(choices) { app.rely_on(choices) }
  if ui.is_pressed(:escape, help: "abandon") { app.go_to(:question) }
}

fn leaving_keys(edit app: App) {
  if ui.is_pressed(:char('w'), help: "write") { app.write_chart() }
  if ui.is_pressed(:char('q'), help: "quit") { ui.quit() }
}

fn verdict_keys(edit app: App) {
  claim before App.answer(_, verdict, _) {
    match verdict {
      some(:discloses) => last ui.is_pressed(key: :char('y')) returned true
      some(:partly) => last ui.is_pressed(key: :char('p')) returned true
      some(:does_not) => last ui.is_pressed(key: :char('n')) returned true
      none => last ui.is_pressed(key: :char('x')) returned true
    }
  }

  claim before App.undo(_) { last ui.is_pressed(key: :char('u')) returned true }

  now = ui.elapsed()
  if app.review.asked() is not none {
    if ui.is_pressed(:char('y'), help: "yes") { app.answer(:discloses, now) }
    if ui.is_pressed(:char('p'), help: "part") { app.answer(:partly, now) }
    if ui.is_pressed(:char('n'), help: "no") { app.answer(:does_not, now) }
    if ui.is_pressed(:char('x')) { app.answer(none, now) }
  }

  if ui.is_pressed(:char('u'), help: "undo") { app.undo() }
}
