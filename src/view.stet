// What the screen shows, and what each key does.
import extra/term_ui as ui
import ./claims { Application }

pub fn show(application: Application) {
  ui.scroll(
    "claims",
    () => for at, each in application.claims {
      ui.label(application.heading(at))
      for own in each.own {
        feature = application.features[own]
        ui.text("  {feature.name} {feature.wording}")
      }
    },
  )

  if ui.is_pressed(:char('q'), help: "quit") { ui.quit() }
  ui.key_help()
}
