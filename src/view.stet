// What the screen shows, and what each key does.
import extra/term_ui as ui
import extra/tui { Style }
import ./app { App }
import ./text_box

const alarm = Style { color: :red, bold: true }

pub fn show(edit app: App) {
  ui.panel("Draft of notice {app.office.ledger.next_number()}", height: :fill, () => {
    text_box.show("draft", edit app.draft_editor)
  })

  app.take_in_typing()

  if ui.is_pressed(:char('q'), mods: :ctrl, help: "quit") { ui.quit() }
  if app.save_failure is some(failure) { ui.text("Not saved: {failure}", style: alarm) }
  ui.key_help()
}
