// What the screen shows, and what each key does.
import extra/term_ui as ui
import ./app { App }
import ./text_box

pub fn show(edit app: App) {
  ui.panel("Draft", height: :fill, () => text_box.show("draft", edit app.draft_editor))
  if ui.is_pressed(:char('q'), mods: :ctrl, help: "quit") { ui.quit() }
  ui.key_help()
}
