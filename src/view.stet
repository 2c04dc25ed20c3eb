// The pages, and the keys that lead between them.
import extra/term_ui as ui
import extra/tui { Run }
import ./app { App }
import ./draft_page
import ./hours { Minute }
import ./styles
import ./text_box

pub fn show(edit app: App, now: Minute) {
  match app.page {
    :draft => draft_page.show(edit app, now)
    :list => list_page(edit app, now)
  }

  app.take_in_typing()

  if app.page is not :draft and ui.is_pressed(:escape, help: "back") { app.page = :draft }
  if ui.is_pressed(:function(2), help: "list") { app.toggle(:list) }
  if ui.is_pressed(:char('q'), mods: :ctrl, help: "quit") { ui.quit() }

  if app.save_failure is some(failure) { ui.text("Not saved: {failure}", style: styles.alarm) }
  ui.key_help()
}

fn list_page(edit app: App, now: Minute) {
  list = app.office.list()
  problems = app.office.list_problems(list, now)
  marks = List.filled_by(app.office.list_text.count("\n") + 1, line => {
    is_bad = list.mistakes.any(mistake => mistake.line == line)
    Run { text: "{line + 1}", style: if is_bad { styles.alarm } else { styles.muted } }
  })

  ui.panel(
    "Places and gear",
    height: :fill,
    () => text_box.show("list", edit app.list_editor, marks),
  )
  if problems.is_empty() { return }
  ui.panel("To mend before you export", height: :at_most(8), () => {
    for problem in problems { ui.text(problem, style: styles.warning) }
  })
}
