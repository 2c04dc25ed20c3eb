// The pages, and the keys that lead between them.
import extra/term_ui as ui
import extra/tui { Run }
import ./app { App }
import ./draft_page
import ./hours { Minute }
import ./remarks { Setting }
import ./styles
import ./text_box
import ./words

pub fn show(edit app: App, now: Minute) {
  match app.page {
    :draft => draft_page.show(edit app, now)
    :list => list_page(edit app, now)
    :export => export_page(edit app, now)
  }

  app.take_in_typing()

  if app.page is not :draft and ui.is_pressed(:escape, help: "back") { app.page = :draft }
  if ui.is_pressed(:function(2), help: "list") { app.toggle(:list) }
  if ui.is_pressed(:char('x'), mods: :ctrl, help: "export") { app.toggle(:export) }
  if ui.is_pressed(:char('q'), mods: :ctrl, help: "quit") { ui.quit() }

  if app.save_failure is some(failure) {
    ui.text("Careful: {failure}", style: styles.alarm)
  } else if not app.exported.is_empty() and app.office.draft_text.is_empty() {
    ui.text("Exported {words.joined(app.exported)} to the office's folder.", style: styles.opened)
  }

  ui.key_help()
}

fn list_page(edit app: App, now: Minute) {
  list = app.office.list()
  problems = app.office.list_problems(list, now)
  marks = List.filled_by(app.office.list_text.count("\n") + 1, line => {
    is_bad = list.mistakes.any(mistake => mistake.line == line)
    Run { text: "{line + 1}", style: if is_bad { styles.alarm } else { styles.muted } }
  })

  ui.panel(
    "Places and gear",
    height: :fill,
    () => text_box.show("list", edit app.list_editor, marks),
  )
  if problems.is_empty() { return }
  ui.panel("To mend before you export", height: :at_most(8), () => {
    for problem in problems { ui.text(problem, style: styles.warning) }
  })
}

// Shows just what an export would write, by trying it on a copy of the office.
fn export_page(edit app: App, now: Minute) {
  var trial = copy app.office
  trial.export(now) catch blocked {
    ui.panel(
      "This can't be exported yet",
      height: :fill,
      () => ui.text(blocked.reason, style: styles.warning),
    )
    return
  }

  ui.panel("Ready to export", height: :fill, () => ui.scroll("preview", () => {
    warnings(app, now)
    for document in trial.unwritten[app.office.unwritten.size..] {
      ui.label(document.name, style: styles.muted)
      ui.text(document.text)
    }
  }))

  // It takes Ctrl, so that no stray typing can issue a notice.
  ui.text("Press Ctrl-Y to put this notice in force. That can't be undone.", style: styles.heading)
  if ui.is_pressed(:char('y'), mods: :ctrl) { app.export(now) }
}

fn warnings(app: App, now: Minute) {
  list = app.office.list()
  draft = app.office.draft(list, now)
  for sentence in draft.sentences {
    found = Setting.new(app.office.ledger.sentences, draft, sentence).remarks(list)
    for remark in found.filter(each => each.topic.is_warning()) {
      ui.text("Sentence {sentence.source.sentence}: {remark.text}\n", style: styles.warning)
    }
  }
}
