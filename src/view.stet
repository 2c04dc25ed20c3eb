// The pages, and the keys that lead between them.
import extra/term_ui as ui
import extra/tui { Run }
import ./app { App, Page }
import ./draft_page
import ./hours { Minute }
import ./ledgers
import ./outlooks { Outlook }
import ./saving { Safety }
import ./storage
import ./styles
import ./summary
import ./text_box
import ./words

pub const help_text: Str = embed "help.txt"

const start_again = "{storage.file_name} was changed by something else, so quit and start again. Until then, nothing is saved or exported."

// F1 leads to the first of these, F2 to the second, and so on.
const function_key_pages: List<Page> = [:help, :list, :summary, :changes, :issued]

pub fn show(edit app: App, safety: Safety, now: Minute) {
  // No key changes a notice that has been exported, or loses a file that's still to be written.
  claim app.office.ledger.keeps((old app).office.ledger)
  claim (old app).office.unwritten.is_prefix_of(app.office.unwritten)

  // A notice is only ever issued from the page that previews it.
  claim if (old app).page is not :export { app.office.ledger == (old app).office.ledger }

  // Nor is one issued on top of records that have been replaced.
  claim if safety is :replaced { app.office.ledger == (old app).office.ledger }

  match app.page {
    :draft => draft_page.show(edit app, now)
    :help => ui.panel("Help", height: :fill, () => ui.scroll("help", () => ui.text(help_text)))
    :list => list_page(edit app, now)
    :summary => summary_page(Outlook.of(app.office, now))
    :changes => changes_page(Outlook.of(app.office, now))
    :issued => issued_page(app)
    :export => export_page(edit app, safety, now)
  }

  app.take_in_typing()

  if ui.is_pressed(:escape) { app.page = :draft }
  for index, page in function_key_pages {
    if ui.is_pressed(:function(index + 1), help: page.name) { app.toggle(page) }
  }

  if ui.is_pressed(:char('x'), mods: :ctrl, help: "export") { app.toggle(:export) }
  if ui.is_pressed(:char('q'), mods: :ctrl, help: "quit") { ui.quit() }

  // An editor takes Ctrl-Z first, as undo. If nothing took it, the program would be suspended.
  _ = ui.is_pressed(:char('z'), mods: :ctrl)

  status_line(app, safety)
  ui.key_help()
}

fn status_line(app: App, safety: Safety) {
  match safety {
    :replaced => ui.text("Careful: {start_again}", style: styles.alarm)
    :save_failed(reason) => ui.text("Careful: {reason}", style: styles.alarm)
    :safe => if not app.exported.is_empty() and app.office.draft_text.is_empty() {
      ui.text("Exported {words.joined(app.exported)} to the office's folder.", style: styles.opened)
    }
  }
}

fn list_page(edit app: App, now: Minute) {
  list = app.office.list()
  problems = app.office.list_problems(list, now)
  marks = List.filled_by(app.office.list_text.count("\n") + 1, line => {
    is_bad = list.mistakes.any(mistake => mistake.line == line)
    Run { text: "{line + 1}", style: if is_bad { styles.alarm } else { styles.muted } }
  })

  ui.panel(
    "Places and gear",
    height: :fill,
    () => text_box.show("list", edit app.list_editor, marks),
  )
  if problems.is_empty() { return }
  ui.panel("To mend before you export", height: :at_most(8), () => {
    for problem in problems { ui.text(problem, style: styles.warning) }
  })
}

fn summary_page(outlook: Outlook) {
  Outlook { list, draft, ledger } = outlook
  is_blank = draft.lines.all(line => line.source() is none)
  refusal = ledgers.refusal(draft)

  // A draft that contradicts itself has no one meaning, so it's left out rather than guessed at.
  text = if refusal is none {
    summary.summary_text(ledger.sentences + draft.sentences, draft.number, list, draft.read_at)
  } else {
    summary.summary_text(ledger.sentences, ledger.notices.size, list, draft.read_at)
  }

  title = if refusal is none { "Summary, with the draft" } else { "Summary, without the draft" }
  ui.panel(title, height: :fill, () => {
    if refusal is some(reason) and not is_blank { ui.text(reason.message(), style: styles.warning) }
    lines = text.lines()
    ui.scroll_list("summary", lines.size, index => ui.text(lines[index]))
  })
}

// The draft page has room for only the first few remarks on a sentence.
fn changes_page(outlook: Outlook) {
  lines = outlook.draft.lines.filter(line => line.source() is not none)
  ui.panel(
    "What each sentence changes",
    height: :fill,
    () => ui.scroll_list("changes", lines.size, index => {
      line = lines[index]
      ui.text("{index + 1}. {line.text}", style: styles.heading)
      if line.meaning is :unread(_, mistake) { ui.text(mistake.message, style: styles.warning) }
      if line.sentence() is some(sentence) {
        for remark in outlook.remarks(sentence) { draft_page.show_remark(remark) }
      }

      ui.label("")
    }),
  )
}

fn issued_page(app: App) {
  notices = app.office.ledger.notices
  ui.panel("Issued notices, the newest first", height: :fill, () => {
    if notices.is_empty() {
      ui.text("No notice has been exported yet.", style: styles.muted)
    }

    ui.scroll_list("issued", notices.size, index => {
      number = notices.size - index
      ui.text(notices[number - 1].text(number))
      ui.separator()
    })
  })
}

// Shows just what an export would write, by trying it on a copy of the office.
fn export_page(edit app: App, safety: Safety, now: Minute) {
  if safety is :replaced { return blocked_page(start_again) }

  var trial = copy app.office
  trial.export(now) catch blocked { return blocked_page(blocked.reason) }

  ui.panel("Ready to export", height: :fill, () => ui.scroll("preview", () => {
    for warning in Outlook.of(app.office, now).warnings() {
      ui.text("{warning}\n", style: styles.warning)
    }

    for document in trial.unwritten[app.office.unwritten.size..] {
      ui.label(document.name, style: styles.muted)
      ui.text(document.text)
    }
  }))

  // It takes Ctrl, so that no stray typing can issue a notice.
  ui.text("Press Ctrl-Y to put this notice in force. That can't be undone.", style: styles.heading)
  if ui.is_pressed(:char('y'), mods: :ctrl) { app.export(now) }
}

fn blocked_page(reason: Str) {
  ui.panel(
    "This can't be exported yet",
    height: :fill,
    () => ui.text(reason, style: styles.warning),
  )
}
