// The state of the interface, and what the manager can do to it.
import extra/tui { Editor }
import ./calendar_pane { Viewpoint }
import ./completion { Completion }
import ./hours { Minute }
import ./offices { Office }
import ./text_box

pub type Page = draft | help | list | summary | changes | issued | export

pub data App {
  office: Office,
  page: Page = :draft,
  draft_editor: Editor,
  list_editor: Editor,
  viewpoint: Viewpoint = Viewpoint.new(),
  // The files that were last written.
  exported: List<Text> = [],
}

pub fn App.new(take office: Office) -> App {
  var list_editor = text_box.editor_for(office.list_text)
  list_editor.set_cursor(0)
  var app = App { draft_editor: text_box.editor_for(office.draft_text), list_editor, office }
  app.take_in_typing()
  app
}

// The editors hold the carets and the undo history, and the office holds what's saved.
pub fn App.take_in_typing(edit self) {
  @office.draft_text = @draft_editor.text()
  @office.list_text = @list_editor.text()
}

// The line of the draft that has the caret, counting from 0.
pub fn App.caret_line(self) -> Size { @draft_editor.before_cursor.count("\n") }

// The ways to finish the name before the caret.
pub fn App.completion(self) -> Completion? {
  (earlier, last_line) = @draft_editor.before_cursor.cut_last('\n')
  line_start = if last_line is none { 0 } else { earlier.size + 1 }
  found = try completion.complete(last_line else earlier, @office.list())
  Completion { ..found, start: line_start + found.start }
}

pub fn App.finish_name(edit self) {
  found = @completion() else return
  @draft_editor.end_undo_step()
  _ = @draft_editor.replace(found.start, @draft_editor.before_cursor.size, found.names[0])
  @draft_editor.end_undo_step()
}

// A page's key also leads back from it.
pub fn App.toggle(edit self, page: Page) {
  @page = if @page == page { :draft } else { page }
}

// If the export is blocked, its page stays up and says why.
pub fn App.export(edit self, now: Minute) {
  @office.export(now) catch offices.Blocked(_) { return }
  @draft_editor = text_box.editor_for(@office.draft_text)
  @exported.clear()
  @page = :draft
}
