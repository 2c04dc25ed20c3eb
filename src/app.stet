// The state of the interface, and what the manager can do to it.
import extra/tui { Editor }
import ./offices { Office }

pub data App {
  office: Office,
  draft_editor: Editor,
  // Why the last save failed, if it did.
  save_failure: Text? = none,
}

pub fn App.new(take office: Office) -> App {
  App { draft_editor: Editor.with_text(office.draft_text, []), office }
}

// The editor holds the caret and the undo history, and the office holds what's saved.
pub fn App.take_in_typing(edit self) { @office.draft_text = @draft_editor.text() }
