// The state of the interface, and what the manager can do to it.
import extra/tui { Editor }

pub type App { pub draft_editor: Editor }

pub fn App.new() -> App { App { draft_editor: Editor.new([]) } }
