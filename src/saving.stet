// Whether the office's work is safe in its folder, and the saves that make it so.
import io
import ./offices { Office }
import ./storage { Seen }

// What the screen has to tell her. `replaced` means that the folder has records which this run
// didn't load or save.
pub type Safety = safe | replaced | save_failed(reason: Text)

// The folder is known to hold this office, or else a save is due.
type Progress = saved(Office) | due | failed(reason: Text)

// All that this run knows of the records in its folder.
pub type Saver { seen: Seen, progress: Progress, is_replaced: Bool = false }

// Returns the folder's office, or a new one if it has none.
pub fn load(folder: Path) -> (Office, Saver) {
  var seen = Seen.nothing()
  office =
    storage.load(folder, edit seen) else return (Office.new(), Saver { seen, progress: :due })
  (office, Saver { seen, progress: :saved(office) })
}

pub fn Saver.safety(self) -> Safety {
  claim (result is :replaced) == @is_replaced

  if @is_replaced { return :replaced }
  if @failure() is some(reason) { :save_failed(reason) } else { :safe }
}

// Why the last save failed, if it did.
pub fn Saver.failure(self) -> Text? {
  if @progress is :failed(reason) { reason } else { none }
}

pub fn Saver.has_saved(self, office: Office) -> Bool {
  @progress is :saved(saved) and saved == office and office.unwritten.is_empty()
}

// Records that can't be read change nothing here. A save reads them too, and reports that.
pub fn Saver.look_at_records(edit self, folder: Path) {
  @is_replaced = storage.is_replaced(folder, @seen) catch io.Error(_) { return }

  // What was saved is gone, so a save is due even if she has typed nothing. It fails for as long as
  // the other records are there, which is how quitting comes to report them.
  if @is_replaced and @progress is :saved(_) { @progress = :due }
}

// Returns the names of the exports that it wrote. After a failure she can go on working, and the
// save is tried again.
pub fn Saver.save(edit self, folder: Path, edit office: Office) -> List<Text> {
  claim office.ledger == (old office).ledger

  if @has_saved(office) { return [] }
  exports = office.unwritten.map(document => document.name)
  storage.save(folder, edit office, edit @seen) catch trouble {
    // It may still have replaced the file, so what was saved before no longer counts.
    @progress = :failed("{trouble.message}")
    return []
  }

  @progress = :saved(office)
  exports
}
