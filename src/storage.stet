// The office's folder. Everything is in one file, so that each save is all or nothing.
import io
import json
import ./offices { Document, Office }

const file_name = "office.json"

pub data Trouble { message: LogLine }

// Two copies of the program would each issue the same notice number, so only one may run.
pub fn lock(folder: Path) -> io.Lock {
  io.make_folders(folder) catch e { fail Trouble { message: "can't make the folder: {e}" } }
  io.lock("{folder}/", 0s) catch e {
    if e.reason is :busy {
      fail Trouble { message: "that folder is open in another window" }
    }

    fail Trouble { message: "can't use the folder: {e}" }
  }
}

// None of these files was exported with a notice that came after the first `issued`.
spec fn has_no_later_export(names: [Text], issued: Size) -> Bool {
  every number: Size {
    if number > issued {
      not names.has("notice-{number.zero_pad(3)}.txt")
        and not names.has("summary-{number.zero_pad(3)}.txt")
    }
  }
}

// Returns none for a new office.
pub fn load(folder: Path) -> Office? {
  // Old or missing records never pass for the truth while the folder shows that there was more.
  claim if succeeds {
    any io.list_names(_) returned names {
      has_no_later_export(names, result?.ledger.notices.size else 0)
    }
  }

  bytes = io.read("{folder}/{file_name}") catch e {
    if e.reason is :missing { return none }
    fail Trouble { message: "can't read the office's records: {e}" }
  }

  json.decode_saved<Office>(bytes) catch e {
    fail Trouble { message: "{file_name} is damaged, and has been left as it is: {e}" }
  }
}

// Saves the office, and then writes out its exports.
pub fn save(folder: Path, edit office: Office) {
  claim never uses files except [save_records, write_once]

  // No file announces a notice that the records might lose.
  claim before io.save_new(_, _) { io.save returned _ }
  claim before write_once(_, document) {
    last save_records(_, saved) returned _ and saved == old office and saved.unwritten.has(document)
  }

  // Saving loses nothing, and an export stays in the records until its files have been written.
  claim before save_records(_, saved) {
    saved == old office
      or (saved == Office { ..old office, unwritten: [] }
        and every document in (old office).unwritten { write_once(_, document) returned _ })
  }

  claim office == old office
    or (office == Office { ..old office, unwritten: [] }
      and every document in (old office).unwritten { write_once(_, document) returned _ })
  claim if succeeds {
    office.unwritten.is_empty() and last save_records(_, saved) returned _ and saved == office
  }

  save_records(folder, office) catch e {
    if office.unwritten.is_empty() {
      fail Trouble { message: "your latest changes aren't saved: {e}" }
    }

    fail Trouble {
      message: "your latest changes aren't saved, so the notice may not be in force: {e}",
    }
  }

  if office.unwritten.is_empty() { return }

  for document in office.unwritten {
    write_once(folder, document) catch e {
      fail Trouble { message: "the notice is in force, but its files aren't written yet: {e}" }
    }
  }

  office.unwritten.clear()
  save_records(folder, office) catch e {
    fail Trouble {
      message: "the notice is in force and its files are written, but a save then failed: {e}",
    }
  }
}

fn save_records(folder: Path, office: Office) {
  claim if succeeds {
    any io.save(_, bytes, _) returned _ { bytes == json.encode(office).bytes }
  }

  io.save("{folder}/{file_name}", json.encode(office))
}

// The file may be there from before a crash. But one that says anything else is never replaced.
fn write_once(folder: Path, document: Document) {
  claim never uses files except [files.read, io.save_new, io.sync_parent]
  claim if succeeds {
    (any io.save_new(_, bytes) returned _ { bytes == document.text.bytes })
      or (io.sync_parent returned _
        and any io.read(_, _) returned bytes { bytes == document.text.bytes })
  }

  path: Path = "{folder}/{document.name}"
  io.save_new(path, document.text) catch e {
    if e.reason is not :exists or io.read(path) != document.text { fail e }
    io.sync_parent(path)
  }
}
