// The office's folder. Everything is in one file, so that each save is all or nothing.
import file_changes
import io
import json
import system
import ./offices { Document, Office }

pub const file_name = "office.json"

pub data Trouble { message: LogLine }

// What this run may save over. `latest` is what it last loaded or saved, and `tried` is what a save
// that then failed may have left. They're frozen since the interface copies its state at every key.
pub type Seen { latest: Frozen<List<u8>>? = none, tried: Frozen<List<u8>>? = none }

pub fn Seen.nothing() -> Seen {
  claim every bytes: List<u8> { not result.has(bytes) }

  Seen {}
}

fn Seen.has(self, bytes: [u8]) -> Bool {
  (@latest is some(latest) and latest.value == bytes)
    or (@tried is some(tried) and tried.value == bytes)
}

// Whether the folder now has records that this run didn't load or save.
pub fn is_replaced(folder: Path, seen: Seen) -> Bool {
  file_changes.snapshot("{folder}/{file_name}").bytes is some(bytes) and not seen.has(bytes)
}

// Two copies of the program would each issue the same notice number, so only one may run.
pub fn lock(folder: Path) -> io.Lock {
  io.make_folders(folder) catch e { fail Trouble { message: "can't make the folder: {e}" } }
  io.lock("{folder}/", 0s) catch e {
    if e.reason is :busy {
      fail Trouble { message: "that folder is open in another window" }
    }

    fail Trouble { message: "can't use the folder: {e}" }
  }
}

spec fn is_export_of(name: Str, number: Size) -> Bool {
  name.bytes == "notice-".bytes + zero_padded(number, 3) + ".txt".bytes
    or name.bytes == "summary-".bytes + zero_padded(number, 3) + ".txt".bytes
}

// None of these files was exported with a notice that came after the first `issued`.
spec fn has_no_later_export(names: [Text], issued: Size) -> Bool {
  every name in names {
    every number: Size {
      if is_export_of(name, number) { number <= issued }
    }
  }
}

// Returns none for a new office.
pub fn load(folder: Path, edit seen: Seen) -> Office? {
  // Old or missing records never pass for the truth while the folder shows that there was more.
  claim if succeeds {
    any io.list_names(_) returned names {
      has_no_later_export(names, result?.ledger.notices.size else 0)
    }
  }

  // Only the bytes that it reads come to count as seen.
  claim every bytes: List<u8> {
    if seen.has(bytes) {
      (old seen).has(bytes) or any io.read(_, _) returned found { found == bytes }
    }
  }

  office = read_records(folder, edit seen)
  names = io.list_names(folder) catch e { fail Trouble { message: "can't list the folder: {e}" } }
  if newest_export_after(names, office?.ledger.notices.size else 0) is some(name) {
    fail Trouble {
      message: "the folder has {name}, but the records don't have that notice. Restore the latest {file_name}, or move away the files of every notice that it lacks.",
    }
  }

  office
}

fn newest_export_after(names: [Text], issued: Size) -> Text? {
  claim if result is none { has_no_later_export(names, issued) }

  names.filter(name => is_export_after(name, issued)).max_by(name => {
    digits = export_digits(name) else panic("it's an export's name")
    (digits.size, digits)
  })
}

// A number that's too long for an Int is after any.
fn is_export_after(name: Str, issued: Size) -> Bool {
  claim every number: Size {
    if is_export_of(name, number) { result == (number > issued) }
  }

  digits = export_digits(name) else return false
  digits.to_int() is not some(number) or number > issued
}

// The number in a file's name, if it's written as an export's is.
fn export_digits(name: Str) -> Str? {
  claim every number: Size {
    if is_export_of(name, number) {
      result is some(found) and found.bytes == zero_padded(number, 3)
    }
  }

  stem = try name.strip_suffix(".txt")
  digits = try (stem.strip_prefix("notice-") else stem.strip_prefix("summary-"))
  is_padded = digits.size == 3 or (digits.size > 3 and digits[0] != '0')
  if is_padded and digits.bytes.all(byte => byte.is_digit()) { digits } else { none }
}

fn read_records(folder: Path, edit seen: Seen) -> Office? {
  bytes = io.read("{folder}/{file_name}") catch e {
    if e.reason is :missing { return none }
    fail Trouble { message: "can't read the office's records: {e}" }
  }

  office = json.decode_saved<Office>(bytes) catch e {
    fail Trouble { message: "{file_name} is damaged, and has been left as it is: {e}" }
  }

  seen = Seen { latest: Frozen.of(bytes) }
  office
}

// Saves the office, and then writes out its exports.
pub fn save(folder: Path, edit office: Office, edit seen: Seen) {
  claim never uses files except [save_records, write_once]

  // No file announces a notice that the records might lose.
  claim before io.save_new(_, _) { file_changes.Snapshot.replace_if_unchanged returned _ }
  claim before write_once(_, document) {
    last save_records(_, saved, _) returned _
      and saved == old office
      and saved.unwritten.has(document)
  }

  // Saving loses nothing, and an export stays in the records until its files have been written.
  claim before save_records(_, saved, _) {
    saved == old office
      or (saved == Office { ..old office, unwritten: [] }
        and every document in (old office).unwritten { write_once(_, document) returned _ })
  }

  claim office == old office
    or (office == Office { ..old office, unwritten: [] }
      and every document in (old office).unwritten { write_once(_, document) returned _ })
  claim if succeeds {
    office.unwritten.is_empty() and last save_records(_, saved, _) returned _ and saved == office
  }

  save_records(folder, office, edit seen) catch e {
    if e.reason is :changed { fail replaced() }
    if office.unwritten.is_empty() {
      fail Trouble { message: "your latest changes aren't saved: {e}" }
    }

    fail Trouble {
      message: "your latest changes aren't saved, so the notice may not be in force: {e}",
    }
  }

  if office.unwritten.is_empty() { return }

  for document in office.unwritten {
    write_once(folder, document) catch e {
      fail Trouble { message: "the notice is in force, but its files aren't written yet: {e}" }
    }
  }

  office.unwritten.clear()
  save_records(folder, office, edit seen) catch e {
    if e.reason is :changed { fail replaced() }
    fail Trouble {
      message: "the notice is in force and its files are written, but a save then failed: {e}",
    }
  }
}

fn replaced() -> Trouble {
  Trouble {
    message: "{system.unquoted_line(file_name)} was changed by something else, and has been left as it is, so your latest changes aren't saved",
  }
}

fn save_records(folder: Path, office: Office, edit seen: Seen) {
  claim never uses files except [files.read, file_changes.Snapshot.replace_if_unchanged]
  claim if succeeds {
    any file_changes.Snapshot.replace_if_unchanged(_, _, bytes, _) returned _ {
      bytes == json.encode(office).bytes
    }
  }

  // It never saves over records that this run hasn't loaded or written, or counts those as seen.
  claim before file_changes.Snapshot.replace_if_unchanged(found, _, _, _) {
    if found.bytes is some(bytes) { (old seen).has(bytes) }
  }

  claim every bytes: List<u8> {
    if seen.has(bytes) { (old seen).has(bytes) or bytes == json.encode(office).bytes }
  }

  path: Path = "{folder}/{file_name}"
  found = file_changes.snapshot(path)
  if found.bytes is some(bytes) {
    if not seen.has(bytes) { fail io.error(path, :changed) }
    seen.latest = Frozen.of(bytes)
  }

  records = Frozen.of(json.encode(office).into_bytes())
  seen.tried = records
  found.replace_if_unchanged(path, records.value)
  seen = Seen { latest: records }
}

// The file may be there from before a crash. But one that says anything else is never replaced.
fn write_once(folder: Path, document: Document) {
  claim never uses files except [files.read, io.save_new, io.sync_parent]
  claim if succeeds {
    (any io.save_new(_, bytes) returned _ { bytes == document.text.bytes })
      or (io.sync_parent returned _
        and any io.read(_, _) returned bytes { bytes == document.text.bytes })
  }

  path: Path = "{folder}/{document.name}"
  io.save_new(path, document.text) catch e {
    if e.reason is not :exists or io.read(path) != document.text { fail e }
    io.sync_parent(path)
  }
}
