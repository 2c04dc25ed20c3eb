// The office's folder. Everything is in one file, so that each save is all or nothing.
import io
import json
import ./offices { Office }

const file_name = "office.json"

pub data Trouble { message: LogLine }

// Two copies of the program would each issue the same notice number, so only one may run.
pub fn lock(folder: Path) -> io.Lock {
  io.make_folders(folder) catch e { fail Trouble { message: "can't make the folder: {e}" } }
  io.lock("{folder}/", 0s) catch e {
    if e.reason is :busy {
      fail Trouble { message: "that folder is open in another window" }
    }

    fail Trouble { message: "can't use the folder: {e}" }
  }
}

// Returns none for a new office.
pub fn load(folder: Path) -> Office? {
  bytes = io.read("{folder}/{file_name}") catch e {
    if e.reason is :missing { return none }
    fail Trouble { message: "can't read the office's records: {e}" }
  }

  json.decode_saved<Office>(bytes) catch e {
    fail Trouble { message: "{file_name} is damaged, and has been left as it is: {e}" }
  }
}

pub fn save(folder: Path, office: Office) { io.save("{folder}/{file_name}", json.encode(office)) }
