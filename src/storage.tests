import sim
import system { FakeDisk }
import ./moments { test_now }

with Fs, Disk, FileInfo, FileControl = FakeDisk.new()

const opening = "Zone 6 is open to gillnets from June 14 through June 17"

fn with_draft() -> Office { Office { ..Office.new(), draft_text: opening } }

fn exported() -> Office {
  var office = with_draft()
  office.export(test_now()) catch blocked { panic("{blocked.reason}") }
  office
}

pub fn reload() -> Office? {
  var seen = Seen.nothing()
  load("office", edit seen)
}

// Saves as a run does that has just loaded the folder.
pub fn save_over(edit office: Office) {
  var seen = Seen.nothing()
  _ = load("office", edit seen)
  save("office", edit office, edit seen)
}

test "an office reads back as it was saved" {
  io.make_folders("office")
  var office = exported()
  save_over(edit office)
  expect reload() == office and office.unwritten.is_empty()
}

test "whatever fails, a notice is either still a draft or in force with both of its files" {
  io.make_folders("office")
  var drafted = with_draft()
  save_over(edit drafted)

  is_confirmed = simulate(() => sim.with_crashes(() => {
    var seen = Seen.nothing()
    var office =
      (load("office", edit seen) catch _ { return false }) else panic("the records are gone")
    if office.ledger.notices.is_empty() { office = exported() }
    save("office", edit office, edit seen) catch _ { return false }
    true
  }))

  Disk.restart(Sim.below(9))

  // The next run finishes the job.
  var found = reload() else panic("the records are gone")
  save_over(edit found)
  expect found == Office { ..exported(), unwritten: [] } or (found == drafted and not is_confirmed)
  for document in exported().unwritten {
    path: Path = "office/{document.name}"
    if found == drafted {
      expect not io.exists(path)
    } else {
      expect io.read_text(path) == document.text
    }
  }
}

test "whatever fails, she's told that a notice is in force only if it is, and else is warned" {
  io.make_folders("office")
  var drafted = with_draft(), seen = Seen.nothing()
  save("office", edit drafted, edit seen)

  told: Text = simulate(() => {
    var office = exported(), known = copy seen
    save("office", edit office, edit known) catch trouble { return "{trouble.message}" }
    "the notice is in force"
  })

  Disk.restart(Sim.below(9))
  found = reload() else panic("the records are gone")
  if told.starts_with("the notice is in force") {
    expect found.ledger == exported().ledger
  } else {
    expect told.contains("may not be in force") and not io.exists("office/notice-001.txt")
  }
}

test "a save that failed isn't taken for another's, and trying it again makes it last" {
  io.make_folders("office")
  var drafted = with_draft(), seen = Seen.nothing()
  save("office", edit drafted, edit seen)

  var office = if each(false, true) { exported() } else { Office.new() }
  simulate(() => save("office", edit office, edit seen) catch _ {})
  expect not is_replaced("office", seen)
  save("office", edit office, edit seen)

  Disk.restart(Sim.below(9))
  expect reload() == office
}

// Exports a notice in the folder, as one run of the program does.
fn export_another() {
  _lock = lock("office")
  var seen = Seen.nothing()
  var office = load("office", edit seen) else Office.new()
  office.draft_text = opening
  office.export(test_now()) catch blocked { panic("{blocked.reason}") }
  save("office", edit office, edit seen)
}

test "whatever fails in a new office's first two runs, the folder still opens" {
  simulate(() => {
    for _ in 0..2 {
      sim.with_crashes(() => export_another() catch _ {})
    }
  })

  Disk.restart(Sim.below(9))
  io.make_folders("office")
  expect reload() succeeds
}

test "wherever the power is cut in an export, the folder still opens" {
  io.make_folders("office")
  if each(false, true) { export_another() }
  Disk.power_loss_after = each(0..40)
  export_another() catch _ {}
  Disk.restart(each(0..10))
  expect reload() succeeds
}

test "wherever the disk fills in an export, the folder still opens" {
  if each(false, true) { export_another() }
  Fs.free_bytes = 100 * each(0..50)
  export_another() catch _ {}
  expect reload() succeeds
}

type Issued = Int where 0 <= it <= 4

test "records from any earlier day open just if no later export is in the folder" (
  backed_up: Issued,
  is_kept: [Bool; 8],
) {
  io.make_folders("office")
  var office = Office.new(), backup: Office? = none, newest_lost: Text? = none
  for number in 1..=4 {
    office.draft_text = opening
    office.export(test_now())
    names = office.unwritten.map(document => document.name)
    save_over(edit office)
    if number == backed_up { backup = office }
    for at, name in reverse names {
      if not is_kept[2 * (number - 1) + at] {
        io.remove("office/{name}")
      } else if number > backed_up {
        newest_lost = name
      }
    }
  }

  io.remove("office/office.json")
  if backup is some(older) { io.save("office/office.json", json.encode(older)) }
  found = reload() catch trouble {
    expect newest_lost is some(name) and "{trouble.message}".contains(name)
    return
  }

  expect found == backup and newest_lost is none
}

test "only a name that's written as an export's counts" {
  name = each(
    "notice-2.txt",
    "notice-0002.txt",
    "notice-+02.txt",
    "notice-000.txt",
    "notice-.txt",
    "notice-002",
    "Notice-002.txt",
    "notice-002 copy.txt",
    "old-summary-002.txt",
  )
  Fs.files["office/{name}"] = []
  expect reload() is none
}

test "the highest number is named, however long it is" {
  highest = each("notice-1000.txt", "summary-1000.txt", "notice-{"9".repeat(30)}.txt")
  for name in ["notice-999.txt", "summary-999.txt", highest] { Fs.files["office/{name}"] = [] }
  expect reload() fails Trouble(trouble) and "{trouble.message}".contains(highest)
}

test "a folder that can't be listed isn't taken to be empty" {
  io.make_folders("office")
  Fs.list.answer_next(:failed(:denied))
  expect reload() fails Trouble { .. }
}

test "records in which a citation names two sentences, or no notice, are taken for damaged" {
  var office = Office { ..Office.new(), draft_text: "{opening}\n{opening}" }
  office.export(test_now())
  (sound, damaged) =
    each((`"sentence":2`, `"sentence":1`), (`"notice":1,"sentence":2`, `"notice":2,"sentence":2`))
  io.make_folders("office")
  io.save("office/office.json", json.encode(office))
  expect reload() == office

  io.save("office/office.json", json.encode(office).replace(sound, damaged))
  expect reload() fails Trouble { .. }
}
