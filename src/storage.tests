import sim
import system { FakeDisk }
import ./moments { test_now }

with Fs, Disk, FileInfo, FileControl = FakeDisk.new()

const opening = "Zone 6 is open to gillnets from June 14 through June 17"

fn with_draft() -> Office { Office { ..Office.new(), draft_text: opening } }

fn exported() -> Office {
  var office = with_draft()
  office.export(test_now()) catch blocked { panic("{blocked.reason}") }
  office
}

test "an office reads back as it was saved" {
  io.make_folders("office")
  var office = exported()
  save("office", edit office)
  expect load("office") == office and office.unwritten.is_empty()
}

test "whatever fails, a notice is either still a draft or in force with both of its files" {
  io.make_folders("office")
  var drafted = with_draft()
  save("office", edit drafted)

  is_confirmed = simulate(() => sim.with_crashes(() => {
    var office = (load("office") catch _ { return false }) else panic("the records are gone")
    if office.ledger.notices.is_empty() { office = exported() }
    save("office", edit office) catch _ { return false }
    true
  }))

  Disk.restart(Sim.below(9))

  // The next run finishes the job.
  var found = load("office") else panic("the records are gone")
  save("office", edit found)
  expect found == Office { ..exported(), unwritten: [] } or (found == drafted and not is_confirmed)
  for document in exported().unwritten {
    path: Path = "office/{document.name}"
    if found == drafted {
      expect not io.exists(path)
    } else {
      expect io.read_text(path) == document.text
    }
  }
}
