// Records that earlier versions wrote, all of which have to open and mean what they did.
import system { FakeDisk }
import ./moments { test_now }
import ./names { example_list }
import ./offices { Office }
import ./sections { under }
import ./storage { reload, save_over }
import ./test_offices { issue, problems_of, summary_of }

with Fs, Disk, FileInfo, FileControl = FakeDisk.new()

// Its notice was exported when an excepted date ran from midnight to midnight, even in a night.
const excepted_night: Str = embed "../test/old_offices/excepted_night.json"

// Its hours were saved as a daily window, and not as a pattern of the week.
const daily_hours: Str = embed "../test/old_offices/daily_hours.json"

// Its notice was exported when any year could be typed.
const far_year: Str = embed "../test/old_offices/far_year.json"

// Its notice was exported when a comma could stand anywhere in an exception.
const stray_commas: Str = embed "../test/old_offices/stray_commas.json"

// Its third notice was exported with "The Dalles Pool, formerly John Day Pool", after one for each.
const joined_places: Str = embed "../test/old_offices/joined_places.json"

// Its third notice opened "John Day pool", as another place than the lake that had been called so.
const taken_name: Str = embed "../test/old_offices/taken_name.json"

fn loaded(records: Str) -> Office {
  Fs.files["office/office.json"] = copy records.bytes
  reload() else panic("the records are gone")
}

// Loads records that have no list, and exports one more notice with the example list.
fn after_issuing(records: Str, notice: Str) -> Office {
  var office = Office { ..loaded(records), list_text: example_list }
  issue(edit office, notice, test_now())
  office
}

test "an exported notice keeps its meaning, though its words would now be read another way" {
  office = after_issuing(excepted_night, "Klickitat River is closed on June 15")
  expect office.unwritten[1].text.contains("""
    Spring Creek Sanctuary
      Open to set gillnets and drift gillnets:
        from 12 am to 4 am on Wed Jun 16 (notice 1, sentence 1)
    """)
}

test "daily hours that an earlier version saved are the same, and stay so when they're saved again" {
  var office = after_issuing(daily_hours, "Zone 6 is closed on June 15")
  expect office.unwritten[1].text.ends_with("""
      Open to dip nets:
        daily from 8 pm to 1 am, from 8 pm Mon Jun 14 until further notice (notice 1, sentence 1)
        daily from 2 am to 4 am, from Tue Jun 15 until further notice (notice 1, sentence 1)

    """)
  save_over(edit office)
  expect reload() == office
}

test "an exported notice keeps its dates, however far off" {
  Fs.files["office/notice-001.txt"] = []
  office = after_issuing(far_year, "Klickitat River is open to dip nets on June 20.")
  period = "from Mon Jun 14, 2027 through Fri Jun 17, 2072 (notice 1, sentence 1)"
  expect office.unwritten[1].text.count(period) == 4
    and office.unwritten[1].text.contains("on Sun Jun 20 (notice 2, sentence 1)")
}

test "an exported notice keeps its meaning, though its commas would now be refused" {
  office = after_issuing(stray_commas, "Klickitat River is closed on June 15")
  expect office.unwritten[1].text.contains("""
    Spring Creek Sanctuary
      Open to set gillnets and drift gillnets:
        on Mondays through Fridays, from Mon Jun 14 through Fri Jul 30 (notice 1, sentence 1)

    """)
}

test "two places that an earlier version joined in a notice stay one, and can still be closed" {
  var office = loaded(joined_places)
  heading = "The Dalles Pool (formerly John Day Pool)"
  expect under(heading, summary_of(office)) == """
      Open to dip nets:
        from 9 am Sat Jan 9 through Mon Jun 14 (notice 2, sentence 1)
        from Wed Jun 16 until further notice (notice 2, sentence 1)
    """

  issue(edit office, "The Dalles Pool is closed until further notice")
  expect not summary_of(office).contains("Open to")
}

test "a place that an earlier version let take an old name stays open, and can be renamed" {
  var office = loaded(taken_name)
  open = "  Open to dip nets:\n    on Tue Jun 15 (notice 3, sentence 1)"
  expect under("John Day pool", summary_of(office)) == open
  expect problems_of(office)[0].contains("“John Day pool” is an old name of “Lake Umatilla”")

  office.list_text = office.list_text.replace("John Day pool", "Wind River, formerly John Day pool")
  issue(edit office, "Lake Umatilla is closed to dip nets on June 22.")
  expect under("Wind River (formerly John Day pool)", summary_of(office)) == open
  expect problems_of(office).is_empty()
}
