// A name has to stay on the list while a notice that used it has something open.
import ./offices { Blocked }
import ./renamed_offices {
  after_renaming, first_notice, lake_closure, lake_opening, pool_as, put_back,
}
import ./sections { under }
import ./test_offices { issue, office_with, problems_of, summary_of }

test "a misspelled former name leaves the place off the list" {
  var office = office_with(pool_as("Lake Umatilla, formerly John Day Pol"), [first_notice])
  expect issue(edit office, lake_closure) fails Blocked { .. }
  expect problems_of(office) == [put_back("John Day Pool", 1)]
}

test "a name stays on its line while a notice that used it has something open" {
  (line, name, notice) = each(
    ("Lake Umatilla", "John Day Pool", 1),
    ("Umatilla Pool, formerly Lake Umatilla", "John Day Pool", 1),
    ("John Day Pool", "Lake Umatilla", 2),
    ("Umatilla Pool, formerly John Day Pool", "Lake Umatilla", 2),
  )
  var office = after_renaming([lake_opening], pool_as(line))
  expect problems_of(office) == [put_back(name, notice)]
  expect issue(edit office, "Zone 6 is closed on June 22") fails Blocked { .. }
}

test "“formerly” can go once the old name's notices are closed, and they stay closed" {
  office = after_renaming(
    ["Lake Umatilla is closed until further notice.", lake_opening],
    pool_as("Lake Umatilla"),
  )
  expect problems_of(office).is_empty() and not summary_of(office).contains("John Day")
  expect under("Lake Umatilla", summary_of(office))
    == "  Open to set gillnets:\n    on Tue Aug 3 (notice 3, sentence 1)"
}
