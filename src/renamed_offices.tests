// Offices and lists in which John Day Pool is renamed, for the tests of renaming.
import ./names { example_list }
import ./offices { Office }
import ./test_offices { issue, office_with }

pub const first_notice = """
  Zone 6 is open to platform gear until further notice.
  Zone 6 is open to gillnets weekly from 6 am Monday to 6 pm Thursday, from June 14 through July 29, except Spring Creek Sanctuary.
  """

pub const lake = "Lake Umatilla, formerly John Day Pool"
pub const lake_heading = "Lake Umatilla (formerly John Day Pool)"
pub const lake_closure = "Lake Umatilla is closed to gillnets on June 22."
pub const lake_opening = "Lake Umatilla is open to set gillnets on August 3."
pub const dip_nets_in = "is open to dip nets until further notice."

// Puts `line` in place of the line for `name`, and uses its new name in the groups.
pub fn with_line(list: Str, name: Str, line: Str) -> Text {
  list.lines()
    .map(each => {
      if each == name { copy line } else { each.replace(name, line.cut(',').0) }
    })
    .join("\n")
}

pub fn pool_as(line: Str) -> Text { with_line(example_list, "John Day Pool", line) }

// An office that renamed the pool, exported these, and then changed its list again.
pub fn after_renaming(notices: [Str], list_text: Str) -> Office {
  var office = office_with(pool_as(lake), [first_notice])
  for text in notices { issue(edit office, text) }
  office.list_text = list_text
  office
}

pub fn put_back(name: Str, notice: Size) -> Text {
  "Put “{name}” back on a line of its own. Notice {notice} still has it open. If it has a new name, write “NEW NAME, formerly {name}”."
}
