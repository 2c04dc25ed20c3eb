// Drawn renamings, beside an office that renames nothing, and drawn lists that may make no sense.
import ./calendar { Grid, Row }
import ./drawn_hours { Occasion, Tick }
import ./drawn_sentences { Drawn }
import ./hours { Minute }
import ./moments { test_now }
import ./names { Kind, example_list }
import ./offices { Blocked, Office }
import ./remarks { Setting }
import ./sections { periods_in, under }
import ./test_offices { summary_of }

// The single names that drawn sentences spell out, less any "the".
table Renamed | original: Str     | line: Str {
  dalles      | "Dalles Pool"     | "The Dalles Pool"
  john_day    | "John Day Pool"   | "John Day Pool"
  klickitat   | "Klickitat River" | "Klickitat River"
  set         | "set gillnets"    | "set gillnets"
  hook        | "hook and line"   | "hook and line"
}

// After two changes The Dalles Pool is "Mark2 dalles".
fn Renamed.name_after(self, changes: Size) -> Text {
  if changes == 0 { @original } else { "Mark{changes} {@name}" }
}

// Its former names, the latest first.
fn Renamed.formerly(self, changes: Size) -> List<Text> {
  List.filled_by(changes, at => "formerly {@name_after(at)}").reversed()
}

fn in_new_names(text: Str, done: [Renamed]) -> Text {
  var changed = copy text
  for which in Set.of(done) {
    name = which.name_after(done.count(each => each == which))
    changed = changed.replace(which.line, name).replace(which.original, name)
  }

  changed
}

// Also gives the former names, as the list does, or else as the summary does.
fn with_former_names(text: Str, done: [Renamed], is_list: Bool) -> Text {
  var changed = in_new_names(text, done)
  for which in Set.of(done) {
    changes = done.count(each => each == which)
    (name, former) = (which.name_after(changes), which.formerly(changes).join(", "))
    changed = if is_list {
      changed.replace("\n{name}\n", "\n{name}, {former}\n")
    } else {
      changed.replace(name, "{name} ({former})")
    }
  }

  changed
}

// The calendar and the remarks, with the caret in the draft's one sentence.
fn Office.shown(self, start: Minute, now: Minute) -> (List<Row>, List<Text>) {
  list = @list()
  draft = @draft(list, now)
  setting = Setting.new(@ledger.sentences, draft, draft.sentences[0])
  grid = Grid { start, days: 4, cells_per_day: 6 }
  rows = calendar.rows(@ledger.sentences, draft, setting.changes, list, grid)
  (rows, setting.remarks(list).map(remark => remark.text))
}

data Turn { renamed: Renamed?, drawn: Drawn }
type Turns = List<Turn> where it.size <= 4

test "a sentence under new names does just what it would have under the old ones" (
  occasion: Occasion,
  turns: Turns,
) {
  now = occasion.first_minute(occasion.now())
  start = occasion.first_minute(Tick { date: 0, clock: 0 })
  var plain = Office.new(), renaming = Office.new(), done = List<Renamed>()
  for turn in turns {
    if turn.renamed is some(which) { done.push(which) }
    renaming.list_text = with_former_names(example_list, done, is_list: true)
    plain.draft_text = turn.drawn.mended(occasion).words(occasion)
    renaming.draft_text = in_new_names(plain.draft_text, done)

    (rows, remarks) = plain.shown(start, now)
    expect renaming.shown(start, now)
      == (
        rows.map(row => Row { ..row, label: in_new_names(row.label, done) }),
        remarks.map(text => in_new_names(text, done)),
      )

    plain.export(now)
    renaming.export(now)
    last = plain.unwritten.size - 1
    expect renaming.unwritten[last].text
      == with_former_names(plain.unwritten[last].text, done, is_list: false)
  }
}

type Place = ash | birch | cedar | fir
type Few = List<Place> where it.size <= 2
data ListLine { present: Place, former: Few }
type ListLines = List<ListLine> where it.size <= 2

// She writes a new list, and then opens or closes its first or last place, if she can.
data Step { first: ListLine, rest: ListLines, is_opening: Bool, names_last: Bool }

fn ListLine.names(self) -> List<Text> { ([@present] + @former).map(place => place.name) }

// The notice that the summary cites for this line's place, if it's open.
fn ListLine.opened_by(self, summary: Str) -> Int? {
  former = @former.map(place => "formerly {place.name}").join(", ")
  heading = if former.is_empty() { copy @present.name } else { "{@present.name} ({former})" }
  (try under(heading, summary).cut_text("(notice ").1).cut(',').0.to_int()
}

test "whatever is done to the list, nothing opens or closes but by a notice that names it" (
  steps: [Step],
) {
  var office = Office.new(), issued = List<(Place, Bool)>()
  for step in steps.first_items(30) {
    before = periods_in(summary_of(office, test_now())).sorted()
    lines = [step.first] + step.rest
    typed = lines.map(line => line.names().join(", formerly ")).join("\n")
    office.list_text = "Gear:\nnets\nPlaces:\n{typed}"
    expect periods_in(summary_of(office, test_now())).sorted() == before

    chosen = if step.names_last { lines[lines.size - 1] } else { step.first }
    state = if step.is_opening { "open" } else { "closed" }
    office.draft_text = "{chosen.present.name} is {state} to nets until further notice"
    office.export(test_now()) catch Blocked(_) { continue }
    issued.push((chosen.present, step.is_opening))

    summary = summary_of(office, test_now())
    expect (chosen.opened_by(summary) == issued.size) == step.is_opening
    expect lines.count(line => line.opened_by(summary) is not none) == periods_in(summary).size

    // What's open is open by the last notice that used any of the names in its heading.
    for line in lines {
      notice = line.opened_by(summary) else continue
      expect issued.find_last_where(each => line.names().has(each.0.name)) == notice - 1
      expect issued[notice - 1].1
    }
  }
}

// A sentence reads all of these as one name.
type Spelling = plain | capitals | with_the

data Spelled { place: Place, spelling: Spelling }
type FormerNames = List<Spelled> where it.size <= 2

// She puts this line in place of the last, and uses its name in a notice if she can.
data Respelling { present: Spelled, former: FormerNames, only_excepts: Bool }

fn Spelled.text(self) -> Text {
  match @spelling {
    :plain => @place.name
    :capitals => @place.name.upper_ascii()
    :with_the => "The {@place.name}"
  }
}

test "names that notices have used for separate places never share a line, and others can" (
  steps: [Respelling],
  is_plain: Bool,
) {
  // For each name that's been used, the step at which its place was first spoken of.
  var office = Office.new(), place_of = Map<Place, Size>()
  for at, step in steps.first_items(30) {
    line = ([step.present] + step.former).map(name => {
      if is_plain { Spelled { ..name, spelling: :plain } } else { name }
    })

    typed = line.map(name => name.text()).join(", formerly ")
    office.list_text = "Gear:\nnets\nPlaces:\nWeir\n{typed}"
    places = Set.of(line.filter_map(name => place_of.get(name.place))).keys()
    is_refused = not office.list().mistakes.is_empty()
    if places.size > 1 or is_plain { expect is_refused == (places.size > 1) }
    if is_refused { continue }

    office.draft_text = if step.only_excepts {
      "Weir is closed until further notice, except Weir and {line[0].text()} on June 20"
    } else {
      "{line[0].text()} is closed until further notice"
    }

    office.export(test_now())
    place_of[step.present.place] = places.first() else at
  }
}

const chain: List<Place> = [:ash, :birch, :cedar]

// The lines of a list, each below its own heading, after a place and gear that never change.
fn list_of(lines: [(Kind, Text)]) -> Text {
  "Places:\nWeir\nGear:\nnets\n{lines.map(((kind, line)) => "{kind.heading}\n{line}\n").join("")}"
}

// Notices have used each name of the chain in turn, for one place or kind of gear.
fn renamed_twice(kind: Kind) -> Office {
  var office = Office.new()
  for line in ["ash", "birch, formerly ash", "cedar, formerly birch"] {
    office.list_text = list_of([(kind, line)])
    office.draft_text = "All places are closed until further notice"
    office.export(test_now())
  }

  office
}

test "however a renamed one's name is put on a line, it's refused or means the same as ever" {
  (kind, section) = (each(Kind.all), each(Kind.all))
  var office = renamed_twice(kind)
  member = if section is :place { "Weir" } else { "nets" }
  for place in chain {
    for spelling in Spelling.all {
      name = Spelled { place, spelling }.text()
      for line in [name, "{name} = {member}", "fir, formerly {name}"] {
        // While it's on the list, no other line can have any of its names.
        for own in chain {
          lines: List<(Kind, Text)> = [(kind, own.name), (section, line)]
          for ordered in [lines, lines.reversed()] {
            office.list_text = list_of(ordered)
            expect office.list().mistakes.size == 1
          }
        }

        // Once it has left, just its last name is free, as when a closed place is split in two.
        office.list_text = list_of([(section, line)])
        list = office.list()
        if section == kind and list.mistakes.is_empty() and not line.contains("=") {
          expect list.singles(kind).has("ash")
        } else {
          expect list.mistakes.is_empty() == (place is :cedar)
        }
      }
    }
  }
}
