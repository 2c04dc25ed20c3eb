// Which folders the program starts on, and what it remembers from the last time.
import json
import server/scenarios { read_file, run_command, start_command, write_file }
import ./machines {
  day_off, every_file, export_keys, issue_and_quit, move_away, opening, press, quit, records,
  screen, season, start,
}
import ./main { on_a_machine }
import ./offices { Office }
import ./screens { f3, f5 }

// Starts the program, which has to stop by itself and change no file. Returns what it said.
fn refusal() -> Text {
  before = every_file()
  program = start_command("office", has_terminal: true)
  expect program.wait_for_exit(5s) == 1 and every_file() == before
  program.terminal_output()
}

// Changes the list in the records, while the program isn't running.
fn change_list(from: Str, to: Str) {
  var office = json.decode_saved<Office>(records())
  office.list_text = office.list_text.replace(from, to)
  write_file("office/office.json", json.encode(office))
}

test "a second copy can't open the same folder" with scenarios {
  on_a_machine(() => {
    first = start()
    second = start_command("office", has_terminal: true)
    expect second.wait_for_exit(5s) == 1
    first.type_text(quit)
    expect first.wait_for_exit(5s) == 0
  })
}

test "damaged records are left alone" with scenarios {
  on_a_machine(() => {
    write_file("office/office.json", "shopping list")
    result = run_command("office")
    expect result.exit_code == 1 and result.stderr.contains("is damaged")
    expect read_file("office/office.json") == "shopping list"
  })
}

test "older records are refused until the later notice's files are moved away" with scenarios {
  on_a_machine(() => {
    issue_and_quit(season)
    backup = records()
    issue_and_quit(day_off)
    write_file("office/office.json", backup)
    said = refusal()
    expect said.contains("notice-002.txt") and said.contains("Restore") and said.contains("move")

    move_away(["notice-002.txt"])
    expect refusal().contains("summary-002.txt")
    move_away(["summary-002.txt"])
    expect screen(start()).contains("Draft of notice 2")
  })
}

test "a folder that has an export and no records isn't a new office" with scenarios {
  on_a_machine(() => {
    write_file("office/notice-014.txt", "FISHERY NOTICE 14")
    expect refusal().contains("notice-014.txt") and read_file("office/office.json") is none
  })
}

test "a folder that has only other files is a new office" with scenarios {
  on_a_machine(() => {
    write_file("office/notice-board.txt", "Potluck on Friday")
    write_file("office/notice-001.txt.bak", "FISHERY NOTICE 1")
    expect screen(start()).contains("Draft of notice 1")
  })
}

test "exports that have been moved away are still in force" with scenarios {
  on_a_machine(() => {
    issue_and_quit(season)
    issue_and_quit(day_off)
    move_away(["notice-001.txt", "summary-001.txt", "notice-002.txt", "summary-002.txt"])
    program = start()
    expect screen(program).contains("Draft of notice 3")
    press(program, f5, "FISHERY NOTICE 2")
    expect screen(program).contains("FISHERY NOTICE 1")
  })
}

test "an exported notice is in force the next time" with scenarios {
  on_a_machine(() => {
    first = start()
    first.type_text("{opening}{export_keys}{quit}")
    expect first.wait_for_exit(5s) == 0
    expect read_file("office/notice-001.txt") is some(notice) and notice.contains("1. {opening}")

    press(
      start(),
      "John Day Pool is closed until further notice{export_keys}",
      "Exported notice-002.txt",
    )
    summary = read_file("office/summary-002.txt") else panic("there's no summary")
    expect summary.count("(notice 1, sentence 1)") == 3
      and summary.contains("John Day Pool\n  Closed")
  })
}

test "a new name is still known after a restart, even without “formerly”" with scenarios {
  on_a_machine(() => {
    issue_and_quit(season)
    change_list("John Day Pool", "Lake Umatilla")
    change_list("\nLake Umatilla\n", "\nLake Umatilla, formerly John Day Pool\n")
    issue_and_quit("Lake Umatilla is closed until further notice.")
    closed = "Lake Umatilla (formerly John Day Pool)\n  Closed to all gear."
    expect read_file("office/summary-002.txt")?.contains(closed) == true

    program = start()
    press(program, f3, "Lake Umatilla (formerly John Day Pool)")
    program.type_text(quit)
    expect program.wait_for_exit(5s) == 0

    change_list(", formerly John Day Pool", "")
    issue_and_quit(day_off)
    summary = read_file("office/summary-003.txt") else panic("it wasn't exported")
    expect summary.contains("Lake Umatilla\n  Closed") and not summary.contains("John Day Pool")
  })
}
