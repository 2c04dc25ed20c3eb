// These tests run the real main on a simulated machine, so waiting takes no time.
import json
import sim
import tasks
import extra/tui
import server/scenarios {
  HostProcess, becomes_true, main_host, read_file, run_command, start_command, write_file,
}
import ./screens { confirm_key, export_key, escape, f1, f2, f3, f4, f5, undo }

const quit = "\x11"
const opening = "Zone 6 is open to gillnets until further notice"
const export_keys = "\x18\x19"

fn screen(program: HostProcess) -> Text {
  var pane = tui.Pane.new(80, 24, 0)
  _ = pane.push(program.terminal_output().bytes)
  pane.frame(0).text()
}

// Types the keys, and waits for the screen to show the text.
fn press(program: HostProcess, keys: Str, expected: Str) {
  program.type_text(keys)
  expect becomes_true(5s, () => screen(program).contains(expected))
}

fn start() -> HostProcess {
  program = start_command("office", has_terminal: true)
  press(program, "", "Draft of notice")
  program
}

fn set_free_bytes(count: Int) { main_host().edit_disk(disk => disk.free_bytes = count) }

test "the draft is kept, however the program ends" with scenarios {
  scenarios.run(main, autostart: false, () => {
    first = start()
    press(first, "Zone 6", "Zone 6")
    match each(0..4) {
      0 => first.type_text(quit)
      1 => first.type_text("\x03")
      2 => first.signal(:term)
      else => {
        _ = tasks.sleep(2 * save_interval)
        first.signal(:kill)
      }
    }

    _ = first.wait_for_exit(5s)
    press(start(), " is", "Zone 6 is")
  })
}

test "Ctrl-C isn't a success, and the shell's screen is put back" with scenarios {
  scenarios.run(main, autostart: false, () => {
    program = start()
    program.type_text("\x03")
    expect program.wait_for_exit(5s) == 130 and not screen(program).contains("Draft of notice")
  })
}

fn has_left_the_screen(program: HostProcess) -> Bool {
  program.terminal_output().contains("\x1b[?1049l")
}

test "Ctrl-Z does nothing on a page that has no editor" with scenarios {
  scenarios.run(main, autostart: false, () => {
    sentence = "Klickitat River is open to dip nets on June 20."
    (key, title) = each(
      (export_key, "Ready to export"),
      (f1, "Help"),
      (f3, "Summary"),
      (f4, "What each sentence changes"),
      (f5, "Issued notices"),
    )
    program = start()
    press(program, "{sentence}{key}", title)
    before = screen(program)
    program.type_text(undo)
    _ = tasks.sleep(1s)
    expect not has_left_the_screen(program) and screen(program) == before

    press(program, if key == export_key { confirm_key } else { export_keys }, "Exported")
    expect read_file("office/notice-001.txt")?.contains("1. {sentence}\n") == true
  })
}

// The last two are clicks, on the left of the screen and on the right.
const moves = [
  f1,
  f2,
  f3,
  f4,
  f5,
  export_key,
  confirm_key,
  escape,
  opening,
  "\t",
  "\x1b[Z",
  "\x1b[<0;9;3M\x1b[<0;9;3m",
  "\x1b[<0;60;5M\x1b[<0;60;5m",
]

test "wherever her keys and clicks have led, Ctrl-Z never takes the screen away" (
  choices: [u8],
  is_tiny: Bool,
) with scenarios {
  scenarios.run(main, autostart: false, () => {
    program = start()
    if is_tiny { program.resize(9, 2) }
    for choice in choices.first_items(5) {
      for keys in [moves[choice % moves.size], undo] {
        program.type_text(keys)
        _ = tasks.sleep(200ms)
      }
    }

    expect not has_left_the_screen(program)
  })
}

test "a second copy can't open the same folder" with scenarios {
  scenarios.run(main, autostart: false, () => {
    first = start()
    second = start_command("office", has_terminal: true)
    expect second.wait_for_exit(5s) == 1
    first.type_text(quit)
    expect first.wait_for_exit(5s) == 0
  })
}

test "a full disk is reported until there's room" with scenarios {
  scenarios.run(main, autostart: false, () => {
    program = start()
    set_free_bytes(0)
    press(program, "Zone 6", "aren't saved")
    set_free_bytes(1_000_000)
    expect becomes_true(5s, () => not screen(program).contains("aren't saved"))
    expect read_file("office/office.json") is some(saved) and saved.contains("Zone 6\"")
  })
}

test "a draft that can't be saved is printed at the end" with scenarios {
  scenarios.run(main, autostart: false, () => {
    program = start()
    set_free_bytes(0)
    program.type_text("Note: keep me{quit}")
    expect program.wait_for_exit(5s) == 1 and screen(program).contains("Note: keep me")
  })
}

test "damaged records are left alone" with scenarios {
  scenarios.run(main, autostart: false, () => {
    write_file("office/office.json", "shopping list")
    result = run_command("office")
    expect result.exit_code == 1 and result.stderr.contains("is damaged")
    expect read_file("office/office.json") == "shopping list"
  })
}

// Exports a notice and quits.
fn issue(notice: Str) {
  program = start()
  program.type_text("{notice}{export_keys}{quit}")
  expect program.wait_for_exit(5s) == 0
}

fn move_away(names: [Str]) {
  for name in names {
    main_host().edit_disk(disk => _ = disk.files.swap_remove("office/{name}"))
  }
}

fn every_file() -> Map<Text, List<u8>> {
  var files = Map<Text, List<u8>>()
  main_host().edit_disk(disk => files = disk.files)
  files
}

// Starts the program, which has to stop by itself and change no file. Returns what it said.
fn refusal() -> Text {
  before = every_file()
  program = start_command("office", has_terminal: true)
  expect program.wait_for_exit(5s) == 1 and every_file() == before
  program.terminal_output()
}

const season = "Zone 6 is open to gillnets from June 14 until further notice."
const day_off = "The Dalles Pool is closed on June 15."

test "older records are refused until the later notice's files are moved away" with scenarios {
  scenarios.run(main, autostart: false, () => {
    issue(season)
    backup = read_file("office/office.json") else panic("there are no records")
    issue(day_off)
    write_file("office/office.json", backup)
    said = refusal()
    expect said.contains("notice-002.txt") and said.contains("Restore") and said.contains("move")

    move_away(["notice-002.txt"])
    expect refusal().contains("summary-002.txt")
    move_away(["summary-002.txt"])
    expect screen(start()).contains("Draft of notice 2")
  })
}

fn records() -> Text {
  read_file("office/office.json") else panic("there are no records")
}

const zone_closure = "Zone 6 is closed until further notice."
const start_again = "quit and start again"

// Leaves an office that has issued the season, and returns newer records whose notice 2 closes it.
fn newer_records() -> Text {
  issue(season)
  older = records()
  issue(zone_closure)
  newer = records()
  move_away(["notice-002.txt", "summary-002.txt"])
  write_file("office/office.json", older)
  newer
}

test "records that are copied in are left alone, and she's told to start again" with scenarios {
  scenarios.run(main, autostart: false, () => {
    newer = newer_records()
    program = start()
    write_file("office/office.json", newer)
    press(program, "Z", start_again)
    press(program, "one 6 is closed on June 15{export_keys}", "can't be exported")
    press(program, escape, "Draft of notice 2")
    program.type_text(quit)
    expect program.wait_for_exit(5s) == 1
    expect screen(program).contains("Zone 6 is closed on June 15")
      and not program.terminal_output().contains("FISHERY NOTICE")
    expect records() == newer and read_file("office/notice-002.txt") is none

    press(start(), f5, "1. {zone_closure}")
  })
}

test "quitting after records were copied in prints the draft, and says why" with scenarios {
  scenarios.run(main, autostart: false, () => {
    newer = newer_records()
    program = start()
    write_file("office/office.json", newer)
    program.type_text("{day_off}{quit}")
    expect program.wait_for_exit(5s) == 1
    expect program.terminal_output().replace("\r\n", "\n").ends_with("""
      {day_off}
      notices: office.json was changed by something else, and has been left as it is, so your latest changes aren't saved. Your work is printed above.

      """)
  })
}

test "a notice that's being previewed isn't issued once records are copied in" with scenarios {
  scenarios.run(main, autostart: false, () => {
    newer = newer_records()
    program = start()
    press(program, "{day_off}{export_key}", "Ready to export")
    _ = tasks.sleep(2 * save_interval)
    write_file("office/office.json", newer)
    press(program, confirm_key, start_again)
    press(program, escape, "Draft of notice 2")
  })
}

test "quitting fails if records were copied in, even with nothing to save" with scenarios {
  scenarios.run(main, autostart: false, () => {
    newer = newer_records()
    program = start()
    write_file("office/office.json", newer)
    program.type_text(quit)
    expect program.wait_for_exit(5s) == 1 and records() == newer
  })
}

test "records that are the same, missing or put back are saved over as usual" with scenarios {
  scenarios.run(main, autostart: false, () => {
    newer = newer_records()

    // It's compared with the bytes that were loaded, and not with how they would be written.
    loaded = "{records()}\n"
    write_file("office/office.json", loaded)
    program = start()
    if each(false, true) {
      write_file("office/office.json", newer)
      press(program, f1, start_again)
      press(program, f1, "Draft of notice")
    }

    if each(false, true) {
      move_away(["office.json"])
    } else {
      write_file("office/office.json", loaded)
    }

    press(program, "{day_off}{export_keys}", "Exported notice-002.txt")
    program.type_text(quit)
    expect program.wait_for_exit(5s) == 0 and records().contains(day_off)
  })
}

type Event = types | exports | waits | copies_in | removes | fills_disk | frees_disk

test "whatever comes before or after, records that it hasn't read are never saved over" (
  events: [Event],
  is_new: Bool,
) with scenarios {
  scenarios.run(main, autostart: false, () => {
    if not is_new { issue(season) }
    program = start()

    // The folder as it was when records were last copied in, unless they've been removed since.
    var kept: Map<Text, List<u8>>? = none
    for at, event in events.first_items(8) {
      match event {
        :types => program.type_text("\r")
        :exports => program.type_text("\x1b[200~\n{day_off}\x1b[201~{export_keys}")
        :waits => _ = tasks.sleep(idle_interval)
        :copies_in => {
          copied = json.encode(Office { ..Office.new(), draft_text: "Note: copy {at}" })
          main_host().edit_disk(disk => disk.files["office/office.json"] = copy copied.bytes)
          kept = every_file()
        }
        :removes => {
          move_away(["office.json"])
          kept = none
        }
        :fills_disk => set_free_bytes(0)
        :frees_disk => set_free_bytes(1_000_000)
      }

      _ = tasks.sleep(save_interval * 3 / 5)
      expect kept is none or every_file() == kept
    }

    // Nor does it take its own records for another's.
    set_free_bytes(1_000_000)
    program.type_text(quit)
    expect program.wait_for_exit(5s) == if kept is none { 0 } else { 1 }
    expect kept is none or every_file() == kept
  })
}

// Changes the list in the records, while the program isn't running.
fn change_list(from: Str, to: Str) {
  saved = read_file("office/office.json") else panic("there are no records")
  var office = json.decode_saved<Office>(saved)
  office.list_text = office.list_text.replace(from, to)
  write_file("office/office.json", json.encode(office))
}

test "a new name is still known after a restart, even without “formerly”" with scenarios {
  scenarios.run(main, autostart: false, () => {
    issue(season)
    change_list("John Day Pool", "Lake Umatilla")
    change_list("\nLake Umatilla\n", "\nLake Umatilla, formerly John Day Pool\n")
    issue("Lake Umatilla is closed until further notice.")
    closed = "Lake Umatilla (formerly John Day Pool)\n  Closed to all gear."
    expect read_file("office/summary-002.txt")?.contains(closed) == true

    program = start()
    press(program, f3, "Lake Umatilla (formerly John Day Pool)")
    program.type_text(quit)
    expect program.wait_for_exit(5s) == 0

    change_list(", formerly John Day Pool", "")
    issue(day_off)
    summary = read_file("office/summary-003.txt") else panic("it wasn't exported")
    expect summary.contains("Lake Umatilla\n  Closed") and not summary.contains("John Day Pool")
  })
}

test "a folder that has an export and no records isn't a new office" with scenarios {
  scenarios.run(main, autostart: false, () => {
    write_file("office/notice-014.txt", "FISHERY NOTICE 14")
    expect refusal().contains("notice-014.txt") and read_file("office/office.json") is none
  })
}

test "a folder that has only other files is a new office" with scenarios {
  scenarios.run(main, autostart: false, () => {
    write_file("office/notice-board.txt", "Potluck on Friday")
    write_file("office/notice-001.txt.bak", "FISHERY NOTICE 1")
    expect screen(start()).contains("Draft of notice 1")
  })
}

test "exports that have been moved away are still in force" with scenarios {
  scenarios.run(main, autostart: false, () => {
    issue(season)
    issue(day_off)
    move_away(["notice-001.txt", "summary-001.txt", "notice-002.txt", "summary-002.txt"])
    program = start()
    expect screen(program).contains("Draft of notice 3")
    press(program, f5, "FISHERY NOTICE 2")
    expect screen(program).contains("FISHERY NOTICE 1")
  })
}

test "it says so if there's no terminal" with scenarios {
  scenarios.run(main, autostart: false, () => {
    result = run_command("office")
    expect result.exit_code == 1 and result.stderr.contains("can't use the terminal")
  })
}

test "an exported notice is in force the next time" with scenarios {
  scenarios.run(main, autostart: false, () => {
    first = start()
    first.type_text("{opening}{export_keys}{quit}")
    expect first.wait_for_exit(5s) == 0
    expect read_file("office/notice-001.txt") is some(notice) and notice.contains("1. {opening}")

    press(
      start(),
      "John Day Pool is closed until further notice{export_keys}",
      "Exported notice-002.txt",
    )
    summary = read_file("office/summary-002.txt") else panic("there's no summary")
    expect summary.count("(notice 1, sentence 1)") == 3
      and summary.contains("John Day Pool\n  Closed")
  })
}

test "a file that's in an export's way is kept, and the export waits for it to go" with scenarios {
  scenarios.run(main, autostart: false, () => {
    program = start()
    write_file("office/notice-001.txt", "last year's")
    press(program, "{opening}{export_keys}", "in force, but its files aren't written")
    expect read_file("office/notice-001.txt") == "last year's"

    move_away(["notice-001.txt"])
    press(program, "", "Exported notice-001.txt")
  })
}

test "the folder opens while an export is still waiting behind another file" with scenarios {
  scenarios.run(main, autostart: false, () => {
    first = start()
    write_file("office/notice-001.txt", "last year's")
    first.type_text("{opening}{export_keys}{quit}")
    expect first.wait_for_exit(5s) == 1
    press(start(), "", "in force, but its files aren't written")
  })
}

test "an export that can't be saved is printed at the end, and is still a draft" with scenarios {
  scenarios.run(main, autostart: false, () => {
    program = start()
    program.type_text(opening)
    _ = tasks.sleep(2 * save_interval)
    set_free_bytes(0)
    press(program, export_keys, "aren't saved")
    expect not screen(program).contains("Exported")
    program.type_text(quit)
    expect program.wait_for_exit(5s) == 1
    printed = program.terminal_output().replace("\r\n", "\n")
    expect printed.contains("\n\n1. {opening}\n\nEarlier notices")
      and printed.contains("WHAT IS OPEN\nAs of")
    expect read_file("office/notice-001.txt") is none

    set_free_bytes(1_000_000)
    expect screen(start()).contains("1. Zone 6 is open")
  })
}

test "she's warned not to send out a printed notice that the records may lack" with scenarios {
  scenarios.run(main, autostart: false, () => {
    program = start()
    set_free_bytes(0)
    program.type_text("{opening}{export_keys}{quit}")
    expect program.wait_for_exit(5s) == 1
    expect program.terminal_output().contains("FISHERY NOTICE 1")
    expect program.terminal_output().contains("may not be in force")
    expect program.terminal_output().contains("see that F5 lists it")
  })
}

// Exports the saved draft, and kills the program. Returns whether it had told her of the export.
fn try_to_export() -> Bool {
  program = start_command("office", has_terminal: true)
  program.type_text(export_keys)
  _ = tasks.sleep(3 * save_interval)
  program.signal(:kill)
  _ = program.wait_for_exit(5s)
  screen(program).contains("Exported notice-002.txt")
}

test "whatever fails during an export, no notice is lost or half issued" with scenarios {
  set_time_limit(120s)
  scenarios.run(main, autostart: false, () => {
    closure = "John Day Pool is closed until further notice"
    first = start()
    first.type_text("{opening}{export_keys}{closure}{quit}")
    expect first.wait_for_exit(5s) == 0
    earlier = (read_file("office/notice-001.txt"), read_file("office/summary-001.txt"))

    is_confirmed = simulate(() => try_to_export())

    last = start()
    is_issued = screen(last).contains("Draft of notice 3")
    expect is_issued or not is_confirmed
    expect screen(last).contains("1. John Day Pool is closed") != is_issued
    last.type_text(quit)
    expect last.wait_for_exit(5s) == 0

    expect (read_file("office/notice-001.txt"), read_file("office/summary-001.txt")) == earlier
    (notice, summary) = (read_file("office/notice-002.txt"), read_file("office/summary-002.txt"))
    if is_issued {
      expect notice?.contains("1. {closure}\n") == true
      expect summary?.count("(notice 1, sentence 1)") == 3
    } else {
      expect notice is none and summary is none
    }
  })
}

test "a copy is lost only if it comes at the very moment of a save" with scenarios {
  scenarios.run(main, autostart: false, () => {
    copied = json.encode(Office { ..Office.new(), draft_text: "Note: a copy" })
    issue(season)
    before = records()
    var lost = List<Int>()
    for operation in 1..=100 {
      write_file("office/office.json", before)
      program = start()
      (_, copying) = sim.pause_at_file_operation(
        operation,
        1m,
        () => {
          program.type_text("Z{quit}")
          program.wait_for_exit(5s)
        },
        _ => write_file("office/office.json", copied),
      )
      if copying is none { break }
      expect operation < 100
      if records() != copied { lost.push(operation) }
    }

    // These are the steps from the save's last look at the file to its rename.
    expect lost.all(operation => operation - lost[0] < 5)
  })
}
