// Saves and exports that meet a full disk, a file that's in the way, or a crash.
import tasks
import server/scenarios { becomes_true, read_file, start_command, write_file }
import ./machines { export_keys, move_away, opening, press, quit, screen, set_free_bytes, start }
import ./main { on_a_machine, save_interval }

// Exports the saved draft, and kills the program. Returns whether it had told her of the export.
fn try_to_export() -> Bool {
  program = start_command("office", has_terminal: true)
  program.type_text(export_keys)
  _ = tasks.sleep(3 * save_interval)
  program.signal(:kill)
  _ = program.wait_for_exit(5s)
  screen(program).contains("Exported notice-002.txt")
}

test "a full disk is reported until there's room" with scenarios {
  on_a_machine(() => {
    program = start()
    set_free_bytes(0)
    press(program, "Zone 6", "aren't saved")
    set_free_bytes(1_000_000)
    expect becomes_true(5s, () => not screen(program).contains("aren't saved"))
    expect read_file("office/office.json") is some(saved) and saved.contains("Zone 6\"")
  })
}

test "a draft that can't be saved is printed at the end" with scenarios {
  on_a_machine(() => {
    program = start()
    set_free_bytes(0)
    program.type_text("Note: keep me{quit}")
    expect program.wait_for_exit(5s) == 1 and screen(program).contains("Note: keep me")
  })
}

test "a file that's in an export's way is kept, and the export waits for it to go" with scenarios {
  on_a_machine(() => {
    program = start()
    write_file("office/notice-001.txt", "last year's")
    press(program, "{opening}{export_keys}", "in force, but its files aren't written")
    expect read_file("office/notice-001.txt") == "last year's"

    move_away(["notice-001.txt"])
    press(program, "", "Exported notice-001.txt")
  })
}

test "the folder opens while an export is still waiting behind another file" with scenarios {
  on_a_machine(() => {
    first = start()
    write_file("office/notice-001.txt", "last year's")
    first.type_text("{opening}{export_keys}{quit}")
    expect first.wait_for_exit(5s) == 1
    press(start(), "", "in force, but its files aren't written")
  })
}

test "an export that can't be saved is printed at the end, and is still a draft" with scenarios {
  on_a_machine(() => {
    program = start()
    program.type_text(opening)
    _ = tasks.sleep(2 * save_interval)
    set_free_bytes(0)
    press(program, export_keys, "aren't saved")
    expect not screen(program).contains("Exported")
    program.type_text(quit)
    expect program.wait_for_exit(5s) == 1
    printed = program.terminal_output().replace("\r\n", "\n")
    expect printed.contains("\n\n1. {opening}\n\nEarlier notices")
      and printed.contains("WHAT IS OPEN\nAs of")
    expect read_file("office/notice-001.txt") is none

    set_free_bytes(1_000_000)
    expect screen(start()).contains("1. Zone 6 is open")
  })
}

test "she's warned not to send out a printed notice that the records may lack" with scenarios {
  on_a_machine(() => {
    program = start()
    set_free_bytes(0)
    program.type_text("{opening}{export_keys}{quit}")
    expect program.wait_for_exit(5s) == 1
    expect program.terminal_output().contains("FISHERY NOTICE 1")
    expect program.terminal_output().contains("may not be in force")
    expect program.terminal_output().contains("see that F5 lists it")
  })
}

test "whatever fails during an export, no notice is lost or half issued" with scenarios {
  set_time_limit(120s)
  on_a_machine(() => {
    closure = "John Day Pool is closed until further notice"
    first = start()
    first.type_text("{opening}{export_keys}{closure}{quit}")
    expect first.wait_for_exit(5s) == 0
    earlier = (read_file("office/notice-001.txt"), read_file("office/summary-001.txt"))

    is_confirmed = simulate(() => try_to_export())

    last = start()
    is_issued = screen(last).contains("Draft of notice 3")
    expect is_issued or not is_confirmed
    expect screen(last).contains("1. John Day Pool is closed") != is_issued
    last.type_text(quit)
    expect last.wait_for_exit(5s) == 0

    expect (read_file("office/notice-001.txt"), read_file("office/summary-001.txt")) == earlier
    (notice, summary) = (read_file("office/notice-002.txt"), read_file("office/summary-002.txt"))
    if is_issued {
      expect notice?.contains("1. {closure}\n") == true
      expect summary?.count("(notice 1, sentence 1)") == 3
    } else {
      expect notice is none and summary is none
    }
  })
}
