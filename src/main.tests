// These tests run the real main on a simulated machine, so waiting takes no time.
import tasks
import extra/tui
import server/scenarios {
  HostProcess, becomes_true, main_host, read_file, run_command, start_command, write_file,
}

const quit = "\x11"

fn screen(program: HostProcess) -> Text {
  var pane = tui.Pane.new(80, 24, 0)
  _ = pane.push(program.terminal_output().bytes)
  pane.frame(0).text()
}

// Types the keys, and waits for the screen to show the text.
fn press(program: HostProcess, keys: Str, expected: Str) {
  program.type_text(keys)
  expect becomes_true(5s, () => screen(program).contains(expected))
}

fn start() -> HostProcess {
  program = start_command("office", has_terminal: true)
  press(program, "", "Draft of notice")
  program
}

fn set_free_bytes(count: Int) { main_host().edit_disk(disk => disk.free_bytes = count) }

test "the draft is kept, however the program ends" with scenarios {
  scenarios.run(main, autostart: false, () => {
    first = start()
    press(first, "Zone 6", "Zone 6")
    match each(0..4) {
      0 => first.type_text(quit)
      1 => first.type_text("\x03")
      2 => first.signal(:term)
      else => {
        _ = tasks.sleep(2 * save_interval)
        first.signal(:kill)
      }
    }

    _ = first.wait_for_exit(5s)
    press(start(), " is", "Zone 6 is")
  })
}

test "Ctrl-C isn't a success, and the shell's screen is put back" with scenarios {
  scenarios.run(main, autostart: false, () => {
    program = start()
    program.type_text("\x03")
    expect program.wait_for_exit(5s) == 130 and not screen(program).contains("Draft of notice")
  })
}

test "a second copy can't open the same folder" with scenarios {
  scenarios.run(main, autostart: false, () => {
    first = start()
    second = start_command("office", has_terminal: true)
    expect second.wait_for_exit(5s) == 1
    first.type_text(quit)
    expect first.wait_for_exit(5s) == 0
  })
}

test "a full disk is reported until there's room" with scenarios {
  scenarios.run(main, autostart: false, () => {
    program = start()
    set_free_bytes(0)
    press(program, "Zone 6", "Not saved")
    set_free_bytes(1_000_000)
    expect becomes_true(5s, () => not screen(program).contains("Not saved"))
    expect read_file("office/office.json") is some(saved) and saved.contains("Zone 6\"")
  })
}

test "a draft that can't be saved is printed at the end" with scenarios {
  scenarios.run(main, autostart: false, () => {
    program = start()
    set_free_bytes(0)
    program.type_text("Note: keep me{quit}")
    expect program.wait_for_exit(5s) == 1 and screen(program).contains("Note: keep me")
  })
}

test "damaged records are left alone" with scenarios {
  scenarios.run(main, autostart: false, () => {
    write_file("office/office.json", "shopping list")
    result = run_command("office")
    expect result.exit_code == 1 and result.stderr.contains("is damaged")
    expect read_file("office/office.json") == "shopping list"
  })
}

test "it says so if there's no terminal" with scenarios {
  scenarios.run(main, autostart: false, () => {
    result = run_command("office")
    expect result.exit_code == 1 and result.stderr.contains("can't use the terminal")
  })
}
