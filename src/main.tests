// How the program takes over the terminal, and gives it back.
import tasks
import server/scenarios { HostProcess, read_file, run_command }
import ./machines { export_keys, opening, press, quit, screen, start }
import ./screens { confirm_key, escape, export_key, f1, f2, f3, f4, f5, undo }

// Runs a scene on a simulated machine that has the program. Other files' tests use this too.
pub fn on_a_machine(scene: fn()) { scenarios.run(main, autostart: false, scene) }

fn has_left_the_screen(program: HostProcess) -> Bool {
  program.terminal_output().contains("\x1b[?1049l")
}

test "it says so if there's no terminal" with scenarios {
  on_a_machine(() => {
    result = run_command("office")
    expect result.exit_code == 1 and result.stderr.contains("can't use the terminal")
  })
}

test "the draft is kept, however the program ends" with scenarios {
  on_a_machine(() => {
    first = start()
    press(first, "Zone 6", "Zone 6")
    match each(0..4) {
      0 => first.type_text(quit)
      1 => first.type_text("\x03")
      2 => first.signal(:term)
      else => {
        _ = tasks.sleep(2 * save_interval)
        first.signal(:kill)
      }
    }

    _ = first.wait_for_exit(5s)
    press(start(), " is", "Zone 6 is")
  })
}

test "Ctrl-C isn't a success, and the shell's screen is put back" with scenarios {
  on_a_machine(() => {
    program = start()
    program.type_text("\x03")
    expect program.wait_for_exit(5s) == 130 and not screen(program).contains("Draft of notice")
  })
}

test "Ctrl-Z does nothing on a page that has no editor" with scenarios {
  on_a_machine(() => {
    sentence = "Klickitat River is open to dip nets on June 20."
    (key, title) = each(
      (export_key, "Ready to export"),
      (f1, "Help"),
      (f3, "Summary"),
      (f4, "What each sentence changes"),
      (f5, "Issued notices"),
    )
    program = start()
    press(program, "{sentence}{key}", title)
    before = screen(program)
    program.type_text(undo)
    _ = tasks.sleep(1s)
    expect not has_left_the_screen(program) and screen(program) == before

    press(program, if key == export_key { confirm_key } else { export_keys }, "Exported")
    expect read_file("office/notice-001.txt")?.contains("1. {sentence}\n") == true
  })
}

// The last two are clicks, on the left of the screen and on the right.
const moves = [
  f1,
  f2,
  f3,
  f4,
  f5,
  export_key,
  confirm_key,
  escape,
  opening,
  "\t",
  "\x1b[Z",
  "\x1b[<0;9;3M\x1b[<0;9;3m",
  "\x1b[<0;60;5M\x1b[<0;60;5m",
]

test "wherever her keys and clicks have led, Ctrl-Z never takes the screen away" (
  choices: [u8],
  is_tiny: Bool,
) with scenarios {
  on_a_machine(() => {
    program = start()
    if is_tiny { program.resize(9, 2) }
    for choice in choices.first_items(5) {
      for keys in [moves[choice % moves.size], undo] {
        program.type_text(keys)
        _ = tasks.sleep(200ms)
      }
    }

    expect not has_left_the_screen(program)
  })
}
