// Records that are copied into the folder while the program runs.
import json
import sim
import tasks
import server/scenarios { main_host, read_file, write_file }
import ./machines {
  day_off, every_file, export_keys, issue_and_quit, move_away, press, quit, records, screen, season,
  set_free_bytes, start,
}
import ./main { idle_interval, on_a_machine, save_interval }
import ./offices { Office }
import ./screens { confirm_key, escape, export_key, f1, f5 }

const zone_closure = "Zone 6 is closed until further notice."
const start_again = "quit and start again"

// Leaves an office that has issued the season, and returns newer records whose notice 2 closes it.
fn newer_records() -> Text {
  issue_and_quit(season)
  older = records()
  issue_and_quit(zone_closure)
  newer = records()
  move_away(["notice-002.txt", "summary-002.txt"])
  write_file("office/office.json", older)
  newer
}

test "records that are copied in are left alone, and she's told to start again" with scenarios {
  on_a_machine(() => {
    newer = newer_records()
    program = start()
    write_file("office/office.json", newer)
    press(program, "Z", start_again)
    press(program, "one 6 is closed on June 15{export_keys}", "can't be exported")
    press(program, escape, "Draft of notice 2")
    program.type_text(quit)
    expect program.wait_for_exit(5s) == 1
    expect screen(program).contains("Zone 6 is closed on June 15")
      and not program.terminal_output().contains("FISHERY NOTICE")
    expect records() == newer and read_file("office/notice-002.txt") is none

    press(start(), f5, "1. {zone_closure}")
  })
}

test "quitting after records were copied in prints the draft, and says why" with scenarios {
  on_a_machine(() => {
    newer = newer_records()
    program = start()
    write_file("office/office.json", newer)
    program.type_text("{day_off}{quit}")
    expect program.wait_for_exit(5s) == 1
    expect program.terminal_output().replace("\r\n", "\n").ends_with("""
      {day_off}
      notices: office.json was changed by something else, and has been left as it is, so your latest changes aren't saved. Your work is printed above.

      """)
  })
}

test "a notice that's being previewed isn't issued once records are copied in" with scenarios {
  on_a_machine(() => {
    newer = newer_records()
    program = start()
    press(program, "{day_off}{export_key}", "Ready to export")
    _ = tasks.sleep(2 * save_interval)
    write_file("office/office.json", newer)
    press(program, confirm_key, start_again)
    press(program, escape, "Draft of notice 2")
  })
}

test "quitting fails if records were copied in, even with nothing to save" with scenarios {
  on_a_machine(() => {
    newer = newer_records()
    program = start()
    write_file("office/office.json", newer)
    program.type_text(quit)
    expect program.wait_for_exit(5s) == 1 and records() == newer
  })
}

test "records that are the same, missing or put back are saved over as usual" with scenarios {
  on_a_machine(() => {
    newer = newer_records()

    // It's compared with the bytes that were loaded, and not with how they would be written.
    loaded = "{records()}\n"
    write_file("office/office.json", loaded)
    program = start()
    if each(false, true) {
      write_file("office/office.json", newer)
      press(program, f1, start_again)
      press(program, f1, "Draft of notice")
    }

    if each(false, true) {
      move_away(["office.json"])
    } else {
      write_file("office/office.json", loaded)
    }

    press(program, "{day_off}{export_keys}", "Exported notice-002.txt")
    program.type_text(quit)
    expect program.wait_for_exit(5s) == 0 and records().contains(day_off)
  })
}

type Event = types | exports | waits | copies_in | removes | fills_disk | frees_disk

test "whatever comes before or after, records that it hasn't read are never saved over" (
  events: [Event],
  is_new: Bool,
) with scenarios {
  on_a_machine(() => {
    if not is_new { issue_and_quit(season) }
    program = start()

    // The folder as it was when records were last copied in, unless they've been removed since.
    var kept: Map<Text, List<u8>>? = none
    for at, event in events.first_items(8) {
      match event {
        :types => program.type_text("\r")
        :exports => program.type_text("\x1b[200~\n{day_off}\x1b[201~{export_keys}")
        :waits => _ = tasks.sleep(idle_interval)
        :copies_in => {
          copied = json.encode(Office { ..Office.new(), draft_text: "Note: copy {at}" })
          main_host().edit_disk(disk => disk.files["office/office.json"] = copy copied.bytes)
          kept = every_file()
        }
        :removes => {
          move_away(["office.json"])
          kept = none
        }
        :fills_disk => set_free_bytes(0)
        :frees_disk => set_free_bytes(1_000_000)
      }

      _ = tasks.sleep(save_interval * 3 / 5)
      expect kept is none or every_file() == kept
    }

    // Nor does it take its own records for another's.
    set_free_bytes(1_000_000)
    program.type_text(quit)
    expect program.wait_for_exit(5s) == if kept is none { 0 } else { 1 }
    expect kept is none or every_file() == kept
  })
}

test "a copy is lost only if it comes at the very moment of a save" with scenarios {
  on_a_machine(() => {
    copied = json.encode(Office { ..Office.new(), draft_text: "Note: a copy" })
    issue_and_quit(season)
    before = records()
    var lost = List<Int>()
    for operation in 1..=100 {
      write_file("office/office.json", before)
      program = start()
      (_, copying) = sim.pause_at_file_operation(
        operation,
        1m,
        () => {
          program.type_text("Z{quit}")
          program.wait_for_exit(5s)
        },
        _ => write_file("office/office.json", copied),
      )
      if copying is none { break }
      expect operation < 100
      if records() != copied { lost.push(operation) }
    }

    // These are the steps from the save's last look at the file to its rename.
    expect lost.all(operation => operation - lost[0] < 5)
  })
}
