// Works the real program and its folder on a simulated machine, where waiting takes no time.
import extra/tui
import server/scenarios { HostProcess, becomes_true, main_host, read_file, start_command }

pub const quit = "\x11"
pub const export_keys = "\x18\x19"

pub const opening = "Zone 6 is open to gillnets until further notice"
pub const season = "Zone 6 is open to gillnets from June 14 until further notice."
pub const day_off = "The Dalles Pool is closed on June 15."

pub fn screen(program: HostProcess) -> Text {
  var pane = tui.Pane.new(80, 24, 0)
  _ = pane.push(program.terminal_output().bytes)
  pane.frame(0).text()
}

// Types the keys, and waits for the screen to show the text.
pub fn press(program: HostProcess, keys: Str, expected: Str) {
  program.type_text(keys)
  expect becomes_true(5s, () => screen(program).contains(expected))
}

pub fn start() -> HostProcess {
  program = start_command("office", has_terminal: true)
  press(program, "", "Draft of notice")
  program
}

// Exports a notice and quits.
pub fn issue_and_quit(notice: Str) {
  program = start()
  program.type_text("{notice}{export_keys}{quit}")
  expect program.wait_for_exit(5s) == 0
}

pub fn records() -> Text {
  read_file("office/office.json") else panic("there are no records")
}

pub fn every_file() -> Map<Text, List<u8>> {
  var files = Map<Text, List<u8>>()
  main_host().edit_disk(disk => files = disk.files)
  files
}

pub fn move_away(names: [Str]) {
  for name in names {
    main_host().edit_disk(disk => _ = disk.files.swap_remove("office/{name}"))
  }
}

pub fn set_free_bytes(count: Int) { main_host().edit_disk(disk => disk.free_bytes = count) }
