// Runs the real main on a simulated machine, whose folder cod holds the season. The helpers are
// shared with src/rules/, which has a file of tests for each subject. The tests here are of the
// command line, and of files and output that can't be read or written.
import server/scenarios {
  CommandResult, main_host, read_file, run_command, start_command, write_file,
}
import ./folders { Folder, Headings }

const readme: Str = embed "../README.md"
const example = embed "../example/"
pub const expected_summary: Str = embed "../test/expected/summary.txt"
pub const expected_ida: Str = embed "../test/expected/ida.txt"

pub const settlement_headings = "season,holder,allocation_kg,leased_in_kg,leased_out_kg,landed_kg,owed_kg,debt_in_kg,debt_out_kg,overrun_kg,unused_kg,carryover_kg"

pub fn with_example(scene: fn()) {
  paths = example.map(((name, _)) => "cod/{name}")
  files = List.filled_by(example.size, i => (paths[i][..], example[i].1))
  scenarios.run(main, autostart: false, files: files, scene)
}

pub fn with_folder(folder: Folder, scene: fn()) {
  scenarios.run(main, autostart: false, () => {
    write_folder(folder)
    scene()
  })
}

pub fn write_folder(folder: Folder) {
  for sheet in folder.sheets() { write_file("cod/{sheet.file}", sheet.text) }
}

pub fn write_transfers(rows: [Text]) {
  write_file("cod/transfers.csv", "{Headings {}.transfers}\n{rows.join("\n")}")
}

pub fn add_row(path: Str, row: Str) {
  write_file(path, "{read_file(path) else panic("the folder has that file")}{row}\n")
}

pub fn add_newcomer(name: Str, group: Str, shares: Int) {
  add_row("cod/holders.csv", "{name},{group},{shares}")
  add_row("cod/last_season.csv", "2026,{name},0,0")
}

pub fn replace_in(path: Str, from: Str, to: Str) {
  text = read_file(path) else panic("the folder has that file")
  expect text.contains(from)
  write_file(path, text.replace(from, to))
}

// Makes the folder ready for `year`, after a season in which nobody fished.
pub fn roll_over(year: Int) {
  write_file("cod/last_season.csv", run_command("balances cod").stdout)
  write_file("cod/landings.csv", "season,holder,form,weight_kg\n{year - 1},Jon Dunn,whole,0")
  write_file(
    "cod/season.csv",
    "season,allowable_catch_kg,reserve_kg,carryover_percent\n{year},1000003,25000,10",
  )
}

// Runs a command that has to succeed.
pub fn printed(command: Str) -> Text {
  ran = run_command(command)
  expect ran.exit_code == 0 and ran.stderr == ""
  ran.stdout
}

// Each row's second cell, as far as any comma in it.
pub fn name_cells(command: Str) -> List<Text> {
  printed(command).lines().map(line => "{line.split(',').list()[1]}")
}

pub fn refusal(exit_code: u8, message: Str) -> CommandResult {
  CommandResult { exit_code, stderr: "quota: {message}\n" }
}

pub fn expect_every_command_refuses(message: Str) {
  for command in [
    "settlement cod",
    "summary cod",
    "balances cod",
    "statements cod",
    "statements cod --holder Bo",
  ] {
    expect run_command(command) == refusal(1, message)
  }
}

test "the README shows each report of the example just as it's printed" with scenarios {
  command = each(
    "settlement example",
    "summary example",
    `statements example --holder "Ida Dunn"`,
    "balances example",
  )
  with_example(() => {
    shown = "$ out/quota {command}\n{printed(command.replace("example", "cod"))}"
    block = shown.lines().map(line => if line == "" { "\n" } else { "    {line}\n" }).join("")
    expect readme.contains("\n\n{block}\n")
  })
}

test "a sheet that's missing or empty isn't taken for one with no rows" with scenarios {
  name = example[each(0..6)].0
  with_example(() => {
    main_host().edit_disk(disk => { _ = disk.files.swap_remove("cod/{name}") })
    expect run_command("balances cod") == refusal(2, "cod/{name}: no such file or folder")
    write_file("cod/{name}", "")
    ran = run_command("balances cod")
    expect ran.exit_code == 1 and ran.stdout == "" and ran.stderr.starts_with("quota: {name}: ")
  })
}

test "a missing file or a wrong command line exits with 2" with scenarios {
  with_example(() => {
    expect run_command("summary hake") == refusal(2, "hake/season.csv: no such file or folder")
    expect run_command("summary").exit_code == 2
  })
}

test "output that is lost exits with 3" with scenarios {
  with_example(() => {
    process = start_command("summary cod")
    process.close_output()
    expect process.wait_for_exit(1m) == 3
  })
}

test "a damaged file is accepted or refused, and never causes a panic" (
  which: u8,
  position: u16,
  new_byte: u8?,
) with scenarios {
  with_example(() => {
    (name, contents) = example[Int(which) % example.size]
    var damaged = copy contents
    at = Int(position) % damaged.size
    if new_byte is some(byte) { damaged[at] = byte } else { damaged.truncate(at) }
    write_file("cod/{name}", damaged)

    ran = run_command("summary cod")
    if damaged.utf8() is none {
      expect ran.exit_code == 2 and ran.stdout == ""
    } else if ran.stderr != "" {
      expect ran.exit_code == 1 and ran.stdout == ""
    } else {
      expect ran.exit_code == 0
    }
  })
}
