// These tests run the real main on a simulated machine. This file has the example and damaged
// input, and the helpers for the main_*.tests files, which each take one part of the command.
import server/scenarios { CommandResult, run_command, write_file }
import ./nights

// The example was made up outside this program, for a mount whose terms are 310, -240, 95, -60, 180
// and -420, with 8 arcseconds of noise. Castor is half a degree off, and Antares hadn't risen.
pub const example: Str = embed "../examples/sightings.csv"
pub const example_report: Str = embed "../examples/report.txt"
pub const example_model: Str = embed "../examples/mount.model"
pub const example_targets: Str = embed "../examples/targets.csv"
pub const example_aimed: Str = embed "../examples/aimed.csv"
pub const old_model = "IH=1\nID=2\nCH=3\nNP=4\nMA=5\nME=6\n"

pub fn with_tool(scene: fn()) {
  scenarios.run(
    main,
    autostart: false,
    files: [("night.csv", example), ("old.model", old_model)],
    scene,
  )
}

pub fn first_lines(count: Int) -> Text { example.lines()[..count].join("\n") }

pub fn example_without_pier() -> Text {
  example.lines().map(line => line.cut_last(',').0).join("\n")
}

pub fn failure(exit_code: u8, message: Str) -> CommandResult {
  CommandResult { exit_code, stderr: "pointing: {message}\n" }
}

// Aims at these targets, and expects both files to stay as they were.
pub fn run_aiming(
  targets: [u8],
  with_model: [u8] = example_model,
  options: Str = "",
) -> CommandResult {
  write_file("targets.csv", targets)
  write_file("mount.model", with_model)
  ran = run_command("targets.csv --aim mount.model {options}")
  expect scenarios.read_file_bytes("targets.csv") == targets
  expect scenarios.read_file_bytes("mount.model") == with_model
  ran
}

test "the example is reported, from a file or standard input" with scenarios {
  printed = "{example_report}\n{example_model}"
  with_tool(() => {
    expect run_command("night.csv") == CommandResult { stdout: printed }
    expect run_command("-", input: example) == CommandResult { stdout: printed }
  })
}

const readme: Str = embed "../README.md"

test "README.md shows the example as it's printed" {
  for shown in [example_report, example_model, example_aimed] {
    indented = shown.lines().map(line => if line.is_empty() { "" } else { "    {line}" })
    expect readme.contains("\n\n{indented.join("\n")}\n\n")
  }
}

test "a repeat is printed with its own residual, and the line that it repeats" with scenarios {
  with_tool(() => {
    expect run_command("-", input: nights.never_synced)
      == CommandResult { stdout: "{nights.never_synced_printed}\n" }
  })
}

test "input that can't be read exits with 2" with scenarios {
  with_tool(() => {
    expect run_command("missing") == failure(2, `"missing": no such file or folder`)
    expect run_command("-", input: [0xff]) == failure(2, "the sightings aren't UTF-8")
    expect run_command("-", input: example.replace("west", "left"))
      == failure(2, `line 2: pier is "left", but has to be east or west`)
    expect run_command("").exit_code == 2
  })
}

test "a star's name can't send control characters to the terminal" with scenarios {
  with_tool(() => {
    expect run_command("- -o new.model", input: example.replace("Rigel", "R\u{1b}[2J")).stdout
      == example_report.replace("Rigel", "R\u{fffd}[2J")
  })
}

test "damaged input is reported or refused, without a panic" (position: u16, byte: u8)
    with scenarios {
  var input = copy example.bytes
  input[Int(position) % input.size] = byte
  with_tool(() => {
    ran = run_command("-", input: input)
    expect ran.exit_code <= 2 and ran.stdout.is_empty() == (ran.exit_code != 0)
  })
}
