// Tests of the whole command: what --out saves, and what it refuses to replace.
import server/scenarios {
  CommandResult, check_all_or_nothing, read_file, run_command, start_command, write_file,
}
import ./made_up { Night }
import ./main {
  example, example_aimed, example_model, example_report, example_targets, example_without_pier,
  failure, first_lines, old_model, run_aiming, with_tool,
}

test "--out saves the model instead of printing it" with scenarios {
  name = each("old.model", "new.model")
  with_tool(() => {
    expect run_command("night.csv --out {name}") == CommandResult { stdout: example_report }
    expect read_file(name) == example_model
  })
}

test "a refused fit leaves the old model" with scenarios {
  with_tool(() => {
    expect run_command("- --out old.model", input: first_lines(5)).exit_code == 1
    expect read_file("old.model") == old_model
  })
}

test "the model is saved even if the report's reader has gone" with scenarios {
  with_tool(() => {
    tool = start_command("- --out old.model")
    tool.close_output()
    tool.type_text(example)
    tool.close_input()
    expect tool.wait_for_exit(1m) == 141
    expect read_file("old.model") == example_model
  })
}

test "the model never replaces the sightings" with scenarios {
  with_tool(() => {
    expect run_command("night.csv --out ./night.csv")
      == failure(2, "--out would replace the sightings")
    expect read_file("night.csv") == example
  })
}

test "sightings that come through a pipe aren't replaced" with scenarios {
  with_tool(() => {
    expect run_command("- --out night.csv", input: example)
      == failure(2, "--out would replace the sightings")
    expect read_file("night.csv") == example
  })
}

// The file may be one that the astronomer has to filter or convert before the tool can read it.
test "no file of sightings is replaced, whichever sightings are fitted" (
  seed: u64,
  count: u8,
  notes: List<u8>,
  is_in_capitals: Bool,
  has_semicolons: Bool,
  is_piped: Bool,
) with scenarios {
  var text = made_up.csv(Night { seed, count: Int(count) }.sightings())
  if is_in_capitals { text = text.upper_ascii() }
  if has_semicolons { text = text.replace(",", ";") }
  contents = concat([notes, "\n", text])
  with_tool(() => {
    write_file("other.csv", contents)
    ran = run_command("{if is_piped { "-" } else { "night.csv" }} -o other.csv", input: example)
    expect scenarios.read_file_bytes("other.csv") == contents
    expect ran == failure(2, "--out would replace the sightings")
  })
}

fn not_replaced(name: Str) -> CommandResult {
  failure(
    2,
    "--out would replace \"{name}\", which isn't a model: remove it or choose another name",
  )
}

test "--out doesn't replace targets, which can still be aimed at" with scenarios {
  with_tool(() => {
    write_file("targets.csv", example_targets)
    write_file("mount.model", example_model)
    expect run_command("night.csv --out targets.csv") == not_replaced("targets.csv")
    expect run_command("targets.csv --aim mount.model") == CommandResult { stdout: example_aimed }
  })
}

test "--out doesn't replace sightings that are compressed, in UTF-16 or without a header"
    with scenarios {
  compressed: List<u8> = [0x1f, 0x8b, 8, 0, 0, 0, 0, 0, 0, 3, 3, 0, 0, 0, 0, 0, 0, 0, 0, 0]
  in_utf16 = concat([[0xff, 0xfe], example.bytes.flat_map(byte => [byte, 0].list())])
  contents = each(compressed, in_utf16, example.lines()[1..].join("\n").into_bytes())
  with_tool(() => {
    write_file("other", contents)
    expect run_command("- --out other", input: example) == not_replaced("other")
    expect scenarios.read_file_bytes("other") == contents
  })
}

fn expect_replaced_just_if(is_replaced: Bool, contents: [u8]) {
  write_file("other", contents)
  ran = run_command("night.csv --out other")
  if is_replaced {
    expect ran == CommandResult { stdout: example_report } and read_file("other") == example_model
  } else {
    expect ran == not_replaced("other") and scenarios.read_file_bytes("other") == contents
  }
}

type Piece = whole_model | model_line(u8) | comment(List<u8>) | blank_line | junk(List<u8>)

fn Piece.bytes(self) -> List<u8> {
  match self {
    :whole_model => concat([old_model])
    :model_line(at) => concat([old_model.lines()[Int(at) % 6], "\r\n"])
    :comment(words) => concat(["#", words, "\n"])
    :blank_line => concat([" \n"])
    :junk(bytes) => bytes
  }
}

test "a file is replaced just if it's empty, or --aim accepts it" (pieces: List<Piece>)
    with scenarios {
  contents = pieces.first_items(4).flat_map(piece => piece.bytes())
  with_tool(() => {
    is_model = run_aiming(example_targets, contents).exit_code == 0
    expect_replaced_just_if(contents.is_empty() or is_model, contents)
  })
}

test "a model is only replaced if it has at most 65,536 bytes" with scenarios {
  size = each(65_536, 65_537)
  contents = old_model + "#".repeat(size - old_model.size)
  with_tool(() => {
    expect run_aiming(example_targets, contents).exit_code == 0
    expect_replaced_just_if(size == 65_536, contents)
  })
}

test "a file that isn't a model is refused before fitting, but after reading" with scenarios {
  with_tool(() => {
    write_file("notes", "Clouds at ten.")
    for input in [first_lines(5), example_without_pier()] {
      expect run_command("- --out notes {each("", "--allow-poor")}", input: input)
        == not_replaced("notes")
    }

    expect run_command("- --out notes", input: [0xff]) == failure(2, "the sightings aren't UTF-8")
  })
}

test "--out's refusals come in order, and leave both files as they were" with scenarios {
  unreadable = "{first_lines(2)}\n{example.lines()[2].replace("west", "left")}"
  (night, other, refusal) = each(
    (unreadable, first_lines(5), failure(2, "--out would replace the sightings")),
    (
      unreadable,
      "Clouds at ten.\n",
      failure(2, `line 3: pier is "left", but has to be east or west`),
    ),
    (first_lines(5), "Clouds at ten.\n", not_replaced("other")),
  )
  with_tool(() => {
    write_file("night.csv", night)
    write_file("other", other)
    expect run_command("night.csv --out other") == refusal
    expect read_file("night.csv") == night and read_file("other") == other
  })
}

// That's what `tee` does, if it's given the same name.
test "a file that's filled while the sightings arrive isn't replaced" with scenarios {
  with_tool(() => {
    tool = start_command("- --out log")
    tool.type_text(example)
    scenarios.wait(1s)
    write_file("log", example)
    tool.close_input()
    expect tool.wait_for_exit(1m) == 2 and read_file("log") == example
  })
}

test "a model that can't be saved exits with 3" with scenarios {
  with_tool(() => {
    expect run_command("night.csv --out nowhere/new.model")
      == failure(3, `the model wasn't saved: "nowhere/new.model": no such file or folder`)
  })
}

test "whatever fails, the model file is the old one or the new one" with scenarios {
  with_tool(() => check_all_or_nothing("night.csv --out old.model"))
}
