// Tests of the whole command: the report's warnings about the sightings.
import server/scenarios { CommandResult, read_file, run_command, write_file }
import ./angle
import ./made_up { Night }
import ./main { example, example_model, with_tool }
import ./nights

test "a sighting that's alone on its side of the pier is warned of" with scenarios {
  all = Night { count: 60, noise: 10.0 }.sightings()
  made = all.filter(it => it.pier == :east)[..14] + all.filter(it => it.pier == :west)[..1]
  with_tool(() => {
    ran = run_command("-", input: made_up.csv(made))
    expect ran.exit_code == 0
      and ran.stdout.lines()[2..6] == [
        "",
        "Warning: the other sightings can't check line 16.",
        "A wrong star there could spoil the model. Take more nearby, on that side of the pier.",
        "",
      ]
  })
}

test "a wrong star that's sighted twice is warned of, on both lines" with scenarios {
  with_tool(() => {
    expect run_command("-", input: nights.wrong_twice)
      == CommandResult { stdout: "{nights.wrong_twice_printed}\n" }
  })
}

test "a star that's sighted twice isn't warned of if the others can check it" with scenarios {
  with_tool(() => {
    expect run_command(each("-", "- --allow-poor"), input: nights.checked_twice)
      == CommandResult { stdout: "{nights.checked_twice_printed}\n" }
  })
}

test "a side of the pier that's all thrown out is warned of" with scenarios {
  with_tool(() => {
    expect run_command(
      each("-", "- --allow-poor"),
      input: "{nights.east_only}\n{nights.wrong_sirius_rows}",
    ) == CommandResult { stdout: "{nights.wrong_sirius_printed}\n" }
  })
}

test "a lost side is warned of when the model is saved too" with scenarios {
  edited = "# Edited by hand.\r\n\r\nME = -400\r\nMA=170\r\nNP=-50\r\nCH=90\r\nID=-240\r\nIH=+300"
  with_tool(() => {
    write_file("mount.model", edited)
    expect run_command("- -o mount.model", input: "{nights.east_only}\n{nights.wrong_castor_rows}")
      == CommandResult { stdout: "{nights.wrong_castor_report}\n" }
    expect read_file("mount.model")
      == "{example_model.lines()[0]}\nIH=144.5\nID=-243.4\nCH=285.4\nNP=-173.6\nMA=183.3\nME=-423.7\n"
  })
}

test "swapped sides are warned of, and the model is saved as it was fitted" with scenarios {
  swapped = example.replace("east", "WEST").replace("west", "east")
  with_tool(() => {
    write_file("empty.model", "")
    expect run_command("- --out empty.model", input: swapped)
      == CommandResult { stdout: "{nights.swapped_report}\n" }
    expect read_file("empty.model")
      == "{example_model.lines()[0]}\nIH=311.4\nID=237.8\nCH=-93.7\nNP=53.0\nMA=178.0\nME=-421.2\n"
  })
}

test "a night with just half on the unusual side gets no warning" with scenarios {
  with_tool(() => {
    expect run_command("-", input: nights.half_unusual)
      == CommandResult { stdout: "{nights.half_unusual_printed}\n" }
  })
}

test "the warnings come in order, just above the terms" with scenarios {
  input = "{nights.east_only.replace("east", "west")}\n{nights.every_warning_rows}"
  with_tool(() => {
    expect run_command(each("-", "- --allow-poor"), input: input)
      == CommandResult { stdout: "{nights.every_warning_printed}\n" }
  })
}

test "a poor fit that's allowed gets the warnings about the sides too" with scenarios {
  rough = Night { count: 60, noise: 200.0 }.sightings()
  var made = rough.filter(it => it.pier == :west)[..1] + rough.filter(it => it.pier == :east)[..25]
  for at, edit sighting in made {
    sighting.pier = if at == 0 { :east } else { :west }
  }

  made[0].mount.declination += 10 * angle.degree
  with_tool(() => {
    expect run_command("- --allow-poor", input: made_up.csv(made)).stdout.lines()[2..8] == [
      "Warning: this fit is poor.",
      "",
      "Warning: every sighting on the east of the pier was thrown out. Take more there before you load the model.",
      "",
      "Warning: east and west may be swapped. A star that's still rising usually has pier west.",
      "",
    ]
  })
}

test "a fork mount gets no warning, even with a west row that's below the horizon" with scenarios {
  with_tool(() => {
    expect run_command("-", input: nights.fork)
      == CommandResult { stdout: "{nights.fork_printed}\n" }
  })
}
