// Tests of the whole command: fits that are refused, and --allow-poor.
import server/scenarios { CommandResult, read_file, run_command }
import ./angle
import ./made_up { Night }
import ./main { example, example_without_pier, failure, first_lines, old_model, with_tool }
import ./nights

test "too few sightings are refused, with what became of the others" with scenarios {
  with_tool(() => {
    expect run_command("-", input: first_lines(1))
      == failure(1, "a fit needs 12 sightings, and only 0 can be used")
    expect run_command("-", input: "{first_lines(13)}\n{example.lines()[20]}") == failure(
      1,
      "a fit needs 12 sightings, and only 11 can be used\n"
        + "  line 9: outlier in round 1\n  line 14: below the horizon",
    )
  })
}

test "one star sighted many times is refused" with scenarios {
  var text = first_lines(1)
  for second in 10..each(24, 30) {
    text.add("\n{example.lines()[1].replace(":00Z", ":{second}Z")}")
  }

  with_tool(() => {
    expect run_command(each("-", "- --allow-poor"), input: text)
      == failure(1, "the sightings can't tell the terms apart: spread them over more of the sky")
  })
}

test "rows that are pasted in again don't count toward the twelve" with scenarios {
  rows = [1, 8, 11].map(at => "\n{example.lines()[at]}").join("")
  with_tool(() => {
    ran = run_command("-", input: first_lines(1) + rows.repeat(4))
    expect ran.exit_code == 1
    expect ran.stderr.starts_with(
      "pointing: a fit needs 12 sightings, and only 3 can be used\n  line 5: repeats line 2\n"
    )
  })
}

// The last two longitudes end in half an arcsecond, which is rounded away from zero.
test "six sightings don't make twelve if their longitude is written both ways" with scenarios {
  (first, second) = each(("-2.59", "357.41"), ("-2.58875", "357.41125"))
  six = [3, 7, 10, 12, 13, 15].map(at => "\n{example.lines()[at]}").join("")
  input = first_lines(1) + six.replace("-2.59", first) + six.replace("-2.59", second)
  repeats = [2, 3, 4, 5, 6, 7].map(line => "\n  line {line + 6}: repeats line {line}").join("")
  with_tool(() => {
    expect run_command("- --out new.model", input: input)
      == failure(1, "a fit needs 12 sightings, and only 6 can be used{repeats}")
    expect read_file("new.model") is none
  })
}

test "a fit with a large RMS is refused, and no file is written" with scenarios {
  options = each("", "--out old.model", "--out new.model")
  with_tool(() => {
    expect run_command("- {options}", input: example_without_pier()) == failure(
      1,
      "the fit is poor. Angles are in arcseconds.\n"
        + "  The RMS miss with the model is 144.4, and the limit is 120.0.\n"
        + "  To mend that, check the pier sides, the units and the sign of the longitude.\n"
        + "To print or save it anyway, add --allow-poor.",
    )
    expect read_file("old.model") == old_model and read_file("new.model") is none
  })
}

test "a fit with large uncertainties is refused, with each term that has one" with scenarios {
  with_tool(() => {
    expect run_command("-", input: nights.narrow_band) == failure(
      1,
      "the fit is poor. Angles are in arcseconds.\n"
        + "  The uncertainty of IH is 1540.7, and the limit is 600.0.\n"
        + "  The uncertainty of CH is 1548.4, and the limit is 600.0.\n"
        + "  To mend that, spread the stars over more of the sky.\n"
        + "To print or save it anyway, add --allow-poor.",
    )
  })
}

test "an RMS that's printed as 120.0 isn't poor" with scenarios {
  with_tool(() => {
    expect run_command(each("-", "- --allow-poor"), input: nights.at_the_limit)
      == CommandResult { stdout: "{nights.at_the_limit_printed}\n" }
  })
}

test "--allow-poor prints or saves a poor fit, with a warning in the report" with scenarios {
  printed = "{nights.no_pier_printed}\n"
  with_tool(() => {
    expect run_command("- --allow-poor", input: example_without_pier())
      == CommandResult { stdout: printed }

    ran = run_command("--allow-poor - --out old.model", input: example_without_pier())
    expect ran.exit_code == 0 and "{ran.stdout}\n{read_file("old.model") else ""}" == printed
  })
}

type Noise = Int where 0 <= it <= 150
type Span = Int where 8 <= it <= 60

// Rough mounts and narrow bands of the sky give nights on both sides of both limits.
test "a fit is refused just when the report would show a figure that's over its limit" (
  seed: u64,
  flips: Bool,
  noise: Noise,
  span: Span,
) with scenarios {
  night = Night { seed, flips, noise: F64(noise), declinations: (0, span * angle.degree) }
  input = made_up.csv(night.sightings())
  with_tool(() => {
    allowed = run_command("- --allow-poor --out new.model", input: input)
    ran = run_command("- --out old.model", input: input)
    if allowed.exit_code != 0 {
      expect ran == allowed and not ran.stderr.contains("poor")
      return
    }

    lines = allowed.stdout.lines()
    over = figures_over_limits(lines)
    expect (lines[2] == "Warning: this fit is poor.") == not over.is_empty()
    if over.is_empty() {
      expect ran == allowed and read_file("old.model") == read_file("new.model")
    } else {
      expect ran.exit_code == 1 and ran.stdout == "" and read_file("old.model") == old_model
      expect ran.stderr.count("the limit") == over.size and over.all(it => ran.stderr.contains(it))
      expect ran.stderr.contains("pier sides") == over.any(it => it.ends_with("120.0"))
      expect ran.stderr.contains("spread the stars") == over.any(it => it.ends_with("600.0"))
    }
  })
}

// Reads a report as the astronomer would, and returns what a refusal has to say.
fn figures_over_limits(lines: [Str]) -> List<Text> {
  var over = List<Text>()
  for line in lines {
    (name, figure, limit) = match line.words().list() {
      ["RMS", _, _, _, _, _, _, rms, ..] => ("the model", rms, 120.0)
      [code, _, uncertainty, ..] if code is "IH" | "ID" | "CH" | "NP" | "MA" | "ME" =>
        (code, uncertainty, 600.0)
      else => continue
    }

    if (figure.to_float() else panic("it's a number")) > limit {
      over.push("{name} is {figure}, and the limit is {limit}.0")
    }
  }

  over
}

test "--allow-poor lifts no other refusal" with scenarios {
  with_tool(() => {
    expect run_command("- --allow-poor", input: first_lines(8))
      == failure(1, "a fit needs 12 sightings, and only 7 can be used")
    expect run_command("night.csv --allow-poor --out night.csv")
      == failure(2, "--out would replace the sightings")
  })
}

// No mount fits readings that each belong to the next star. On these nights the search never stops.
test "terms that don't converge are refused, and leave the old model" with scenarios {
  made = Night { seed: each(25, 36, 82), count: 12 }.sightings()
  var mixed_up = copy made
  for at in 0..12 { mixed_up[at].mount = made[(at + 1) % 12].mount }
  with_tool(() => {
    expect run_command("- --out old.model {each("", "--allow-poor")}", input: made_up.csv(mixed_up))
      == failure(1, "the terms don't settle: check the sightings' units and pier sides")
    expect read_file("old.model") == old_model
  })
}
