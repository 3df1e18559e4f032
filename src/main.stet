// Reads sightings, fits a pointing model to them, and reports it. Or aims at targets with a model.
part destination

import cli
import io
import ./aim
import ./aim_csv
import ./fit
import ./input { InvalidInput }
import ./input_csv
import ./model_file
import ./quality { Quality }
import ./report
import ./rounds
import ./sightings

// Fits a telescope mount's pointing model to a CSV file of sightings.
//
// The file's header names its columns: time, latitude, longitude, star_ra, star_dec, mount_ra and
// mount_dec, and optionally star, pier, pressure, temperature and equinox. The equinox says how
// star_ra and star_dec are written, and is J2000 or JNow (the default).
//
// With --aim, the file holds targets, and the answer is where to send the mount for each. Then
// mount_ra and mount_dec are optional, and pier may be auto.
data Options {
  sightings: cli.FileOrDash,  // the CSV file, or - for standard input
  out: cli.File?,             // save the model for the mount here, instead of printing it
  allow_poor: Bool,           // print or save the fit even if it's poor
  aim: cli.File?,             // fit nothing, and aim at the file's targets with this model
}

Options is cli.Cli {
  sightings as "SIGHTINGS", out as "-o --out", aim as "--aim MODEL"
}

table Exit    | code: u8 {
  refused     | 1
  not_aimed   | 1
  bad_input   | 2
  lost_output | 3
}

data Failure { exit: Exit, message: Text }

fn read_bytes(source: Path?) -> List<u8> { io.reader_or_stdin(source).read_all() }

// `rows` says what the file holds, for the message.
fn read_csv(source: Path?, rows: Str) -> Text {
  read_bytes(source).into_text() else fail InvalidInput { message: "the {rows} aren't UTF-8" }
}

fn fit_model(all: [sightings.Sighting]) -> rounds.Outcome {
  rounds.settle(all) catch e {
    message = match e {
      rounds.TooFew(refusal) => report.too_few(refusal)
      fit.Refusal(refusal) => "{refusal}"
    }

    fail Failure { exit: :refused, message }
  }
}

fn print(text: Str) {
  claim if succeeds { io.printed() == text.bytes }

  io.with_stdout(add => add(text)) catch e {
    fail Failure { exit: :lost_output, message: "the report is incomplete: {e}" }
  }
}

fn save(destination: Path, contents: Str) {
  io.save_or_print(destination, add => add(contents)) catch e {
    fail Failure { exit: :lost_output, message: "the model wasn't saved: {e}" }
  }
}

spec fn may_give(outcome: rounds.Outcome, options: Options) -> Bool {
  options.allow_poor or not Quality(outcome).is_poor()
}

spec fn is_expendable(contents: [u8]) -> Bool {
  contents.is_empty()
    or (contents.size <= 65_536 and model_file.parse(contents.utf8_lossy()) returns _)
}

// `run_fit` is the only way to write a file, so its claims about saving hold for the whole program.
claim never uses files except [files.read, io.save_or_print]
claim never uses io.save_or_print except [save]
claim never uses save except [run_fit]

fn run_fit(options: Options) {
  // A refused fit writes nothing, and nor does a poor one, unless it's allowed.
  claim before io.save_or_print(_, _) { rounds.settle returned _ }
  claim before save(_, _) {
    any rounds.settle(_) returned outcome { may_give(outcome, options) }
  }

  // What's saved is the model that was fitted, and it goes where the astronomer asked.
  claim before save(path, contents) {
    options.out is some(out)
      and path == out.path()
      and any rounds.settle(_) returned outcome { contents == model_file.text(outcome.fit.terms) }
  }

  claim before io.save_or_print(path, _) { options.out is some(out) and path == out.path() }

  // It's never saved over the sightings.
  claim before io.save_or_print(_, _) { io.is_same_file returned false }
  claim before save(path, _) {
    any io.is_same_file(first, second) returned is_same {
      not is_same and first == (options.sightings.path() else standard_input) and second == path
    }
  }

  claim before save(path, _) { holds_sightings(path) returned false }

  // Nothing is replaced unless the last look at it found an empty file, or a model.
  claim before io.save_or_print(out, _) {
    out is some(path)
      and (is_output_stream(path)
        or (last io.stat(seen) returned found and seen == path and found?.kind != some(:file))
        or (last io.read(seen, _) returned contents and seen == path and is_expendable(contents)))
  }

  // Any other file is refused before fitting.
  claim before rounds.settle(_) {
    if options.out is some(out) { holds_non_model(out.path()) returned false }
  }

  // Success means that the model was saved, if that was asked for.
  claim if succeeds and options.out is not none { io.save_or_print returned _ }

  // There's one fit, of the sightings that were read, so what's saved and what's printed agree.
  claim rounds.settle.calls.size <= 1
  claim before rounds.settle(fitted) {
    any input_csv.parse_sightings(_) returned all { identical(fitted, all) }
  }

  claim before print(text) {
    any rounds.settle(_) returned outcome {
      if options.out is none {
        text == report.with_model_file(outcome, Quality(outcome))
      } else {
        text == report.text(outcome, Quality(outcome))
      }
    }
  }

  // Unless it's allowed, a poor fit isn't printed.
  claim before print(_) {
    any rounds.settle(_) returned outcome { may_give(outcome, options) }
  }

  // Any other fit goes on to be printed or saved, and success means that the report was printed.
  claim after rounds.settle(_) returned outcome {
    not may_give(outcome, options) or print called or save called
  }

  claim if succeeds { print returned _ }

  (source, destination) = (options.sightings.path(), options.out?.path())
  if destination is some(path) { refuse_sightings(source, path) }
  all = input_csv.parse_sightings(read_csv(source, "sightings"))
  if destination is some(path) { refuse_non_model(path) }
  outcome = fit_model(all)
  figures = Quality(outcome)
  if figures.is_poor() and not options.allow_poor {
    fail Failure { exit: :refused, message: report.poor(figures) }
  }

  if destination is some(path) {
    // This comes first, since a reader such as `head` may end the program while it prints.
    save(path, model_file.text(outcome.fit.terms))
    print(report.text(outcome, figures))
  } else {
    print(report.with_model_file(outcome, figures))
  }
}

// Returns whether every target is aimed.
fn run_aim(source: Path?, model_path: Path) -> Bool {
  // Nothing is printed until both files have been read. Then each target is answered, in order.
  claim before print(text) {
    any model_file.parse(_) returned terms {
      any input_csv.parse_targets(_) returned targets {
        text == aim_csv.text(targets.map(target => aim.answer(target, terms)))
      }
    }
  }

  claim if succeeds { print returned _ }

  terms = model_file.from_bytes(read_bytes(model_path))
  targets = input_csv.parse_targets(read_csv(source, "targets"))
  answers = targets.map(target => aim.answer(target, terms))
  print(aim_csv.text(answers))
  answers.all(answer => answer.verdict is :aimed(_))
}

fn check_aim_options(options: Options) {
  var others = List<Str>()
  if options.out is not none { others.push("--out") }
  if options.allow_poor { others.push("--allow-poor") }
  if not others.is_empty() {
    fail Failure { exit: :bad_input, message: "--aim can't be used with {others.join(" or ")}" }
  }
}

// Returns the exit code.
fn run(options: Options) -> u8 {
  // Aiming fits nothing and writes no file.
  claim if options.aim is not none { rounds.settle never called and io.save_or_print never called }

  claim if succeeds and options.aim is none { result == 0 and run_fit(options) returned _ }

  if options.aim is some(file) {
    check_aim_options(options)
    return if run_aim(options.sightings.path(), file.path()) { 0 } else { Exit.not_aimed.code }
  }

  run_fit(options)
  0
}

fn main() -> u8 {
  options = cli.read<Options>("pointing") catch e { return cli.report(e) }
  run(options) catch e {
    // `print` and `save` catch their own errors, so one that gets here is from reading a file.
    failure = match e {
      Failure(failure) => failure
      InvalidInput(invalid) => Failure { exit: :bad_input, message: invalid.message }
      io.Error(unreadable) => Failure { exit: :bad_input, message: "{unreadable}" }
    }

    io.print_error("pointing: {failure.message}")
    failure.exit.code
  }
}
