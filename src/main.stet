// Reads sightings, fits a pointing model to them, and reports it.
import cli
import io
import ./fit
import ./report
import ./rounds
import ./sightings

// Fits a telescope mount's pointing model to a CSV file of sightings.
//
// The file's header names its columns: time, latitude, longitude, star_ra, star_dec, mount_ra and
// mount_dec, and optionally star, pier, pressure and temperature.
data Options {
  sightings: cli.FileOrDash,  // the CSV file, or - for standard input
}

Options is cli.Cli { sightings as "SIGHTINGS" }

table Exit    | code: u8 {
  refused     | 1
  bad_input   | 2
  lost_output | 3
}

data Failure { exit: Exit, message: Text }

fn read_sightings(source: Path?) -> List<sightings.Sighting> {
  bytes = io.reader_or_stdin(source).read_all() catch e {
    fail Failure { exit: :bad_input, message: "{e}" }
  }

  text = bytes.utf8() else fail Failure { exit: :bad_input, message: "the sightings aren't UTF-8" }
  sightings.parse(text) catch e { fail Failure { exit: :bad_input, message: e.message } }
}

fn fit_model(all: [sightings.Sighting]) -> rounds.Outcome {
  rounds.settle(all) catch e {
    message = match e {
      rounds.TooFew(refusal) => report.too_few(refusal)
      fit.Refusal(refusal) => "{refusal}"
    }

    fail Failure { exit: :refused, message }
  }
}

fn print(text: Str) {
  io.with_stdout(add => add(text)) catch e {
    fail Failure { exit: :lost_output, message: "the report is incomplete: {e}" }
  }
}

fn run(options: Options) {
  outcome = fit_model(read_sightings(options.sightings.path()))
  print(report.text(outcome))
}

fn main() -> u8 {
  options = cli.read<Options>("pointing") catch e { return cli.report(e) }
  run(options) catch failure {
    io.print_error("pointing: {failure.message}")
    return failure.exit.code
  }

  0
}
