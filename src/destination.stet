// Keeps --out from replacing a file that the astronomer needs. It takes two checks.
//
// `refuse_sightings` comes before the input is read, and catches the likeliest slip under its own
// message. Only it protects an input that the other would let by, such as a pipe, or a file that's
// also standard output.
//
// `refuse_non_model` protects every other file, including sightings that can't be recognized. It
// waits for the end of the input, since whatever sends that may be writing the file too.
part of main

const standard_input: Path = "/dev/stdin"

// Sightings may reach the tool through a pipe, or be another night's, so it isn't enough that the
// destination is a different file from the source.
fn refuse_sightings(source: Path?, destination: Path) {
  if io.is_same_file(source else standard_input, destination) or holds_sightings(destination) {
    fail Failure { exit: :bad_input, message: "--out would replace the sightings" }
  }
}

fn refuse_non_model(destination: Path) {
  if holds_non_model(destination) {
    problem = "--out would replace \"{destination}\", which isn't a model"
    fail Failure { exit: :bad_input, message: "{problem}: remove it or choose another name" }
  }
}

// How far into a file to look for a header.
const header_bytes = 65_536

fn holds_sightings(path: Path) -> Bool {
  if not is_ordinary_file(path) { return false }
  var start = List<u8>()
  io.open(path).read_with(max_bytes: header_bytes, chunk => start.extend(chunk))
  input_csv.has_header(start)
}

const max_model_bytes = 65_536

// Whether saving here would lose anything but a model.
fn holds_non_model(path: Path) -> Bool {
  if is_output_stream(path) or not is_ordinary_file(path) { return false }
  contents = io.read(path, max_model_bytes) catch io.Error { reason: :too_large, .. } {
    return true
  }

  not contents.is_empty() and not model_file.is_model(contents)
}

// Reading a pipe or a terminal would wait, and saving to one replaces nothing.
fn is_ordinary_file(path: Path) -> Bool { io.stat(path)?.kind == some(:file) }

// What's saved to one of these is added to the stream, even if the shell has sent that to a file.
fn is_output_stream(path: Path) -> Bool {
  path.display() is "/dev/stdout" | "/dev/stderr" | "/dev/fd/1" | "/dev/fd/2" | "/proc/self/fd/1"
    | "/proc/self/fd/2"
}
