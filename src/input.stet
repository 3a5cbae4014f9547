// Reads the study from the files that the user named, or else from standard input.
import cli
import io
import ./messages { BadInput, warn }
import ./study { Study }

pub fn read_study(files: [cli.File]) -> Study {
  claim if succeeds {
    every named in files { add_named_file(file: named) returned _ }
  }

  var study = Study.new()
  if files.is_empty() { add_standard_input(edit study) }
  for file in files { add_named_file(edit study, file) }
  if study.candidates.is_empty() { fail BadInput { message: "the input has no `format` line" } }
  if study.samples.is_empty() { fail BadInput { message: "the input has no `system`" } }
  study
}

fn add_standard_input(edit study: Study) {
  bytes = io.stdin().read_all() catch e { fail BadInput { message: "{e}" } }
  parse_into(edit study, "standard input", bytes)
  warn_if_cut_short("standard input", bytes)
}

// A file that gives nothing is refused, since a failed export would otherwise drop its samples.
fn add_named_file(edit study: Study, file: cli.File) {
  claim if succeeds {
    study.candidates.size > old study.candidates.size or study.samples.size > old study.samples.size
  }

  bytes = io.reader(file.path()).read_all() catch e { fail BadInput { message: "{e}" } }
  (formats, systems) = (study.candidates.size, study.samples.size)
  parse_into(edit study, file.text(), bytes)
  if study.candidates.size == formats and study.samples.size == systems {
    fail BadInput { message: "{file.text()} has no `format` line and no `system`" }
  }

  warn_if_cut_short(file.text(), bytes)
}

fn parse_into(edit study: Study, name: Str, bytes: [u8]) {
  study.add_text(bytes.utf8_lossy()) catch mistake {
    fail BadInput { message: "{name}, line {mistake.line_number}: {mistake.message}" }
  }
}

fn warn_if_cut_short(name: Str, bytes: [u8]) {
  if not bytes.is_empty() and not bytes.ends_with("\n") {
    warn("{name} doesn't end with LF, so it may have been cut short")
  }
}
