// How the command reads its files, or standard input. study.tests has the mistakes within a file.
import server/scenarios { CommandResult, run_command, write_file }
import ./setup { caution, half, pair, refusal, single, springs, third, three_formats, with_tool }

test "the samples in every file are tried" with scenarios {
  count = each(2, 9)
  names = List.filled_by(count, i => "s{i}")
  with_tool(() => {
    for name in names { write_file(name, "system {name}\n3 = 1") }
    expect run_command("formats {names.join(" ")}").stdout
      .starts_with("Tried 4 combinations on {count} samples,")
  })
}

test "an exported file may have a byte-order mark, CR LF and tabs, and come before the formats"
    with scenarios {
  samples = "\u{feff}# Exported samples\r\nsystem pair # two nodes\r\n\t4 +1.0 = 1\r\n\r\n 1 .3E1 = 20e-1\r\n"
  expected = """
    Tried 4 combinations on 1 sample, from 2 factorizations.

    These solve every sample:
    factor  answer  residual   cost  most corrections
    single  single  single    2,450                 0

    These fail on at least one sample:
    factor  answer  residual  solved  failures
    half    single  single       0/1  stalls on pair
    half    half    single       0/1  stalls on pair
    half    half    half         0/1  stalls on pair

    Cheapest: factor in single, answer in single, residual in single, at a cost of 2,450.
    {caution}

    pair misses by 1.5e-8:
      x1 = 0.0909090936183929443359375
      x2 = 0.63636362552642822265625

    """
  with_tool(() => {
    write_file("samples.txt", samples)
    write_file("device.txt", "{single}{half}")
    expect run_command("-n 0 --answers samples.txt device.txt")
      == CommandResult { stdout: expected }
  })
}

test "a system can't run on from one file to the next" with scenarios {
  with_tool(() => {
    write_file("device.txt", half)
    write_file("a.txt", "system pair\n4 1 = 1\n")
    write_file("b.txt", "1 3 = 2\n")
    expect run_command("device.txt a.txt b.txt")
      == refusal("a.txt, line 2: pair has 1 equation, so this needs 1 coefficient, and not 2")
  })
}

test "a mistake in the input exits with 2" with scenarios {
  with_tool(() => {
    expect run_command("x") == refusal("\"x\": no such file or folder")
    expect run_command("third") == refusal("the input has no `format` line")
    expect run_command("formats") == refusal("the input has no `system`")
    expect run_command("formats third third")
      == refusal("third, line 1: the name third is used twice")
    expect run_command("", input: "\nsystem")
      == refusal("standard input, line 2: a system needs a name of one word")
  })
}

test "a file whose lines end with CR isn't taken for one long comment" with scenarios {
  with_tool(() => {
    write_file("huge", "# Too large for a half.\rsystem huge\r1e9 = 1\r")
    expect run_command("formats third huge")
      == refusal("huge, line 1: a line has to end with LF or CR LF")
  })
}

test "a comment can't hide a system behind a CR, even if the other lines end with LF"
    with scenarios {
  input = "{half}system one\n2 = 1\n# Too large for a half.\rsystem huge\r1e9 = 1\n"
  with_tool(() => {
    expect run_command("", input: input)
      == refusal("standard input, line 4: a line has to end with LF or CR LF")
  })
}

test "an empty file is refused, so that its samples aren't dropped" with scenarios {
  with_tool(() => {
    write_file("device.txt", three_formats)
    write_file("pair.txt", pair)
    write_file("springs.txt", "")
    write_file("export.txt", "\u{feff}# Exported samples\r\n\r\n")
    expect run_command("device.txt pair.txt springs.txt")
      == refusal("springs.txt has no `format` line and no `system`")
    expect run_command("--stop fixed export.txt device.txt pair.txt")
      == refusal("export.txt has no `format` line and no `system`")
    expect run_command("springs.txt export.txt")
      == refusal("springs.txt has no `format` line and no `system`")
    expect run_command("", input: "") == refusal("the input has no `format` line")
  })
}

type Piece = blank | comment | format | system
type Pieces = List<Piece> where it.size <= 3
data DrawnFile { has_mark: Bool, pieces: Pieces, has_cr: Bool }
type DrawnFiles = List<DrawnFile> where it.size <= 4

// Its formats and systems have names that begin with `name`.
fn DrawnFile.contents(self, name: Str) -> Text {
  var text: Text = if @has_mark { "\u{feff}" } else { "" }
  for i, piece in @pieces {
    text.add(match piece {
      :blank => " \t\n"
      :comment => "# system or format\n"
      :format => half.replace("half", "{name}_{i}")
      :system => "system {name}_{i}\n2 = 1\n"
    })
  }

  if @has_cr { text.replace("\n", "\r\n") } else { text }
}

test "there's a report only if every named file gave a format or a system" (files: DrawnFiles)
    with scenarios {
  names = List.filled_by(files.size, i => "f{i}")
  with_tool(() => {
    for i, file in files { write_file(names[i], file.contents(names[i])) }
    done = run_command("third {names.join(" ")} formats")
    if files.find_where(file => file.pieces.all(piece => piece is :blank | :comment)) is some(i) {
      expect done == refusal("{names[i]} has no `format` line and no `system`")
    } else {
      samples = 1 + files.sum(file => file.pieces.count(piece => piece is :system))
      expect done.exit_code == 0 and done.stdout.contains(" on {samples.with_noun("sample")}, ")
    }
  })
}

fn warning(name: Str) -> Text {
  "cheapest-precision: {name} doesn't end with LF, so it may have been cut short\n"
}

test "a file that's cut short inside a number gets a warning, and is still read" with scenarios {
  expected = """
    Tried 1 combination on 1 sample, from 1 factorization.

    These solve every sample:
    factor  answer  residual   cost  most corrections
    single  single  single    6,122                 0

    Cheapest: factor in single, answer in single, residual in single, at a cost of 6,122.
    Always make 0 corrections. The dearest sample is springs, at 6,122.

    springs misses by 6.9e-8:
      x1 = 0.001025000005029141902923583984375
      x2 = 0.0023916666395962238311767578125
      x3 = 0.00243166671134531497955322265625

    """
  with_tool(() => {
    write_file("springs.txt", springs.trim_suffix("50\n"))
    write_file("device.txt", single)
    expect run_command("--stop fixed --answers springs.txt device.txt")
      == CommandResult { stdout: expected, stderr: warning("springs.txt") }
  })
}

test "standard input that doesn't end with LF gets the warning too" with scenarios {
  expected = """
    Tried 1 combination on 1 sample, from 1 factorization.

    These solve every sample:
    factor  answer  residual   cost  most corrections
    single  single  single    3,624                 0

    Cheapest: factor in single, answer in single, residual in single, at a cost of 3,624.
    Allow 0 corrections. The dearest sample is pair, at 3,624.

    """
  with_tool(() => {
    expect run_command("--stop 5e-7", input: "{single}{pair.trim_end()}")
      == CommandResult { stdout: expected, stderr: warning("standard input") }
  })
}

test "a file that's cut anywhere but at the end of a line gets one warning" with scenarios {
  whole = "system b\r\n2 = 35 # é\r\n\n{half}system c\n 4 = 1.5\n \n".bytes
  cut = whole[..each(0..=whole.size)]
  is_suspect = not cut.is_empty() and not cut.ends_with("\n")
  with_tool(() => {
    write_file("first", "{single}{third}")
    write_file("second", concat([pair, cut]))
    write_file("last", "system last\n2 = 1")
    done = run_command("--answers first second last")

    // Apart from the warning, it's read as if its last line had ended.
    write_file("second", concat([pair, cut, "\n"]))
    write_file("last", "system last\n2 = 1\n")
    ended = run_command("--answers first second last")
    expect done.exit_code == ended.exit_code and done.stdout == ended.stdout
    if ended.exit_code != 2 {
      expect done.stderr == (if is_suspect { warning("second") } else { "" }) + warning("last")
      expect ended.stderr == ""
    }
  })
}
