import ./fixtures { half, system_of }

const half_line = "format half exponent=5 fraction=10 add=1 multiply=2 divide=3 convert=4"

fn read(text: Str) -> Study {
  var study = Study.new()
  study.add_text(text)
  study
}

fn complaint(text: Str) -> Text {
  _ = read(text) catch mistake { return "{mistake.line_number}: {mistake.message}" }
  "none"
}

test "formats and systems are read in any order, around comments and blank lines" {
  study = read(
    "\u{feff}# A study\r\nsystem a # first\r\n 4\t1=1\r\n\r\n 1 3 = 2.5e-1\r\n{half_line}\nsystem b\n2 = 1"
  )
  prices = Prices { add: 1, multiply: 2, divide: 3, convert: 4 }
  expect study.candidates == [Candidate { name: "half", format: half, prices }]
  expect study.samples.map(sample => sample.name) == ["a", "b"]
  expect study.samples[0].equations == system_of("4 1 1; 1 3 0.25").equations
}

test "a mistake in a format is explained" {
  expect complaint(each("format", "format exponent=5")) == "1: a format needs a name"
  expect complaint("{half_line}\n{half_line}") == "2: the name half is used twice"
  expect complaint("{half_line} add=2") == "1: add is set twice"
  expect complaint(half_line.replace(" divide=3", "")) == "1: the format needs a value for divide"
  expect complaint("format x 5") == "1: expected a setting such as add=30, and not `5`"
  expect complaint("format x mul=5")
    == "1: `mul` isn't one of the settings exponent, fraction, add, multiply, divide, convert, fused"
}

test "widths and prices are checked at both ends of their ranges" {
  for widths in ["exponent=2 fraction=1", "exponent=11 fraction=52"] {
    expect complaint(half_line.replace("exponent=5 fraction=10", widths)) == "none"
  }

  for value in ["1", "12", "x"] {
    expect complaint("format x exponent={value}")
      == "1: exponent has to be a whole number from 2 to 11"
  }

  for value in ["0", "53"] {
    expect complaint("format x fraction={value}")
      == "1: fraction has to be a whole number from 1 to 52"
  }

  for value in ["-1", "1.5", "9223372036854775808"] {
    expect complaint("format x add={value}")
      == "1: add has to be a whole number from 0 to 9223372036854775807"
  }
}

test "a fused price may come anywhere among the settings, or be left out" {
  price = each(0, 30, Int.max_value())
  var words: List<Text> = half_line.words().map(word => "{word}")
  words.insert(each(2..=8), "fused={price}")
  study = read("{words.join(" ")}\n{half_line.replace("half", "plain")}")
  plain = Prices { add: 1, multiply: 2, divide: 3, convert: 4 }
  expect study.candidates.map(candidate => candidate.prices)
    == [Prices { ..plain, fused: price }, plain]
}

test "a mistake in a fused price is explained, and it replaces no other setting" {
  expect complaint("{half_line} fused={each("", "-1", "1.5", "x", "9223372036854775808")}")
    == "1: fused has to be a whole number from 0 to 9223372036854775807"
  expect complaint("{half_line} fused=0 fused=0") == "1: fused is set twice"
  expect complaint("{half_line} fused") == "1: expected a setting such as add=30, and not `fused`"
  for setting in half_line.words().list()[2..] {
    expect complaint(half_line.replace(setting, "fused=1"))
      == "1: the format needs a value for {setting.cut('=').0}"
  }
}

test "a mistake in a system is explained" {
  expect complaint("1 = 2") == "1: expected a line that begins with `format` or `system`"
  expect complaint("system a b") == "1: a system needs a name of one word"
  expect complaint("system a\u{1b}") == "1: a name can't have control characters"
  expect complaint("system a\nsystem b") == "1: the system a has no equations"
  expect complaint("system a\n1 = 1\nsystem a\n1 = 1") == "3: the name a is used twice"
  expect complaint("system a\n1 2") == "2: expected an equation, such as 4 1 = 2"
  expect complaint("system a\n1 = 2 3") == "2: expected one number after the ="
  expect complaint("system a\n1x = 2") == "2: `1x` isn't a decimal number"
  expect complaint("system a\n1 2 = 3\n\n4 = 5")
    == "4: a has 2 equations, so this needs 2 coefficients, and not 1"
}

// These are all the ways in which Unicode ends a line.
table Ending          | characters: Str {
  lf                  | "\n"
  cr_lf               | "\r\n"
  cr                  | "\r"
  vertical_tab        | "\u{b}"
  form_feed           | "\u{c}"
  next_line           | "\u{85}"
  line_separator      | "\u{2028}"
  paragraph_separator | "\u{2029}"
}

type Entry = comment | format | system

test "no format or system is left out in silence, however its lines end" (
  entries: List<(Entry, Bool)>,
  ending: Ending,
) {
  var lines = List<Text>(), formats = List<Text>(), systems = List<Text>()
  for i, (entry, has_note) in entries {
    note = if has_note { " # a note" } else { "" }
    match entry {
      :comment => lines.push("# a comment")
      :format => {
        lines.push(half_line.replace("half", "f{i}") + note)
        formats.push("f{i}")
      }
      :system => {
        lines.extend(["system s{i}{note}", "3 = 1{note}"])
        systems.push("s{i}")
      }
    }
  }

  text = lines.join(ending.characters)
  if ending is :lf | :cr_lf or lines.size <= 1 {
    study = read(text)
    expect study.candidates.map(candidate => candidate.name) == formats
    expect study.samples.map(sample => sample.name) == systems
  } else {
    expect read(text) fails Mistake { line_number: 1, .. }
  }
}

test "damaged input is read or refused, and never crashes" (position: u16, new_byte: u8?) {
  var input = copy "{half_line}\nsystem a # note\n4 -1.5 = 1e2\n1 3 = 2\n".bytes
  index = Int(position) % input.size
  if new_byte is some(byte) { input[index] = byte } else { input.truncate(index) }
  _ = complaint(input.utf8_lossy())
}
