// Reads the candidate formats and the sample systems:
//
//   format half  exponent=5 fraction=10  add=30 multiply=35 divide=110 convert=10
//
//   system bridge  # A comment runs to the end of its line.
//     4 1 = 1
//     1 3 = 2.5e-1
import ./exact { Equation, System }
import ./float { ExponentBits, Format, FractionBits }
import ./number { Number }
import ./unit { Candidate, Prices }

pub type Study {
  pub readonly candidates: List<Candidate> = [],
  pub readonly samples: List<System> = [],
  sample_names: Set<Text> = Set(),
}

pub data Mistake { line_number: Int, message: Text }

data Line { number: Int, text: Str }

table Setting | low: Int | high: Int {
  exponent    | 2        | 11
  fraction    | 1        | 52
  add         | 0        | Int.max_value()
  multiply    | 0        | Int.max_value()
  divide      | 0        | Int.max_value()
  convert     | 0        | Int.max_value()
  fused       | 0        | Int.max_value()
}

pub fn Study.new() -> Study { Study {} }

// Adds the formats and the systems in one file's text.
pub fn Study.add_text(edit self, text: Str) {
  var lines = List<Line>()
  for index, raw in text.trim_prefix("\u{feff}").lines() {
    (content, _) = raw.cut('#')
    line = Line { number: index + 1, text: content.trim() }
    if has_line_break(raw.trim()) { fail line.mistake("a line has to end with LF or CR LF") }
    if not line.text.is_empty() { lines.push(line) }
  }

  var at = 0
  while at < lines.size {
    line = lines[at]
    at += 1
    match line.text.words().list() {
      ["format", name, ..] if not name.has('=') => @add_format(line, name)
      ["format", ..] => fail line.mistake("a format needs a name")
      ["system", name] => {
        count = lines[at..].find_where(next => next.is_heading()) else (lines.size - at)
        @add_system(line, name, lines[at..at + count])
        at += count
      }
      ["system", ..] => fail line.mistake("a system needs a name of one word")
      else => fail line.mistake("expected a line that begins with `format` or `system`")
    }
  }
}

// An editor may show what follows one of these as a new line, so a comment mustn't hide it.
fn has_line_break(text: Str) -> Bool {
  text.chars.any(c => c is '\r' | '\u{b}' | '\u{c}' | '\u{85}' | '\u{2028}' | '\u{2029}')
}

fn Line.is_heading(self) -> Bool { @text.words().first() is some("format" | "system") }

fn Line.mistake(self, message: Str) -> Mistake { Mistake { line_number: @number, message } }

fn Line.check_name(self, name: Str, is_taken: Bool) {
  if name.char_list().any(c => c.is_unsafe_to_print()) {
    fail @mistake("a name can't have control characters")
  }

  if is_taken { fail @mistake("the name {name} is used twice") }
}

fn Study.add_format(edit self, line: Line, name: Str) {
  line.check_name(name, @candidates.any(candidate => candidate.name == name))
  settings = read_settings(line)
  format = Format {
    exponent_bits: ExponentBits(required(line, settings, :exponent)),
    fraction_bits: FractionBits(required(line, settings, :fraction)),
  }

  prices = Prices {
    add: required(line, settings, :add),
    multiply: required(line, settings, :multiply),
    divide: required(line, settings, :divide),
    convert: required(line, settings, :convert),
    fused: settings.get(:fused),
  }

  @candidates.push(Candidate { name, format, prices })
}

fn read_settings(line: Line) -> Map<Setting, Int> {
  var settings = Map<Setting, Int>()
  for word in line.text.words().list()[2..] {
    (key, some(digits)) =
      word.cut('=') else fail line.mistake("expected a setting such as add=30, and not `{word}`")
    setting = Setting.from_name(key) else {
      known = Setting.all.map(each_one => each_one.name).join(", ")
      fail line.mistake("`{key}` isn't one of the settings {known}")
    }

    if settings.has(setting) { fail line.mistake("{key} is set twice") }
    if digits.to_int() is some(value) and setting.low <= value <= setting.high {
      settings[setting] = value
    } else {
      fail line.mistake("{key} has to be a whole number from {setting.low} to {setting.high}")
    }
  }

  settings
}

// Every setting but `fused` has to be given, since a default for a forgotten one would change the
// recommendation unnoticed. Leaving out `fused` says that the format has no such instruction.
fn required(line: Line, settings: Map<Setting, Int>, setting: Setting) -> Int {
  settings.get(setting) else fail line.mistake("the format needs a value for {setting.name}")
}

fn Study.add_system(edit self, heading: Line, name: Str, lines: [Line]) {
  heading.check_name(name, @sample_names.has(name))
  if lines.is_empty() { fail heading.mistake("the system {name} has no equations") }
  equations = lines.map(line => read_equation(line))
  for i, equation in equations {
    if equation.coefficients.size != equations.size {
      has = equations.size.with_noun("equation")
      needs = equations.size.with_noun("coefficient")
      fail lines[i].mistake(
        "{name} has {has}, so this needs {needs}, and not {equation.coefficients.size}"
      )
    }
  }

  @sample_names.add(name)
  @samples.push(System.new(name, equations))
}

fn read_equation(line: Line) -> Equation {
  (left, some(right)) =
    line.text.cut('=') else fail line.mistake("expected an equation, such as 4 1 = 2")
  [constant] = right.words().list() else fail line.mistake("expected one number after the =")
  Equation {
    coefficients: left.words().map(word => read_number(line, word)),
    constant: read_number(line, constant),
  }
}

fn read_number(line: Line, word: Str) -> Number {
  number.parse(word) catch problem { fail line.mistake("`{word}` {problem.message}") }
}
