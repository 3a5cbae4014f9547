// Words the findings for a terminal.
import unicode
import ./device { Mix }
import ./exact { System }
import ./findings { Findings }
import ./float { Float }
import ./number
import ./study { Study }
import ./trial { Outcome, Stop }

pub type Report { study: read Study, findings: read Findings, stop: read Stop }

pub fn Report.new(study: Study, findings: Findings, stop: Stop) -> Report {
  Report { study, findings, stop }
}

// `cheapest` is the position of the mix to recommend.
pub fn Report.summary(self, cheapest: Int?) -> Text {
  positions = List.filled_by(@findings.mixes.size, m => m)
  passing = positions.filter(m => @findings.solves_all(m))
  failing = positions.filter(m => not @findings.solves_all(m))

  var sections = List<Text>()
  sections.push(@heading())
  if not passing.is_empty() {
    by_cost = passing.sorted_by(m => (@findings.cost(m), cheapest != m))
    sections.push("These solve every sample:\n{@passing_table(by_cost)}")
  }

  if not failing.is_empty() {
    sections.push("These fail on at least one sample:\n{@failing_table(failing)}")
  }

  sections.push(@recommendation(cheapest))
  sections.join("\n")
}

fn Report.heading(self) -> Text {
  samples = @study.samples.size.with_noun("sample")
  mixes = @findings.mixes.size.with_noun("combination")
  factorizations = @findings.factorizations.with_noun("factorization")
  "Tried {mixes} on {samples}, from {factorizations}.\n"
}

fn Report.passing_table(self, positions: [Int]) -> Text {
  var rows = List<List<Text>>()
  rows.push(["factor", "answer", "residual", "cost", "most corrections"])
  for m in positions {
    most = @most_corrections(m)
    rows.push(@names(@findings.mixes[m]) + ["{@findings.cost(m)}".with_commas(), "{most}"])
  }

  unicode.format_table(rows, [:left, :left, :left, :right, :right])
}

fn Report.most_corrections(self, m: Int) -> Size {
  @findings.trials.map(row => row[m].corrections).max() else panic("there's a sample")
}

fn Report.failing_table(self, positions: [Int]) -> Text {
  var rows = List<List<Text>>()
  rows.push(["factor", "answer", "residual", "solved", "failures"])
  for m in positions {
    solved = @findings.trials.count(row => row[m].outcome is :solved)
    rows.push(@names(@findings.mixes[m]) + ["{solved}/{@study.samples.size}", @failures(m)])
  }

  unicode.format_table(rows, [:left, :left, :left, :right])
}

// Names the first sample with each kind of failure, as in "stalls on beam and 2 more".
fn Report.failures(self, m: Int) -> Text {
  var names_by_verb = Map<Text, List<Text>>()
  for s, row in @findings.trials {
    if failure_verb(row[m].outcome) is some(verb) {
      names_by_verb.get_or_insert(verb, []).push(@study.samples[s].name)
    }
  }

  names_by_verb
    .map((verb, names) => {
      if names.size == 1 {
        "{verb} on {names[0]}"
      } else {
        "{verb} on {names[0]} and {names.size - 1} more"
      }
    })
    .join("; ")
}

table failure_verb(outcome: Outcome) -> Str? {
  :solved                   => none
  :stopped_too_soon         => "stops too soon"
  :stalled(_)               => "stalls"
  :broke_down(:overflow(_)) => "overflows"
  :broke_down(:zero_pivot)  => "has a zero pivot"
}

// Lists every trial.
pub fn Report.details(self) -> Text {
  var rows = List<List<Text>>()
  rows.push([
    "sample", "factor", "answer", "residual", "cost", "corrections", "misses by", "outcome",
  ])
  for s, sample in @study.samples {
    for m, each_trial in @findings.trials[s] {
      var row = List<Text>()
      row.push(sample.name)
      row.append(@names(@findings.mixes[m]))
      row.push("{each_trial.cost}".with_commas())
      row.push("{each_trial.corrections}")
      row.push(if each_trial.answer is some(answer) { residual_text(sample, answer) } else { "-" })
      row.push(outcome_text(each_trial.outcome))
      rows.push(row)
    }
  }

  unicode.format_table(rows, [:left, :left, :left, :left, :right, :right, :right])
}

// Lists one mix's answer to each sample. It has to have solved them all.
pub fn Report.answers(self, m: Int) -> Text {
  var text = ""
  for s, sample in @study.samples {
    answer = @findings.trials[s][m].answer else panic("a solved trial has an answer")
    text.add("\n{sample.name} misses by {residual_text(sample, answer)}:\n")
    for j, x in answer {
      text.add("  x{j + 1} = {number.binary_text(x.significand, x.exponent)}\n")
    }
  }

  text
}

fn residual_text(sample: System, answer: [Float]) -> Text {
  (miss, constant) = sample.relative_residual(answer)
  number.ratio_text(miss, constant)
}

fn outcome_text(outcome: Outcome) -> Text {
  match outcome {
    :solved => "solved"
    :stopped_too_soon => "stopped too soon"
    :stalled(:repeated) => "stalled: the answer repeats"
    :stalled(:out_of_corrections) => "stalled: out of corrections"
    :broke_down(:overflow(stage)) => "overflow in {stage.place}"
    :broke_down(:zero_pivot) => "zero pivot"
  }
}

fn Report.recommendation(self, cheapest: Int?) -> Text {
  m = cheapest else return "No combination solves every sample.\n"
  names = @names(@findings.mixes[m])
  cost = "{@findings.cost(m)}".with_commas()
  "Cheapest: factor in {names[0]}, answer in {names[1]}, residual in {names[2]}, at a cost of {cost}.\n"
    + @advice(m)
}

const caution =
  "This assumes a free, exact test for stopping. Before you build it, try --stop fixed or a share."

// Says what a real device needs in order to run this mix, or that the rule isn't one it can run.
fn Report.advice(self, m: Int) -> Text {
  verb = match @stop {
    :exact => return "{caution}\n"
    :fixed => "Always make"
    :share(_) => "Allow"
  }

  count = @most_corrections(m).with_noun("correction")
  dearest = @findings.trials.find_max_by(row => row[m].cost) else panic("there's a sample")
  cost = "{@findings.trials[dearest][m].cost}".with_commas()
  "{verb} {count}. The dearest sample is {@study.samples[dearest].name}, at {cost}.\n"
}

fn Report.names(self, mix: Mix) -> List<Text> {
  [mix.factor, mix.answer, mix.residual].map(i => @study.candidates[i].name)
}
