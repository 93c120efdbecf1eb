// The text that the command prints.
import big
import lots { Chance, Counts, History, Level, Plan, Positive, Report, Severity, Stage, Verdict }
import printf

pub fn plan_text(plan: Plan, batch_size: Positive, level: Level) -> Text {
  var text = "{batch_text(batch_size, level)}\n"
  text.add("first sample: {pieces(plan.first_size(batch_size))}\n{limits_text(plan.first)}")
  if plan.second is some(second) {
    size = plan.second_size(batch_size)
    heading = if size == 0 { "no pieces are left for it" } else { pieces(size) }
    text.add("second sample, if undecided: {heading}; these limits count both samples\n")
    text.add(limits_text(second))
  }

  text
}

fn batch_text(size: Positive, level: Level) -> Text { "batch of {size}, {level.name} inspection" }

fn limits_text(stage: Stage) -> Text {
  var text = ""
  for severity in reverse Severity.all {
    limit = stage.limit(severity)
    text.add("  {severity.name}: accept up to {limit.accept}, reject from {limit.reject}\n")
  }

  text
}

pub fn history_text(history: History) -> Text {
  var text = ""
  for report in history.reports { text.add("{report_line(report)}\n") }
  text.add("level now: {history.standing.level.name}\n")
  text
}

fn report_line(report: Report) -> Text {
  inspection = report.inspection
  name = printf.replace_control_chars(report.name)
  progress = "examined {inspection.examined} of {inspection.batch_size}"
  verdict = verdict_text(inspection.verdict(), inspection.examined)
  "{name}: {verdict} ({report.level.name}; {progress}; {counts_text(inspection.bad)})"
}

fn verdict_text(verdict: Verdict, examined: Size) -> Text {
  match verdict {
    :sample(size) => if examined == 0 { "sample {size}" } else { "sample {size} more" }
    :decided(:accepted) => "accept"
    :decided(:accepted_borderline) => "accept, borderline"
    :decided(:rejected) => "reject"
  }
}

fn counts_text(bad: Counts) -> Text {
  "{bad.critical} critical, {bad.major} major, {bad.minor} minor"
}

pub fn chance_text(chance: Chance, batch_size: Positive, level: Level, bad: Counts) -> Text {
  heading = "{batch_text(batch_size, level)}, with {counts_text(bad)}"
  "{heading}\nchance of acceptance: {percent_text(chance)}\n"
}

// Rounds to four places, but never passes off a likelihood as a certainty.
fn percent_text(chance: Chance) -> Text {
  claim (result == "0%") == (chance.numerator.value() == 0)
  claim (result == "100%") == (chance.numerator.value() == chance.denominator.value())

  proof chance.numerator.equals_by_value(chance.denominator)
  if chance.numerator.is_zero() { return "0%" }
  if chance.numerator == chance.denominator { return "100%" }

  millionths = nearest_millionths(chance)
  match millionths {
    0 => "under 0.0001%"
    1_000_000 => "over 99.9999%"
    else => "{millionths / 10_000}.{(millionths % 10_000).zero_pad(4)}%"
  }
}

fn nearest_millionths(chance: Chance) -> Int {
  claim never panics except ["deep recursion"]
  claim 0 <= result <= 1_000_000
  claim big.is_rounded_quotient(
    result,
    chance.numerator.value() * 1_000_000,
    chance.denominator.value(),
    :half_up,
  )

  rounded = chance.numerator.mul_int(1_000_000).div_rounded(chance.denominator, :half_up)
  rounded?.to_int() else panic("a chance is between 0 and 1")
}

fn pieces(count: Int) -> Text { count.with_noun("piece", "pieces") }
