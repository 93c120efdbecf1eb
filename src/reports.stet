// The text that the command prints.
import ./defects { Positive }
import ./plans { Plan, Stage }
import ./switching { Level }

pub fn plan_text(plan: Plan, batch_size: Positive, level: Level) -> Text {
  var text = "batch of {batch_size}, {level.name} inspection\n"
  text.add("first sample: {pieces(plan.first_size(batch_size))}\n{limits_text(plan.first)}")
  if plan.second is some(second) {
    size = plan.second_size(batch_size)
    heading = if size == 0 { "no pieces are left for it" } else { pieces(size) }
    text.add("second sample, if undecided: {heading}; these limits count both samples\n")
    text.add(limits_text(second))
  }

  text
}

fn limits_text(stage: Stage) -> Text {
  var text = ""
  for severity in reverse defects.Severity.all {
    limit = stage.limit(severity)
    text.add("  {severity.name}: accept up to {limit.accept}, reject from {limit.reject}\n")
  }

  text
}

fn pieces(count: Int) -> Text { count.with_noun("piece", "pieces") }
