// What a plan makes of the bad pieces in its samples, written from the rules and not from the code.
// Only claims use it. The inspection and the chance of acceptance are both proved to follow it,
// which is how they're known to agree.
import ../defects { Tally }
import ../inspections { Outcome }
import ../plans { Plan, Stage }

// The most bad pieces that a stage accepts.
pub spec fn most_accepted(stage: Stage) -> Tally {
  Tally { critical: stage.critical.accept, major: stage.major.accept, minor: stage.minor.accept }
}

// The most bad pieces that a stage doesn't reject.
pub spec fn most_tolerated(stage: Stage) -> Tally {
  Tally {
    critical: stage.critical.reject - 1,
    major: stage.major.reject - 1,
    minor: stage.minor.reject - 1,
  }
}

// The first sample leaves the batch open, the plan has a second, and there are pieces left for it.
pub spec fn needs_second(plan: Plan, batch_size: Int, first: Tally) -> Bool {
  first.is_at_most(most_tolerated(plan.first))
    and not first.is_at_most(most_accepted(plan.first))
    and plan.second is not none
    and plan.first.size < batch_size
}

// How an inspection ends, if its samples hold these bad pieces. `second` is ignored if the first
// sample decides, and is empty if there can't be a second.
pub spec fn outcome(plan: Plan, first: Tally, second: Tally) -> Outcome {
  if not first.is_at_most(most_tolerated(plan.first)) { return :rejected }
  if first.is_at_most(most_accepted(plan.first)) { return :accepted }

  last = plan.second else plan.first
  if not first.plus(second).is_at_most(most_tolerated(last)) { return :rejected }
  if first.plus(second).is_at_most(most_accepted(last)) { :accepted } else { :accepted_borderline }
}
