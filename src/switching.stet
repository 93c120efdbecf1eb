// Moves a supplier between reduced, normal and tightened inspection.
import json { Json }
import ./defects { Positive }
import ./inspections { Outcome }

pub table Level | strictness: Int {
  reduced       | 0
  normal        | 1
  tightened     | 2
}

// At least `rejected` of the last `of_last` batches were rejected or borderline. It can be met
// before there have been that many batches.
pub data PoorRun { rejected: Positive, of_last: Positive }
  where rejected <= of_last, "rejected can't be more than of_last"

pub data GoodRun { accepted_in_a_row: Positive }

// The company's rule for each of the four switches.
pub data Rules {
  reduced_to_normal: PoorRun,
  normal_to_tightened: PoorRun,
  tightened_to_normal: GoodRun,
  normal_to_reduced: GoodRun,
}

pub Rules is Json

fn PoorRun.ends(self, outcomes: [Outcome]) -> Bool {
  outcomes.last_items(@of_last).count(outcome => outcome != :accepted) >= @rejected
}

fn GoodRun.ends(self, outcomes: [Outcome]) -> Bool {
  outcomes.size >= @accepted_in_a_row
    and outcomes.last_items(@accepted_in_a_row).all(outcome => outcome == :accepted)
}

// The level for a supplier's next batch, and the outcomes since that level began, oldest first.
pub data Standing { level: Level = :normal, outcomes: List<Outcome> = [] }

spec fn is_poor(run: [Outcome], rule: PoorRun) -> Bool {
  run[max(0, run.size - rule.of_last)..].count(outcome => outcome != :accepted) >= rule.rejected
}

spec fn is_good(run: [Outcome], rule: GoodRun) -> Bool {
  run.size >= rule.accepted_in_a_row
    and every at in run.size - rule.accepted_in_a_row..run.size { run[at] == :accepted }
}

// A standing whose record may be of any length, for claims about a whole history.
pub spec data Run { level: Level, outcomes: List<Outcome> }

pub spec fn Standing.run(self) -> Run { Run { level: @level, outcomes: @outcomes } }

// The run with one more outcome, or a clean one if that meets a rule for switching.
pub spec fn Run.then(self, rules: Rules, outcome: Outcome) -> Run {
  outcomes = @outcomes + [outcome]
  level: Level = match @level {
    :reduced if outcome != :accepted and is_poor(outcomes, rules.reduced_to_normal) => :normal
    :normal if outcome != :accepted and is_poor(outcomes, rules.normal_to_tightened) => :tightened
    :normal if is_good(outcomes, rules.normal_to_reduced) => :reduced
    :tightened if is_good(outcomes, rules.tightened_to_normal) => :normal
    else => @level
  }

  Run { level, outcomes: if level == @level { outcomes } else { [] } }
}

// Adds a batch's outcome, and switches level if a rule says so.
pub fn Standing.record(edit self, rules: Rules, outcome: Outcome) {
  spec was = old @level
  spec run = old @outcomes + [outcome]

  // Each switch happens exactly when its rule is met.
  claim if was == :normal {
    (@level == :tightened) == (outcome != :accepted and is_poor(run, rules.normal_to_tightened))
      and (@level == :reduced) == is_good(run, rules.normal_to_reduced)
  }

  claim if was == :tightened {
    (@level == :normal) == is_good(run, rules.tightened_to_normal)
  }

  claim if was == :reduced {
    (@level == :normal) == (outcome != :accepted and is_poor(run, rules.reduced_to_normal))
  }

  // Each level starts with a clean record, and then forgets nothing.
  claim if @level == was { @outcomes == run } else { @outcomes.is_empty() }

  // The same rules as one step, which callers can chain.
  claim @run() == (old self).run().then(rules, outcome)

  // Whatever the rules are, only an acceptance relaxes inspection, an acceptance never tightens it,
  // and no level is skipped.
  claim if @level.strictness < was.strictness { outcome == :accepted }
  claim if @level.strictness > was.strictness { outcome != :accepted }
  claim (@level.strictness - was.strictness).abs() <= 1

  @outcomes.push(outcome)
  next: Level = match @level {
    :reduced if outcome != :accepted and rules.reduced_to_normal.ends(@outcomes) => :normal
    :normal if outcome != :accepted and rules.normal_to_tightened.ends(@outcomes) => :tightened
    :normal if outcome == :accepted and rules.normal_to_reduced.ends(@outcomes) => :reduced
    :tightened if outcome == :accepted and rules.tightened_to_normal.ends(@outcomes) => :normal
    else => return
  }

  @level = next
  @outcomes.clear()
}
