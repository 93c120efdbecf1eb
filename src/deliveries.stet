// Inspects a supplier's batches in the order that they arrived, each at the level that the earlier
// ones have earned.
import json { Json }
import ./defects { Finding, Positive }
import ./inspections { Inspection }
import ./policies { Policy }
import ./specs/records { bad_on_sheet, earned, follows_plan, is_decided, is_report_of }
import ./switching { Level, Standing }

// A batch, with the samples that have been taken from it so far.
pub data Batch { name: Text, size: Positive, samples: List<SampleSheet> = [] }

// What the inspector wrote down for one sample. `findings` has no default, so that leaving it out
// can't pass for a clean sample.
pub data SampleSheet { examined: Positive, findings: List<Finding> }

pub Batch is Json

pub fn parse_batches(source: [u8]) -> List<Batch> { json.decode_strict<List<Batch>>(source) }

pub data Report { name: Text, level: Level, inspection: Inspection }

// Inspects one batch as far as its samples go. If that decides it, the supplier's standing is
// updated. If it needs another sample, add that to the batch and call this again.
pub fn inspect(policy: Policy, edit standing: Standing, batch: Batch) -> Report {
  claim if succeeds {
    result.level == old standing.level
      and result.inspection.batch_size == batch.size
      and result.inspection.plan == policy.plan_for(batch.size, old standing.level)
  }

  // A batch is refused only for a mistake in its record, and its report is true to its sheets.
  claim succeeds == follows_plan(policy, old standing.level, batch)
  claim if succeeds { is_report_of(result, policy, old standing.level, batch) }

  // No more pieces are examined or asked for than the batch has.
  claim if succeeds { result.inspection.examined <= batch.size }
  claim if succeeds and result.inspection.verdict() is :sample(size) {
    result.inspection.examined + size <= batch.size
  }

  // Only reduced inspection lets a batch through that's over its final acceptance numbers.
  claim if succeeds
      and result.level != :reduced
      and result.inspection.verdict() is :decided(outcome) {
    outcome == :rejected or result.inspection.plan.last().accepts(result.inspection.bad)
  }

  // Only a decided batch affects the supplier's standing.
  claim if fails or result.inspection.verdict() is :sample(_) { standing == old standing }

  // It's recorded once, with its own outcome.
  claim if succeeds and result.inspection.verdict() is :decided(outcome) {
    standing.run() == (old standing).run().then(policy.switching, outcome)
  }

  claim if succeeds {
    standing.run() == records.after_batch(policy, (old standing).run(), batch)
  }

  // A rejected batch never relaxes inspection.
  claim if succeeds and result.inspection.verdict() == :decided(:rejected) {
    standing.level.strictness >= (old standing).level.strictness
  }

  level = standing.level
  var inspection = Inspection.new(policy.plan_for(batch.size, level), batch.size)
  for at, sheet in batch.samples {
    spec plan = policy.plan_for(batch.size, level)
    spec first = bad_on_sheet(policy.defects, batch, 0)
    spec second = bad_on_sheet(policy.defects, batch, 1)

    invariant inspection.plan == plan and inspection.batch_size == batch.size
    invariant at <= records.sheets_needed(policy.defects, plan, batch)
    invariant every done in 0..at { records.is_as_requested(policy.defects, plan, batch, done) }
    invariant inspection.examined == batch.samples[..at].sum(done => done.examined)
    invariant if at == 0 { inspection.examined == 0 }
    invariant if at == 1 {
      inspection.examined == plan.first_size(batch.size) and inspection.bad.tally() == first
    }

    invariant if at == 2 {
      inspection.examined == plan.first_size(batch.size) + plan.second_size(batch.size)
        and inspection.bad.tally() == first.plus(second)
    }

    inspection.add(defects.classify(policy.defects, sheet.examined, sheet.findings))
  }

  if inspection.verdict() is :decided(outcome) { standing.record(policy.switching, outcome) }
  Report { name: batch.name, level, inspection }
}

pub data BatchError { name: Text, reason: Reason }

pub type Reason =
  | no_plan(policies.NoPlan)
  | bad_finding(defects.FindingError)
  | bad_sample(inspections.SampleError)
  | follows_undecided(Text)

pub BatchError is Shown {
  fn text(self) -> Text {
    reason = match @reason {
      :no_plan(e) => "{e}"
      :bad_finding(e) => "{e}"
      :bad_sample(e) => "{e}"
      :follows_undecided(earlier) => "its level isn't known until {json.quote(earlier)} is decided"
    }

    "batch {json.quote(@name)}: {reason}"
  }
}

// A report for each batch, and the supplier's standing after them.
pub data History { reports: List<Report>, standing: Standing }

// Only the last batch may be undecided, since each outcome can change the next batch's plan.
pub fn inspect_all(policy: Policy, take start: Standing, batches: [Batch]) -> History {
  spec first = (old start).run()

  // Each batch is reported, in order, at the level that the ones before it earned.
  claim if succeeds { result.reports.size == batches.size }
  claim if succeeds {
    every at, batch in batches {
      is_report_of(result.reports[at], policy, earned(policy, first, batches[..at]).level, batch)
    }
  }

  claim if succeeds { result.standing.run() == earned(policy, first, batches) }

  // A history is refused only for a mistake in a record, or for going on past an undecided batch.
  claim succeeds == every at, batch in batches {
    level = earned(policy, first, batches[..at]).level
    follows_plan(policy, level, batch)
      and (at == batches.size - 1 or is_decided(policy, level, batch))
  }

  var standing = start, reports = List<Report>()
  for at, batch in batches {
    invariant reports.size == at
    invariant standing.run() == earned(policy, first, batches[..at])
    invariant every done in 0..at {
      level = earned(policy, first, batches[..done]).level
      is_report_of(reports[done], policy, level, batches[done])
        and follows_plan(policy, level, batches[done])
        and (done == at - 1 or is_decided(policy, level, batches[done]))
    }

    if reports.last() is some(previous) and previous.inspection.verdict() is :sample(_) {
      fail BatchError { name: batch.name, reason: :follows_undecided(previous.name) }
    }

    report = inspect(policy, edit standing, batch) catch e {
      reason: Reason = match e {
        policies.NoPlan(cause) => :no_plan(cause)
        defects.FindingError(cause) => :bad_finding(cause)
        inspections.SampleError(cause) => :bad_sample(cause)
      }

      fail BatchError { name: batch.name, reason }
    }

    reports.push(report)
  }

  History { reports, standing }
}
