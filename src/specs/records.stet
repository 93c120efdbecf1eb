// What a supplier's recorded batches mean, going by their sheets alone. Only claims use it.
import ../defects { Catalog, Tally }
import ../deliveries { Batch, Report }
import ../inspections { Outcome }
import ../plans { Plan }
import ../policies { Policy }
import ../switching { Level, Run }
import ./judgments

// The bad pieces on a batch's first (0) or second (1) sheet. A sheet that isn't there has none.
pub spec fn bad_on_sheet(catalog: Catalog, batch: Batch, at: Int) -> Tally {
  sheet = batch.samples.get(at) else return Tally {}
  defects.tally_of(catalog, sheet.examined, sheet.findings)
}

// A sheet has the size that the plan asks for, and names only its own pieces and known defects.
pub spec fn is_as_requested(catalog: Catalog, plan: Plan, batch: Batch, at: Int) -> Bool {
  sheet = batch.samples.get(at) else return false
  requested = if at == 0 { plan.first_size(batch.size) } else { plan.second_size(batch.size) }
  sheet.examined == requested and every finding in sheet.findings {
    finding.piece <= sheet.examined and catalog.has(finding.defect)
  }
}

// How many sheets it takes to decide a batch, going by its first.
pub spec fn sheets_needed(catalog: Catalog, plan: Plan, batch: Batch) -> Int {
  if judgments.needs_second(plan, batch.size, bad_on_sheet(catalog, batch, 0)) { 2 } else { 1 }
}

// The outcome that a batch's sheets give, or none if it needs another.
pub spec fn outcome_of(catalog: Catalog, plan: Plan, batch: Batch) -> Outcome? {
  if batch.samples.size < sheets_needed(catalog, plan, batch) { return none }
  judgments.outcome(plan, bad_on_sheet(catalog, batch, 0), bad_on_sheet(catalog, batch, 1))
}

// A report says what its batch's sheets say, and judges them by the plan for this level.
pub spec fn is_report_of(report: Report, policy: Policy, level: Level, batch: Batch) -> Bool {
  inspection = report.inspection
  report.name == batch.name
    and report.level == level
    and inspection.batch_size == batch.size
    and policy.plan_for(batch.size, level) returns plan
    and inspection.plan == plan
    and inspection.examined == batch.samples.sum(sheet => sheet.examined)
    and inspection.bad.tally()
      == bad_on_sheet(policy.defects, batch, 0).plus(bad_on_sheet(policy.defects, batch, 1))
    and match inspection.verdict() {
      :decided(outcome) => outcome_of(policy.defects, plan, batch) == outcome
      :sample(_) => outcome_of(policy.defects, plan, batch) is none
    }
}

// The table has a plan for the batch, and each sheet is one that it asks for.
pub spec fn follows_plan(policy: Policy, level: Level, batch: Batch) -> Bool {
  policy.plan_for(batch.size, level) returns plan
    and batch.samples.size <= sheets_needed(policy.defects, plan, batch)
    and every at in 0..batch.samples.size { is_as_requested(policy.defects, plan, batch, at) }
}

// The standing after one more batch. It's judged at the level in force, and counts once if that
// decides it.
pub spec fn after_batch(policy: Policy, before: Run, batch: Batch) -> Run {
  if policy.plan_for(batch.size, before.level) returns plan
      and outcome_of(policy.defects, plan, batch) is some(outcome) {
    before.then(policy.switching, outcome)
  } else {
    before
  }
}

// The standing that some batches earn, oldest first.
pub spec fn earned(policy: Policy, start: Run, batches: [Batch]) -> Run {
  last = batches.last() else return start
  after_batch(policy, earned(policy, start, batches[..batches.size - 1]), last)
}

pub spec fn is_decided(policy: Policy, level: Level, batch: Batch) -> Bool {
  policy.plan_for(batch.size, level) returns plan
    and outcome_of(policy.defects, plan, batch) is not none
}
