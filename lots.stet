// Accepts or rejects delivered batches by sampling. This is all that the library's callers can use.
// The code and its claims are in src/.
pub module

import json
import ./src/chances
import ./src/defects
import ./src/deliveries
import ./src/inspections
import ./src/plans
import ./src/policies
import ./src/switching

// The company's policy.
pub type Policy = policies.Policy
pub type Table = policies.Table
pub type Row = policies.Row
pub type DecisivePlan = policies.DecisivePlan
pub type NoPlan = policies.NoPlan
pub type Plan = plans.Plan
pub type Stage = plans.Stage
pub type Limit = plans.Limit

// Classifying a sample.
pub type Severity = defects.Severity
pub type Catalog = defects.Catalog
pub type Positive = defects.Positive
pub type Finding = defects.Finding
pub type Counts = defects.Counts
pub type Sample = defects.Sample
pub type FindingError = defects.FindingError

// Classifies a sample of `size` pieces. Those that no finding mentions are good.
pub fn classify(catalog: Catalog, size: Positive, findings: [Finding]) -> Sample
    fails FindingError {
  claim same as defects.classify

  defects.classify(catalog, size, findings)
}

// Inspecting a batch, a sample at a time.
pub type Inspection = inspections.Inspection
pub type Verdict = inspections.Verdict
pub type Outcome = inspections.Outcome
pub type SampleError = inspections.SampleError

// Switching between levels.
pub type Level = switching.Level
pub type Standing = switching.Standing
pub type Rules = switching.Rules
pub type PoorRun = switching.PoorRun
pub type GoodRun = switching.GoodRun

// Inspecting recorded batches.
pub type Batch = deliveries.Batch
pub type SampleSheet = deliveries.SampleSheet
pub type Report = deliveries.Report
pub type History = deliveries.History
pub type BatchError = deliveries.BatchError
pub type Reason = deliveries.Reason

// Reads a list of batches from JSON.
pub fn parse_batches(source: [u8]) -> List<Batch> fails json.Error {
  deliveries.parse_batches(source)
}

// Inspects one batch as far as its samples go. If it needs another, add that and call this again.
// Each call that decides a batch updates the supplier's standing, so don't repeat that one.
pub fn inspect(policy: Policy, edit standing: Standing, batch: Batch) -> Report
    fails FindingError | SampleError | NoPlan {
  claim same as deliveries.inspect

  deliveries.inspect(policy, edit standing, batch)
}

// Inspects a supplier's batches, oldest first. Only the last may be undecided.
pub fn inspect_all(policy: Policy, take start: Standing, batches: [Batch]) -> History
    fails BatchError {
  claim same as deliveries.inspect_all

  deliveries.inspect_all(policy, start, batches)
}

// The chance of acceptance.
pub type Chance = chances.Chance
pub type TooManyBad = chances.TooManyBad

// `bad` is the number of bad pieces in the whole batch. A borderline batch counts as accepted.
pub fn acceptance(plan: Plan, batch_size: Positive, bad: Counts) -> Chance fails TooManyBad {
  // `same as` would have `stet test` try huge plans, which is slow.
  claim fails == (bad.total() > batch_size)
  claim if succeeds { identical(result, chances.acceptance(plan, batch_size, bad)) }

  chances.acceptance(plan, batch_size, bad)
}

// Only claims use these.
pub type Run = switching.Run
pub type Tally = defects.Tally
