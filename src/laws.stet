// Rules that compare two inspections or two chances. The prover checks them, and nothing calls
// them.
import ./chances { Chance }
import ./defects { Catalog, Counts, Positive, Sample }
import ./deliveries { Batch }
import ./inspections { Inspection, Verdict }
import ./plans { Plan }
import ./policies { Policy }
import ./proofs/bounds { Fraction, is_the_share }
import ./specs/judgments
import ./specs/records { bad_on_sheet }
import ./switching { Standing }

// The bad pieces that each sample holds, whether or not it's ever taken.
pub data Draw { first: Counts, second: Counts }

// Two inspections of a batch differ only in that one finds more bad pieces, in either sample.
// If the one that finds fewer is rejected, so is the other.
pub fn more_bad_pieces_never_undo_a_rejection(
  plan: Plan,
  batch_size: Positive,
  fewer: Draw,
  more: Draw,
) -> Bool {
  require fewer.first.is_at_most(more.first) and fewer.second.is_at_most(more.second)
  require more.first.total() <= plan.first_size(batch_size)
  require more.second.total() <= plan.second_size(batch_size)
  claim succeeds and result

  final_verdict(plan, batch_size, fewer) != :decided(:rejected)
    or final_verdict(plan, batch_size, more) == :decided(:rejected)
}

// Takes each sample that the inspection asks for.
fn final_verdict(plan: Plan, batch_size: Positive, draw: Draw) -> Verdict {
  require draw.first.total() <= plan.first_size(batch_size)
  require draw.second.total() <= plan.second_size(batch_size)
  claim succeeds and result is :decided(_)

  // This is the outcome that the chance of acceptance counts by.
  claim succeeds
    and result == :decided(judgments.outcome(plan, draw.first.tally(), draw.second.tally()))

  var inspection = Inspection.new(plan, batch_size)
  if inspection.verdict() is :sample(size) { inspection.add(Sample { size, bad: draw.first }) }
  if inspection.verdict() is :sample(size) { inspection.add(Sample { size, bad: draw.second }) }
  inspection.verdict()
}

// Two records of one batch differ only in that `more` has findings on pieces that `fewer` took for
// good. They may be on either sheet, and one record may have a sheet that the other lacks.
spec fn has_more_bad_pieces(more: Batch, fewer: Batch) -> Bool {
  more.size == fewer.size and every at in 0..min(more.samples.size, fewer.samples.size) {
    defects.adds_bad_pieces(fewer.samples[at].findings, more.samples[at].findings)
  }
}

// If `fewer` was rejected, so is `more`, unless it's still waiting for a sheet that `fewer` has.
spec fn rejection_stands(fewer: Batch, before: Verdict, more: Batch, after: Verdict) -> Bool {
  before != :decided(:rejected)
    or after == :decided(:rejected)
    or (after is :sample(_) and more.samples.size < fewer.samples.size)
}

// Finding another bad piece never turns a rejection into an acceptance, in `deliveries.inspect`.
// This fails only if one of the records is refused.
pub fn a_rejected_batch_stays_rejected(
  policy: Policy,
  standing: Standing,
  fewer: Batch,
  more: Batch,
) -> ProofOnly<Bool> {
  proved require has_more_bad_pieces(more, fewer)
  claim if succeeds { result }

  var one = copy standing, other = copy standing
  before = deliveries.inspect(policy, edit one, fewer).inspection.verdict()
  after = deliveries.inspect(policy, edit other, more).inspection.verdict()
  proof no_sheet_has_fewer(policy.defects, fewer, more)
  proof_only(rejection_stands(fewer, before, more, after))
}

// The same holds for the batch at `at` in a whole history, whatever comes after it.
pub proof fn a_rejected_batch_stays_rejected_in_a_history(
  policy: Policy,
  start: Standing,
  fewer: [Batch],
  more: [Batch],
  at: Int,
) {
  require 0 <= at < min(fewer.size, more.size), fewer[..at] == more[..at]
  require has_more_bad_pieces(more[at], fewer[at])

  claim if deliveries.inspect_all(policy, start, fewer) returns before
      and deliveries.inspect_all(policy, start, more) returns after {
    rejection_stands(
      fewer[at],
      before.reports[at].inspection.verdict(),
      more[at],
      after.reports[at].inspection.verdict(),
    )
  }

  no_sheet_has_fewer(policy.defects, fewer[at], more[at])
}

// Finding another bad piece never earns a supplier lighter inspection of its next batch. This fails
// only if one of the records is refused.
pub fn a_worse_batch_never_earns_a_lighter_level(
  policy: Policy,
  standing: Standing,
  fewer: Batch,
  more: Batch,
) -> ProofOnly<Bool> {
  proved require has_more_bad_pieces(more, fewer)
  claim if succeeds { result }

  var one = copy standing, other = copy standing
  before = deliveries.inspect(policy, edit one, fewer).inspection.verdict()
  after = deliveries.inspect(policy, edit other, more).inspection.verdict()
  proof no_sheet_has_fewer(policy.defects, fewer, more)
  proof_only(
    before is :sample(_) or after is :sample(_) or other.level.strictness >= one.level.strictness
  )
}

proof fn no_sheet_has_fewer(catalog: Catalog, fewer: Batch, more: Batch) {
  require has_more_bad_pieces(more, fewer)

  claim every at in 0..min(more.samples.size, fewer.samples.size) {
    if fewer.samples[at].examined == more.samples[at].examined {
      bad_on_sheet(catalog, fewer, at).is_at_most(bad_on_sheet(catalog, more, at))
    }
  } by {
    sheet = fewer.samples[at]
    defects.more_bad_pieces_lower_no_count(
      catalog,
      sheet.examined,
      sheet.findings,
      more.samples[at].findings,
    )
  }
}

// The chance of acceptance never rises when a batch has more bad pieces, of any severities.
pub proof fn more_bad_pieces_never_raise_the_chance(
  plan: Plan,
  batch_size: Positive,
  fewer: Counts,
  more: Counts,
) {
  require fewer.is_at_most(more)

  claim if chances.acceptance(plan, batch_size, fewer) returns high
      and chances.acceptance(plan, batch_size, more) returns low {
    is_no_likelier(low, high)
  }

  prove every high: Chance, low: Chance {
    if more.total() <= batch_size
        and is_the_share(fraction(high), plan, batch_size, fewer.tally())
        and is_the_share(fraction(low), plan, batch_size, more.tally()) {
      is_no_likelier(low, high)
    }
  } by {
    bounds.fraction_never_rises(
      fraction(high),
      fraction(low),
      plan,
      batch_size,
      fewer.tally(),
      more.tally(),
    )
  }
}

spec fn is_no_likelier(one: Chance, other: Chance) -> Bool {
  one.numerator.value() * other.denominator.value()
    <= other.numerator.value() * one.denominator.value()
}

spec fn fraction(chance: Chance) -> Fraction {
  Fraction { top: chance.numerator.value(), bottom: chance.denominator.value() }
}
