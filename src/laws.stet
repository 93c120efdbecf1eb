// Rules that compare two whole inspections. The prover checks them, and nothing calls them.
import ./defects { Counts, Positive, Sample }
import ./inspections { Inspection, Verdict }
import ./plans { Plan }

// The bad pieces that each sample holds, whether or not it's ever taken.
pub data Draw { first: Counts, second: Counts }

// Two inspections of a batch differ only in that one finds more bad pieces, in either sample.
// If the one that finds fewer is rejected, so is the other.
pub fn more_bad_pieces_never_undo_a_rejection(
  plan: Plan,
  batch_size: Positive,
  fewer: Draw,
  more: Draw,
) -> Bool {
  require fewer.first.is_at_most(more.first) and fewer.second.is_at_most(more.second)
  require more.first.total() <= plan.first_size(batch_size)
  require more.second.total() <= plan.second_size(batch_size)
  claim succeeds and result

  final_verdict(plan, batch_size, fewer) != :decided(:rejected)
    or final_verdict(plan, batch_size, more) == :decided(:rejected)
}

// Takes each sample that the inspection asks for.
fn final_verdict(plan: Plan, batch_size: Positive, draw: Draw) -> Verdict {
  require draw.first.total() <= plan.first_size(batch_size)
  require draw.second.total() <= plan.second_size(batch_size)
  claim succeeds and result is :decided(_)

  var inspection = Inspection.new(plan, batch_size)
  if inspection.verdict() is :sample(size) { inspection.add(Sample { size, bad: draw.first }) }
  if inspection.verdict() is :sample(size) { inspection.add(Sample { size, bad: draw.second }) }
  inspection.verdict()
}
