// What the chance of acceptance is, by counting every case. Only claims use it.
//
// Put a batch in a random order, and take its samples from the front. Each *placing* of the bad
// pieces in the batch's positions is then equally likely, and the chance of acceptance is the share
// of placings that the inspection doesn't reject.
import ../defects { Tally }
import ../plans { Plan }
import ./judgments

// n↓k, which is n × (n - 1) × … with k factors: the ways to put k distinct pieces in n positions.
pub spec fn falling_power(n: Int, k: Int) -> Int {
  if k <= 0 { 1 } else { falling_power(n, k - 1) * (n - k + 1) }
}

// A batch's positions in its first sample, in its second and in neither, and its number of bad
// pieces.
pub spec data Layout { first: Int, second: Int, unseen: Int, bad: Int }

pub spec fn layout_of(plan: Plan, batch_size: Int, bad: Int) -> Layout {
  first = min(plan.first.size, batch_size)
  second = min(plan.second?.size else 0, batch_size - first)
  Layout { first, second, unseen: batch_size - first - second, bad }
}

// The placings that put a given x bad pieces in the first sample, a given y in the second and the
// others in neither.
pub spec fn Layout.ways(self, x: Int, y: Int) -> Int {
  falling_power(@first, x) * falling_power(@second, y) * falling_power(@unseen, @bad - x - y)
}

// One of these pieces, as a tally. Which one makes no difference (see proofs/bounds.stet).
pub spec fn one_of(pieces: Tally) -> Tally {
  if pieces.minor > 0 { return Tally { minor: 1 } }
  if pieces.major > 0 { Tally { major: 1 } } else { Tally { critical: 1 } }
}

// The accepted placings, once `first` and `second` have been sent to the samples and `left` are
// still to be sent. Each of those goes to the first sample, to the second or to neither.
pub spec fn accepted(plan: Plan, layout: Layout, left: Tally, first: Tally, second: Tally) -> Int {
  decreases left.total()

  if left.total() <= 0 {
    if judgments.outcome(plan, first, second) == :rejected { return 0 }
    return layout.ways(first.total(), second.total())
  }

  piece = one_of(left)
  others = left.minus(piece)
  accepted(plan, layout, others, first.plus(piece), second)
    + accepted(plan, layout, others, first, second.plus(piece))
    + accepted(plan, layout, others, first, second)
}

// The chance of acceptance is this, out of batch_size↓bad.total().
pub spec fn accepted_placings(plan: Plan, batch_size: Int, bad: Tally) -> Int {
  accepted(plan, layout_of(plan, batch_size, bad.total()), bad, Tally {}, Tally {})
}
