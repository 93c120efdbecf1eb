// The accepted placings are those within two sets of ceilings, less those within both.
import ../defects { Tally }
import ../plans { Plan }
import ../specs/judgments { most_accepted, most_tolerated }
import ../specs/placings { Layout, accepted, accepted_placings, falling_power, layout_of, one_of }
import ./bounds { is_natural }
import ./factorials
import ./groups { all_within, groups_of }

// The placings of `left` that keep `first` within `first_most`, and both samples within
// `total_most`.
spec fn under(
  layout: Layout,
  first_most: Tally,
  total_most: Tally,
  left: Tally,
  first: Tally,
  second: Tally,
) -> Int {
  opaque
  groups = groups_of(left, first_most.minus(first), total_most.minus(first).minus(second))
  all_within(layout, groups, first.total(), second.total())
}

// `under` can be worked out a piece at a time, just as `accepted` is.
proof fn under_by_piece(
  layout: Layout,
  first_most: Tally,
  total_most: Tally,
  left: Tally,
  first: Tally,
  second: Tally,
) {
  require is_natural(left)

  spec piece = one_of(left)
  spec others = left.minus(piece)
  claim under(layout, first_most, total_most, left, first, second)
    == if left.total() > 0 {
      under(layout, first_most, total_most, others, first.plus(piece), second)
        + under(layout, first_most, total_most, others, first, second.plus(piece))
        + under(layout, first_most, total_most, others, first, second)
    } else if first.is_at_most(first_most) and first.plus(second).is_at_most(total_most) {
      layout.ways(first.total(), second.total())
    } else {
      0
    }
}

// A batch is accepted if the first sample accepts it, or if neither sample rejects it. `all` is a
// ceiling that can't be passed.
proof fn accepted_by_ceilings(
  plan: Plan,
  layout: Layout,
  all: Tally,
  left: Tally,
  first: Tally,
  second: Tally,
) {
  require is_natural(left), is_natural(first), is_natural(second)
  require first.plus(second).plus(left).is_at_most(all)
  decreases left.total()

  spec accepts = most_accepted(plan.first)
  spec survives = most_tolerated(plan.first)
  spec survives_last = most_tolerated(plan.second else plan.first)
  claim accepted(plan, layout, left, first, second)
    == under(layout, accepts, all, left, first, second)
      + under(layout, survives, survives_last, left, first, second)
      - under(layout, accepts, survives_last, left, first, second)

  under_by_piece(layout, accepts, all, left, first, second)
  under_by_piece(layout, survives, survives_last, left, first, second)
  under_by_piece(layout, accepts, survives_last, left, first, second)
  if left.total() > 0 {
    piece = one_of(left)
    accepted_by_ceilings(plan, layout, all, left.minus(piece), first.plus(piece), second)
    accepted_by_ceilings(plan, layout, all, left.minus(piece), first, second.plus(piece))
    accepted_by_ceilings(plan, layout, all, left.minus(piece), first, second)
  }
}

// The placings of `left` that keep the first sample within `most`, with `free` positions outside
// it.
spec fn by_first_alone(size: Int, free: Int, most: Tally, left: Tally, first: Tally) -> Int {
  decreases left.total()

  if left.total() <= 0 {
    return if first.is_at_most(most) { falling_power(size, first.total()) } else { 0 }
  }

  piece = one_of(left)
  by_first_alone(size, free, most, left.minus(piece), first.plus(piece))
    + free * by_first_alone(size, free - 1, most, left.minus(piece), first)
}

// If only the first sample can go over a ceiling, it doesn't matter how many of the other positions
// are in the second.
proof fn second_is_ignored(
  layout: Layout,
  most: Tally,
  total_most: Tally,
  left: Tally,
  first: Tally,
  second: Tally,
) {
  spec y = second.total()
  spec z = layout.bad - left.total() - first.total() - y

  require is_natural(left), is_natural(first), is_natural(second), z >= 0
  require first.plus(second).plus(left).is_at_most(total_most)
    or (layout.second == 0 and total_most == most)
  decreases left.total()

  spec outside = falling_power(layout.second, y) * falling_power(layout.unseen, z)
  spec free = layout.second + layout.unseen - y - z
  claim under(layout, most, total_most, left, first, second)
    == outside * by_first_alone(layout.first, free, most, left, first)

  under_by_piece(layout, most, total_most, left, first, second)
  if left.total() > 0 {
    piece = one_of(left)
    others = left.minus(piece)
    second_is_ignored(layout, most, total_most, others, first.plus(piece), second)
    second_is_ignored(layout, most, total_most, others, first, second.plus(piece))
    second_is_ignored(layout, most, total_most, others, first, second)
    prove falling_power(layout.second, y) * falling_power(layout.unseen, z + 1)
      == outside * (layout.unseen - z)
    prove falling_power(layout.second, second.plus(piece).total()) * falling_power(layout.unseen, z)
      == outside * (layout.second - y)
  } else {
    factorials.falling_sign(0, y)
  }
}

// The placings of all of a batch's bad pieces that stay within two ceilings.
pub spec fn placings_within(
  layout: Layout,
  bad: Tally,
  first_most: Tally,
  total_most: Tally,
) -> Int {
  all_within(layout, groups_of(bad, first_most, total_most), 0, 0)
}

// The three counts that `chances.acceptance` works out come to the accepted placings.
pub proof fn three_counts_suffice(plan: Plan, batch_size: Int, bad: Tally) {
  require is_natural(bad)

  spec both = layout_of(plan, batch_size, bad.total())
  spec first_only = Layout { ..both, second: 0, unseen: both.second + both.unseen }
  spec accepts = most_accepted(plan.first)
  spec survives_last = most_tolerated(plan.second else plan.first)
  claim accepted_placings(plan, batch_size, bad)
    == placings_within(first_only, bad, accepts, accepts)
      + placings_within(both, bad, most_tolerated(plan.first), survives_last)
      - placings_within(both, bad, accepts, survives_last)

  accepted_by_ceilings(plan, both, bad, bad, Tally {}, Tally {})
  second_is_ignored(both, accepts, bad, bad, Tally {}, Tally {})
  second_is_ignored(first_only, accepts, accepts, bad, Tally {}, Tally {})
}
