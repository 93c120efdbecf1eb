// The share of accepted placings is at least 0, never rises with more bad pieces, and so is at
// most 1.
import ../defects { Tally }
import ../plans { Plan }
import ../specs/placings { Layout, accepted, accepted_placings, falling_power, layout_of, one_of }
import ./factorials { good_pieces, is_sound, with_more_bad }

pub spec fn is_natural(pieces: Tally) -> Bool { Tally {}.is_at_most(pieces) }

spec fn is_one_piece(piece: Tally) -> Bool { is_natural(piece) and piece.total() == 1 }

pub proof fn never_negative(plan: Plan, layout: Layout, left: Tally, first: Tally, second: Tally) {
  require is_sound(layout)
  decreases left.total()
  claim accepted(plan, layout, left, first, second) >= 0

  if left.total() <= 0 {
    factorials.ways_sign(layout, first.total(), second.total())
  } else {
    next = one_of(left)
    never_negative(plan, layout, left.minus(next), first.plus(next), second)
    never_negative(plan, layout, left.minus(next), first, second.plus(next))
    never_negative(plan, layout, left.minus(next), first, second)
  }
}

// The accepted placings if `piece` is sent to its sample ahead of `left`.
spec fn with_piece(
  plan: Plan,
  layout: Layout,
  piece: Tally,
  left: Tally,
  first: Tally,
  second: Tally,
) -> Int {
  accepted(plan, layout, left, first.plus(piece), second)
    + accepted(plan, layout, left, first, second.plus(piece))
    + accepted(plan, layout, left, first, second)
}

// It doesn't matter which piece is sent first.
proof fn any_piece_first(
  plan: Plan,
  layout: Layout,
  piece: Tally,
  left: Tally,
  first: Tally,
  second: Tally,
) {
  require is_one_piece(piece), is_natural(left)
  decreases left.total()
  claim accepted(plan, layout, left.plus(piece), first, second)
    == with_piece(plan, layout, piece, left, first, second)

  next = one_of(left.plus(piece))
  if next != piece {
    // Then both sides send `next` before the rest, and it's enough to swap it with `piece`.
    prove next == one_of(left) and left.total() > 0
    any_piece_first(plan, layout, piece, left.minus(next), first.plus(next), second)
    any_piece_first(plan, layout, piece, left.minus(next), first, second.plus(next))
    any_piece_first(plan, layout, piece, left.minus(next), first, second)
  }
}

// Each placing leads to one for each good piece that could turn bad, and none of those is accepted
// unless it was.
proof fn one_more_piece(
  plan: Plan,
  layout: Layout,
  piece: Tally,
  left: Tally,
  first: Tally,
  second: Tally,
) {
  require is_sound(layout),
    is_one_piece(piece),
    is_natural(left),
    is_natural(first),
    is_natural(second)
  require left.total() + first.total() + second.total() <= layout.bad
  decreases left.total()
  claim with_piece(plan, with_more_bad(layout, 1), piece, left, first, second)
    <= good_pieces(layout) * accepted(plan, layout, left, first, second)

  if left.total() <= 0 {
    factorials.ways_of_one_more(layout, first.total(), second.total())
    factorials.ways_sign(with_more_bad(layout, 1), first.total() + 1, second.total())
    factorials.ways_sign(with_more_bad(layout, 1), first.total(), second.total() + 1)
  } else {
    next = one_of(left)
    one_more_piece(plan, layout, piece, left.minus(next), first.plus(next), second)
    one_more_piece(plan, layout, piece, left.minus(next), first, second.plus(next))
    one_more_piece(plan, layout, piece, left.minus(next), first, second)
  }
}

// The number of placings grows by the factor on the right, and the accepted ones by no more.
pub proof fn never_rises(plan: Plan, batch_size: Int, fewer: Tally, more: Tally) {
  require is_natural(fewer), fewer.is_at_most(more), more.total() <= batch_size
  decreases more.total() - fewer.total()
  claim accepted_placings(plan, batch_size, more)
    <= accepted_placings(plan, batch_size, fewer)
      * falling_power(batch_size - fewer.total(), more.total() - fewer.total())

  if more != fewer {
    piece = one_of(more.minus(fewer))
    others = more.minus(piece)
    layout = layout_of(plan, batch_size, others.total())
    never_rises(plan, batch_size, fewer, others)
    any_piece_first(plan, with_more_bad(layout, 1), piece, others, Tally {}, Tally {})
    one_more_piece(plan, layout, piece, others, Tally {}, Tally {})
    prove others.plus(piece) == more
    prove accepted_placings(plan, batch_size, more)
      <= (batch_size - others.total()) * accepted_placings(plan, batch_size, others)
  }
}

pub proof fn is_a_share(plan: Plan, batch_size: Int, bad: Tally) {
  require is_natural(bad), bad.total() <= batch_size
  claim 0 <= accepted_placings(plan, batch_size, bad) <= falling_power(batch_size, bad.total())
  claim falling_power(batch_size, bad.total()) > 0
  claim if bad.total() == 0 { accepted_placings(plan, batch_size, bad) == 1 }

  never_negative(plan, layout_of(plan, batch_size, bad.total()), bad, Tally {}, Tally {})
  prove accepted_placings(plan, batch_size, Tally {}) == 1
  never_rises(plan, batch_size, Tally {}, bad)
  factorials.falling_sign(batch_size, bad.total())
}

pub spec data Fraction { top: Int, bottom: Int }

// The fraction equals the share of the bad pieces' placings that are accepted.
pub spec fn is_the_share(share: Fraction, plan: Plan, batch_size: Int, bad: Tally) -> Bool {
  share.bottom > 0
    and share.top * falling_power(batch_size, bad.total())
      == accepted_placings(plan, batch_size, bad) * share.bottom
}

pub proof fn fraction_is_a_share(share: Fraction, plan: Plan, batch_size: Int, bad: Tally) {
  require is_natural(bad), bad.total() <= batch_size, is_the_share(share, plan, batch_size, bad)
  claim 0 <= share.top <= share.bottom
  claim if bad.total() == 0 { share.top == share.bottom }

  is_a_share(plan, batch_size, bad)
}

pub proof fn fraction_never_rises(
  high: Fraction,
  low: Fraction,
  plan: Plan,
  batch_size: Int,
  fewer: Tally,
  more: Tally,
) {
  require is_natural(fewer), fewer.is_at_most(more), more.total() <= batch_size
  require is_the_share(high, plan, batch_size, fewer), is_the_share(low, plan, batch_size, more)
  claim low.top * high.bottom <= high.top * low.bottom

  never_rises(plan, batch_size, fewer, more)
  factorials.falling_splits(batch_size, fewer.total(), more.total() - fewer.total())
  factorials.falling_sign(batch_size, more.total())
}
