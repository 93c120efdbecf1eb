// What the sets of choices in chances.stet stand for, and the lemmas about them.
part of chances

type Choice = MapEntry<(Int, Int), Integer>

// Where the samples are in the batch, if it has `bad` bad pieces.
spec fn Draws.layout(self, bad: Int) -> Layout {
  unseen = @batch_size - @first_size - @second_size
  Layout { first: @first_size, second: @second_size, unseen, bad }
}

spec fn Draws.has_samples_of(self, layout: Layout) -> Bool {
  layout.first == @first_size and layout.second == @second_size and layout.unseen >= 0
}

// Each choice fits in the samples, and takes no more than `bad` pieces.
spec fn Draws.fits(self, choices: [Choice], bad: Int) -> Bool {
  every choice in choices {
    (x, y) = choice.key
    0 <= x <= @first_size and 0 <= y <= @second_size and x + y <= bad
  }
}

// The placings that make one of these choices and keep `later` within their ceilings, once x other
// pieces have been sent to the first sample and y to the second.
spec fn weigh(choices: [Choice], layout: Layout, later: [Group], x: Int, y: Int) -> Int {
  choices.sum(choice => {
    choice.value.value() * all_within(layout, later, x + choice.key.0, y + choice.key.1)
  })
}

// Making one of these choices is the same as sending the group's pieces one at a time, whatever
// comes before and after.
spec fn Draws.stands_for(self, choices: [Choice], group: Group) -> Bool {
  every layout: Layout, later: List<Group>, x: Size, y: Size {
    if @has_samples_of(layout) {
      weigh(choices, layout, later, x, y) == within(layout, group, later, x, y)
    }
  }
}

// These are the group's choices that come before (row, column).
spec fn Draws.has_chosen_up_to(
  self,
  choices: [Choice],
  group: Group,
  row: Int,
  column: Int,
) -> Bool {
  @fits(choices, group.bad)
    and (every choice in choices {
      choice.key.0 < row or (choice.key.0 == row and choice.key.1 < column)
    })
    and every layout: Layout, later: List<Group>, x: Size, y: Size {
      in_row = by_second(layout, group.sent(row, row, 0), later, x + row, y, column)
      if @has_samples_of(layout) {
        weigh(choices, layout, later, x, y)
          == by_first(layout, group, later, x, y, row) + binomial(group.bad, row) * in_row
      }
    }
}

// The choices that are left out of a row, and the rows that are left out, would count for nothing.
proof fn row_is_complete(draws: Draws, choices: [Choice], group: Group, row: Int) {
  spec columns = min(group.bad - row, min(group.total_most - row, draws.second_size)) + 1

  require 0 <= row <= min(group.bad, group.total_most)
  require draws.has_chosen_up_to(choices, group, row, columns)

  claim draws.has_chosen_up_to(choices, group, row + 1, 0)

  rest = group.sent(row, row, 0)
  prove every layout: Layout, later: List<Group>, x: Size, y: Size {
    if draws.has_samples_of(layout) {
      weigh(choices, layout, later, x, y) == by_first(layout, group, later, x, y, row + 1)
    }
  } by {
    groups.by_second_stops(layout, rest, later, x + row, y, columns, rest.bad + 1)
  }
}

proof fn rows_are_complete(draws: Draws, choices: [Choice], group: Group) {
  spec rows = min(group.bad, min(min(group.first_most, group.total_most), draws.first_size)) + 1

  require rows > 0, draws.has_chosen_up_to(choices, group, rows, 0)

  claim draws.stands_for(choices, group)

  prove every layout: Layout, later: List<Group>, x: Size, y: Size {
    if draws.has_samples_of(layout) {
      weigh(choices, layout, later, x, y) == within(layout, group, later, x, y)
    }
  } by {
    groups.by_first_stops(layout, group, later, x, y, rows, group.bad + 1)
    groups.by_binomials(layout, group, later, x, y)
  }
}

spec fn Draws.fits_both(self, choices: [Choice], ours: [Choice], theirs: [Choice]) -> Bool {
  every our_bad: Size, their_bad: Size {
    if @fits(ours, our_bad) and @fits(theirs, their_bad) { @fits(choices, our_bad + their_bad) }
  }
}

// The weight of one of our choices, paired with each of theirs.
spec fn weigh_with(our: Choice, theirs: [Choice], layout: Layout, later: [Group]) -> Int {
  theirs.sum(their => {
    our.value.value() * their.value.value()
      * all_within(layout, later, our.key.0 + their.key.0, our.key.1 + their.key.1)
  })
}

spec fn weigh_pairs(ours: [Choice], theirs: [Choice], layout: Layout, later: [Group]) -> Int {
  ours.sum(our => weigh_with(our, theirs, layout, later))
}

// `choices` pairs each of ours, but for those that are `left`, with each of theirs.
spec fn Draws.has_paired(
  self,
  choices: [Choice],
  ours: [Choice],
  theirs: [Choice],
  left: [Choice],
) -> Bool {
  every layout: Layout, later: List<Group> {
    if @has_samples_of(layout) {
      weigh(choices, layout, later, 0, 0) + weigh_pairs(left, theirs, layout, later)
        == weigh_pairs(ours, theirs, layout, later)
    }
  }
}

// `choices` adds to `start` one of ours, paired with each of theirs but for those that are `left`.
spec fn Draws.has_paired_one(
  self,
  choices: [Choice],
  start: [Choice],
  our: Choice,
  theirs: [Choice],
  left: [Choice],
) -> Bool {
  every layout: Layout, later: List<Group> {
    if @has_samples_of(layout) {
      weigh(choices, layout, later, 0, 0) + weigh_with(our, left, layout, later)
        == weigh(start, layout, later, 0, 0) + weigh_with(our, theirs, layout, later)
    }
  }
}

proof fn overfull_weighs_nothing(draws: Draws, key: (Int, Int)) {
  require key.0 > draws.first_size or key.1 > draws.second_size
  claim every layout: Layout, later: List<Group> {
    if draws.has_samples_of(layout) { all_within(layout, later, key.0, key.1) == 0 }
  } by {
    groups.overfull(layout, later, key.0, key.1)
  }
}

// `after` is `before` with `added` more ways to make one choice, which may be new.
spec fn adds_to(before: [Choice], after: [Choice], key: (Int, Int), added: Int) -> Bool {
  at = before.find_where(choice => choice.key == key) else before.size
  after.size == max(before.size, at + 1)
    and after[at].key == key
    and after[at].value.value() == (before.get(at)?.value.value() else 0) + added
    and every other in 0..before.size { other == at or after[other] == before[other] }
}

proof fn weight_grows(before: [Choice], after: [Choice], key: (Int, Int), added: Int) {
  require adds_to(before, after, key, added)
  claim every layout: Layout, later: List<Group> {
    weigh(after, layout, later, 0, 0)
      == weigh(before, layout, later, 0, 0) + added * all_within(layout, later, key.0, key.1)
  }

  if before.find_where(choice => choice.key == key) is some(at) {
    prove after == before.with_item_at(at, after[at])
  }
}

// `Layout.ways`, with the number sampled and the number bad swapped if that leaves fewer factors.
spec fn swapped_ways(layout: Layout, x: Int, y: Int) -> Int {
  sampled = layout.first + layout.second
  rest = sampled + layout.unseen - max(sampled, layout.bad)
  falling_power(layout.first, x) * falling_power(layout.second, y)
    * falling_power(rest, min(sampled, layout.bad) - x - y)
}

spec fn weigh_swapped(choices: [Choice], layout: Layout) -> Int {
  choices.sum(choice => choice.value.value() * swapped_ways(layout, choice.key.0, choice.key.1))
}

// The swap changes what the placings are counted out of, and not their share.
proof fn swap_keeps_share(draws: Draws, choices: [Choice], bad: Int) {
  require draws.fits(choices, bad)
  decreases choices.size

  spec layout = draws.layout(bad)
  spec sampled = draws.first_size + draws.second_size
  spec all = falling_power(draws.batch_size, bad)
  spec all_swapped = falling_power(draws.batch_size, min(sampled, bad))
  claim weigh_swapped(choices, layout) * all == weigh(choices, layout, [], 0, 0) * all_swapped

  if choices.last() is some(last) {
    (x, y) = last.key
    swap_keeps_share(draws, choices[..choices.size - 1], bad)
    prove swapped_ways(layout, x, y) * all == layout.ways(x, y) * all_swapped by {
      if bad > sampled {
        factorials.falling_splits(draws.batch_size, sampled, bad - x - y)
        factorials.falling_splits(draws.batch_size, bad, sampled - x - y)
      }
    }
  }
}

// The sum of terms[t] × rest↓(fewer - t).
spec fn series(terms: [Integer], rest: Int, fewer: Int) -> Int {
  last = terms.last() else return 0
  at = terms.size - 1
  series(terms[..at], rest, fewer) + last.value() * falling_power(rest, fewer - at)
}

spec fn term_at(terms: [Integer], at: Int) -> Int { terms.get(at)?.value() else 0 }

// Adding to one term, and padding with zeros, adds just that much to the series.
proof fn series_grows(
  before: [Integer],
  after: [Integer],
  at: Int,
  added: Int,
  rest: Int,
  fewer: Int,
) {
  require before.size <= after.size, at >= 0
  require every t in 0..after.size {
    after[t].value() == term_at(before, t) + if t == at { added } else { 0 }
  }

  decreases after.size
  claim series(after, rest, fewer)
    == series(before, rest, fewer)
      + if at < after.size { added * falling_power(rest, fewer - at) } else { 0 }

  if after.size > 0 {
    series_grows(
      before[..min(before.size, after.size - 1)],
      after[..after.size - 1],
      at,
      added,
      rest,
      fewer,
    )
  }
}

// The placings of the whole batch that make one of these choices among `limited` pieces, and keep
// `later` within their ceilings. The batch's other bad pieces were waived, and may go anywhere.
spec fn Draws.completions(self, choices: [Choice], limited: Int, later: [Group]) -> Int {
  kept = limited + pieces_in(later)
  weigh(choices, @layout(kept), later, 0, 0)
    * falling_power(@batch_size - kept, @bad.total() - kept)
}

proof fn starts_with_all(draws: Draws, choices: [Choice], all: [Group]) {
  require choices.size == 1, choices[0].key == (0, 0), choices[0].value.value() == 1
  require pieces_in(all) == draws.bad.total()
  claim draws.completions(choices, 0, all) == all_within(draws.layout(draws.bad.total()), all, 0, 0)
}

proof fn skipping_keeps_completions(
  draws: Draws,
  choices: [Choice],
  limited: Int,
  groups: [Group],
) {
  require groups.size > 0, is_waived(draws.layout(0), groups[0], 0, 0)
  require draws.fits(choices, limited), limited + pieces_in(groups) <= draws.bad.total()
  claim draws.completions(choices, limited, groups[1..])
    == draws.completions(choices, limited, groups)

  kept = limited + pieces_in(groups[1..])
  waived_in_each(draws, choices, limited, groups)
  factorials.falling_splits(
    draws.batch_size - kept,
    groups[0].bad,
    draws.bad.total() - kept - groups[0].bad,
  )
}

proof fn waived_in_each(draws: Draws, choices: [Choice], limited: Int, groups: [Group]) {
  require groups.size > 0, is_waived(draws.layout(0), groups[0], 0, 0), draws.fits(choices, limited)
  decreases choices.size

  spec kept = limited + pieces_in(groups[1..])
  claim weigh(choices, draws.layout(kept + groups[0].bad), groups, 0, 0)
    == weigh(choices, draws.layout(kept), groups[1..], 0, 0)
      * falling_power(draws.batch_size - kept, groups[0].bad)

  if choices.last() is some(last) {
    waived_in_each(draws, choices[..choices.size - 1], limited, groups)
    waiving.waived_group(draws.layout(kept), groups[0], groups[1..], last.key.0, last.key.1)
  }
}

proof fn pairing_keeps_completions(
  draws: Draws,
  ours: [Choice],
  theirs: [Choice],
  paired: [Choice],
  limited: Int,
  groups: [Group],
) {
  require groups.size > 0, groups[0].bad >= 0, draws.fits(ours, limited)
  require draws.stands_for(theirs, groups[0]), draws.has_paired(paired, ours, theirs, [])
  claim draws.completions(paired, limited + groups[0].bad, groups[1..])
    == draws.completions(ours, limited, groups)

  layout = draws.layout(limited + pieces_in(groups))
  paired_in_each(draws, ours, theirs, limited, layout, groups[0], groups[1..])
}

proof fn paired_in_each(
  draws: Draws,
  ours: [Choice],
  theirs: [Choice],
  limited: Int,
  layout: Layout,
  group: Group,
  later: [Group],
) {
  require draws.has_samples_of(layout), draws.fits(ours, limited), draws.stands_for(theirs, group)
  decreases ours.size
  claim weigh_pairs(ours, theirs, layout, later) == weigh(ours, layout, [group] + later, 0, 0)

  if ours.last() is some(last) {
    (x, y) = last.key
    paired_in_each(draws, ours[..ours.size - 1], theirs, limited, layout, group, later)
    factor_out(last, theirs, layout, later)
    prove weigh(theirs, layout, later, x, y) == within(layout, group, later, x, y)
  }
}

proof fn factor_out(our: Choice, theirs: [Choice], layout: Layout, later: [Group]) {
  decreases theirs.size
  claim weigh_with(our, theirs, layout, later)
    == our.value.value() * weigh(theirs, layout, later, our.key.0, our.key.1)

  if theirs.size > 0 { factor_out(our, theirs[..theirs.size - 1], layout, later) }
}
