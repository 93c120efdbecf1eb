// The exact chance that a plan accepts a batch, if its samples are drawn at random and no piece is
// drawn twice (the multivariate hypergeometric distribution).
//
// In these comments, n↓k is the falling factorial n × (n - 1) × … with k factors: the number of
// ways to put k distinct pieces in n places.
part proofs/choices

import big { Integer }
import ./defects { Counts, Positive, Severity }
import ./plans { Limit, Plan, Stage }
import ./proofs/bounds
import ./proofs/factorials { binomial, is_sound }
import ./proofs/groups { Group, all_within, by_first, by_second, groups_of, within }
import ./proofs/inclusion
import ./proofs/waiving { is_waived, pieces_in }
import ./specs/judgments
import ./specs/placings { Layout, accepted_placings, falling_power }

// An exact fraction from 0 to 1, which may not be in lowest terms.
pub type Chance { pub readonly numerator: Integer, pub readonly denominator: Integer }
  claim 0 <= @numerator.value() <= @denominator.value() and @denominator.value() > 0

// Returns the nearest float, which can be 0 or 1 even if the exact chance isn't.
pub fn Chance.to_float(self) -> F64 {
  @numerator.divide_to_float(@denominator) else panic("a chance is between 0 and 1")
}

pub data TooManyBad { bad: Int, batch_size: Int }

pub TooManyBad is Shown {
  fn text(self) -> Text { "a batch of {@batch_size} can't have {@bad} bad pieces" }
}

// `bad` is the number of bad pieces in the whole batch. A borderline batch counts as accepted.
pub fn acceptance(plan: Plan, batch_size: Positive, bad: Counts) -> Chance {
  claim fails == (bad.total() > batch_size)

  // It's the share of all placings of the bad pieces that the inspection accepts.
  claim if succeeds {
    result.numerator.value() * falling_power(batch_size, bad.total())
      == accepted_placings(plan, batch_size, bad.tally()) * result.denominator.value()
  }

  // A batch with no bad piece is sure to be accepted.
  claim if succeeds and bad.total() == 0 { result.numerator.value() == result.denominator.value() }

  if bad.total() > batch_size { fail TooManyBad { bad: bad.total(), batch_size } }

  first_size = plan.first_size(batch_size)
  second_size = plan.second_size(batch_size)
  both = Draws {
    batch_size,
    bad,
    first_size,
    second_size,
    factors: min(first_size + second_size, bad.total()),
  }

  first_only = Draws { ..both, second_size: 0 }

  accepts_first = ceilings(plan.first, limit => limit.accept)
  survives_first = ceilings(plan.first, limit => limit.reject - 1)
  survives_last = ceilings(plan.last(), limit => limit.reject - 1)

  // A batch is accepted if the first sample accepts it, or if neither sample rejects it. Draws that
  // fit both descriptions are taken off, so that they count once.
  numerator = first_only.ways_within(accepts_first, accepts_first)
    .add(both.ways_within(survives_first, survives_last))
    .sub(both.ways_within(accepts_first, survives_last))
  denominator = falling(batch_size, both.factors)
  proof {
    prove both.layout(bad.total()) == placings.layout_of(plan, batch_size, bad.total())
    prove survives_last.tally() == judgments.most_tolerated(plan.second else plan.first)
    inclusion.three_counts_suffice(plan, batch_size, bad.tally())
    factorials.falling_sign(batch_size, both.factors)
    share = bounds.Fraction { top: numerator.value(), bottom: denominator.value() }
    bounds.fraction_is_a_share(share, plan, batch_size, bad.tally())
  }

  Chance { numerator, denominator }
}

fn ceilings(stage: Stage, ceiling: fn(Limit) -> Size) -> Counts {
  Counts {
    critical: ceiling(stage.critical),
    major: ceiling(stage.major),
    minor: ceiling(stage.minor),
  }
}

// The ways to draw two samples from a batch. They're counted out of batch_size↓factors.
type Draws { batch_size: Positive, bad: Counts, first_size: Size, second_size: Size, factors: Size }
  claim @bad.total() <= @batch_size and @first_size + @second_size <= @batch_size
  claim @factors >= min(@first_size + @second_size, @bad.total())

// For each (x, y), the number of ways to choose x bad pieces for the first sample and y for the
// second.
type Choices = Map<(Int, Int), Integer>

// Counts the draws with at most `first_most` bad pieces in the first sample, and at most
// `total_most` in the two together.
fn Draws.ways_within(self, first_most: Counts, total_most: Counts) -> Integer {
  spec all = groups_of(@bad.tally(), first_most.tally(), total_most.tally())
  spec wanted = all_within(@layout(@bad.total()), all, 0, 0)
  claim result.value() * falling_power(@batch_size, @bad.total())
    == wanted * falling_power(@batch_size, @factors)

  var choices: Choices = Map.of_pairs([((0, 0), Integer.from_int(1))])
  var limited = 0
  proof starts_with_all(self, choices.entry_list(), all)
  for at, severity in Severity.all {
    invariant limited >= 0 and limited + pieces_in(all[at..]) <= @bad.total()

    // The choices so far, each completed in every way by the later severities, are all that count.
    invariant @completions(choices.entry_list(), limited, all[at..]) == wanted

    bad = @bad.of(severity)
    spec before = choices.entry_list()

    // Pieces that can't go over either ceiling might as well be good. This keeps it quick when a
    // plan waives a severity by giving it huge limits.
    if first_most.of(severity) >= min(bad, @first_size)
        and total_most.of(severity) >= min(bad, @first_size + @second_size) {
      proof skipping_keeps_completions(self, before, limited, all[at..])
      continue
    }

    theirs = @choose(bad, first_most.of(severity), total_most.of(severity))
    choices = @combine(choices, theirs)
    proof pairing_keeps_completions(
      self,
      before,
      theirs.entry_list(),
      choices.entry_list(),
      limited,
      all[at..],
    )
    limited += bad
  }

  proof factorials.falling_splits(@batch_size, limited, @bad.total() - limited)
  @place(choices, limited)
}

// The choices among one severity's `bad` pieces.
fn Draws.choose(self, bad: Size, first_most: Size, total_most: Size) -> Choices {
  spec group = Group { bad, first_most, total_most }
  claim @fits(result.entry_list(), bad) and @stands_for(result.entry_list(), group)

  var choices: Choices = Map()
  for x, for_first in binomials(bad, min(min(first_most, total_most), @first_size)) {
    invariant @has_chosen_up_to(choices.entry_list(), group, x, 0)

    for y, for_second in binomials(bad - x, min(total_most - x, @second_size)) {
      invariant @has_chosen_up_to(choices.entry_list(), group, x, y)

      choices[(x, y)] = for_first.mul(for_second)
    }

    proof row_is_complete(self, choices.entry_list(), group, x)
  }

  proof rows_are_complete(self, choices.entry_list(), group)
  choices
}

// Pairs each of one set's choices with each of the other's, if they fit in the samples together.
fn Draws.combine(self, ours: Choices, theirs: Choices) -> Choices {
  spec our_list = ours.entry_list()
  spec their_list = theirs.entry_list()
  claim @fits_both(result.entry_list(), our_list, their_list)
  claim @has_paired(result.entry_list(), our_list, their_list, [])

  var choices: Choices = Map()
  for (our_x, our_y), our_ways in ours {
    invariant @fits_both(choices.entry_list(), our_list, their_list)
    invariant @has_paired(choices.entry_list(), our_list, their_list, _rest.entry_list())

    spec our = Choice { key: (our_x, our_y), value: our_ways }
    spec start = choices.entry_list()
    for (their_x, their_y), their_ways in theirs {
      invariant @fits_both(choices.entry_list(), our_list, their_list)
      invariant @has_paired_one(choices.entry_list(), start, our, their_list, _rest.entry_list())

      key = (our_x + their_x, our_y + their_y)
      if key.0 > @first_size or key.1 > @second_size {
        proof overfull_weighs_nothing(self, key)
        continue
      }

      spec before = choices.entry_list()
      edit ways = choices.get_or_insert(key, Integer.from_int(0))
      ways = ways.add(our_ways.mul(their_ways))
      proof weight_grows(before, choices.entry_list(), key, our_ways.value() * their_ways.value())
    }
  }

  choices
}

// Turns choices among `bad` pieces into a number of draws.
//
// With N pieces, D of them bad, and n = n1 + n2 sampled, the chance that a given x bad pieces are
// in the first sample, a given y in the second and the other D - t in neither, where t = x + y, is
//     n1↓x × n2↓y × (N - n)↓(D - t) / N↓D.
// Swapping n and D in the last two terms doesn't change their ratio, so this uses whichever way
// round has fewer factors.
fn Draws.place(self, choices: Choices, bad: Int) -> Integer {
  proved require @fits(choices.entry_list(), bad), 0 <= bad <= @bad.total()
  spec layout = @layout(bad)
  claim result.value() * falling_power(@batch_size, bad)
    == weigh(choices.entry_list(), layout, [], 0, 0) * falling_power(@batch_size, @factors)

  sampled = @first_size + @second_size
  fewer = min(sampled, bad)
  rest = @batch_size - max(sampled, bad)

  var by_total = List<Integer>()
  for (x, y), ways in choices {
    invariant by_total.size <= fewer + 1
    invariant series(by_total, rest, fewer) + weigh_swapped(_rest.entry_list(), layout)
      == weigh_swapped(choices.entry_list(), layout)

    spec before = by_total
    by_total.grow_to(x + y + 1, Integer.from_int(0))
    placed = ways.mul(falling(@first_size, x)).mul(falling(@second_size, y))
    by_total[x + y] = by_total[x + y].add(placed)
    proof series_grows(before, by_total, x + y, placed.value(), rest, fewer)
  }

  // This is the sum of by_total[t] × rest↓(fewer - t), by Horner's rule, so that the long product
  // that the terms share is only worked out once.
  var sum = Integer.from_int(0)
  for total, ways in by_total {
    invariant sum.value() * falling_power(rest, fewer - (total - 1))
      == series(by_total[..total], rest, fewer)

    sum = sum.mul_int(rest - (fewer - total)).add(ways)
  }

  shared_factors = falling(rest, fewer - (by_total.size - 1))
  prove sum.value() * shared_factors.value() == weigh_swapped(choices.entry_list(), layout)
  proof swap_keeps_share(self, choices.entry_list(), bad)
  proof factorials.falling_splits(@batch_size, fewer, @factors - fewer)

  // That's out of batch_size↓fewer, and the answer is out of batch_size↓factors.
  sum.mul(shared_factors).mul(falling(@batch_size - fewer, @factors - fewer))
}

// Returns n↓k. Multiplying halves of a similar length is much faster than a factor at a time.
// allow(may-not-terminate): each call halves k, so it goes at most 57 deep.
fn falling(n: Int, k: Size) -> Integer {
  claim result.value() == falling_power(n, k)

  if k == 0 { return Integer.from_int(1) }
  if k == 1 { return Integer.from_int(n) }
  proof factorials.falling_splits(n, k / 2, k - k / 2)
  falling(n, k / 2).mul(falling(n - k / 2, k - k / 2))
}

// Returns n choose 0, n choose 1 and so on, up to n choose `most` or n choose n.
fn binomials(n: Size, most: Size) -> List<Integer> {
  claim result.size == min(n, most) + 1
  claim every k, ways in result { ways.value() == binomial(n, k) }

  var row: List<Integer> = [Integer.from_int(1)]
  for k in 1..=min(n, most) {
    invariant row.size == k
    invariant every done, ways in row { ways.value() == binomial(n, done) }

    proof factorials.binomial_ratio(n, k)
    division =
      row[k - 1].mul_int(n - k + 1).div_rem_floor(Integer.from_int(k)) else panic("k isn't 0")
    row.push(division.quotient)
  }

  row
}
