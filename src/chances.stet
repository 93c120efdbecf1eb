// The exact chance that a plan accepts a batch, if its samples are drawn at random and no piece is
// drawn twice (the multivariate hypergeometric distribution).
//
// In these comments, n↓k is the falling factorial n × (n - 1) × … with k factors: the number of
// ways to put k distinct pieces in n places.
import big { Integer }
import ./defects { Counts, Positive, Severity }
import ./plans { Limit, Plan, Stage }
import ./proofs/factorials { binomial }
import ./specs/placings { falling_power }

// An exact fraction from 0 to 1, which may not be in lowest terms.
pub type Chance { pub readonly numerator: Integer, pub readonly denominator: Integer }

// Returns the nearest float, which can be 0 or 1 even if the exact chance isn't.
pub fn Chance.to_float(self) -> F64 {
  @numerator.divide_to_float(@denominator) else panic("a chance is between 0 and 1")
}

pub data TooManyBad { bad: Int, batch_size: Int }

pub TooManyBad is Shown {
  fn text(self) -> Text { "a batch of {@batch_size} can't have {@bad} bad pieces" }
}

// `bad` is the number of bad pieces in the whole batch. A borderline batch counts as accepted.
pub fn acceptance(plan: Plan, batch_size: Positive, bad: Counts) -> Chance {
  claim fails == (bad.total() > batch_size)

  if bad.total() > batch_size { fail TooManyBad { bad: bad.total(), batch_size } }

  first_size = plan.first_size(batch_size)
  second_size = plan.second_size(batch_size)
  both = Draws {
    batch_size,
    bad,
    first_size,
    second_size,
    factors: min(first_size + second_size, bad.total()),
  }

  first_only = Draws { ..both, second_size: 0 }

  accepts_first = ceilings(plan.first, limit => limit.accept)
  survives_first = ceilings(plan.first, limit => limit.reject - 1)
  survives_last = ceilings(plan.last(), limit => limit.reject - 1)

  // A batch is accepted if the first sample accepts it, or if neither sample rejects it. Draws that
  // fit both descriptions are taken off, so that they count once.
  numerator = first_only.ways_within(accepts_first, accepts_first)
    .add(both.ways_within(survives_first, survives_last))
    .sub(both.ways_within(accepts_first, survives_last))
  Chance { numerator, denominator: falling(batch_size, both.factors) }
}

fn ceilings(stage: Stage, ceiling: fn(Limit) -> Size) -> Counts {
  Counts {
    critical: ceiling(stage.critical),
    major: ceiling(stage.major),
    minor: ceiling(stage.minor),
  }
}

// The ways to draw two samples from a batch. They're counted out of batch_size↓factors.
type Draws { batch_size: Positive, bad: Counts, first_size: Size, second_size: Size, factors: Size }

// For each (x, y), the number of ways to choose x bad pieces for the first sample and y for the
// second.
type Choices = Map<(Int, Int), Integer>

// Counts the draws with at most `first_most` bad pieces in the first sample, and at most
// `total_most` in the two together.
fn Draws.ways_within(self, first_most: Counts, total_most: Counts) -> Integer {
  var choices: Choices = Map.of_pairs([((0, 0), Integer.from_int(1))])
  var limited = 0
  for severity in Severity.all {
    bad = @bad.of(severity)

    // Pieces that can't go over either ceiling might as well be good. This keeps it quick when a
    // plan waives a severity by giving it huge limits.
    if first_most.of(severity) >= min(bad, @first_size)
        and total_most.of(severity) >= min(bad, @first_size + @second_size) {
      continue
    }

    limited += bad
    choices = @combine(choices, @choose(bad, first_most.of(severity), total_most.of(severity)))
  }

  @place(choices, limited)
}

// The choices among one severity's `bad` pieces.
fn Draws.choose(self, bad: Size, first_most: Size, total_most: Size) -> Choices {
  var choices: Choices = Map()
  for x, for_first in binomials(bad, min(min(first_most, total_most), @first_size)) {
    for y, for_second in binomials(bad - x, min(total_most - x, @second_size)) {
      choices[(x, y)] = for_first.mul(for_second)
    }
  }

  choices
}

// Pairs each of one set's choices with each of the other's, if they fit in the samples together.
fn Draws.combine(self, ours: Choices, theirs: Choices) -> Choices {
  var choices: Choices = Map()
  for (our_x, our_y), our_ways in ours {
    for (their_x, their_y), their_ways in theirs {
      if our_x + their_x > @first_size or our_y + their_y > @second_size { continue }
      edit ways = choices.get_or_insert((our_x + their_x, our_y + their_y), Integer.from_int(0))
      ways = ways.add(our_ways.mul(their_ways))
    }
  }

  choices
}

// Turns choices among `bad` pieces into a number of draws.
//
// With N pieces, D of them bad, and n = n1 + n2 sampled, the chance that a given x bad pieces are
// in the first sample, a given y in the second and the other D - t in neither, where t = x + y, is
//     n1↓x × n2↓y × (N - n)↓(D - t) / N↓D.
// Swapping n and D in the last two terms doesn't change their ratio, so this uses whichever way
// round has fewer factors.
fn Draws.place(self, choices: Choices, bad: Int) -> Integer {
  sampled = @first_size + @second_size
  fewer = min(sampled, bad)
  rest = @batch_size - max(sampled, bad)

  var by_total = List<Integer>()
  for (x, y), ways in choices {
    by_total.grow_to(x + y + 1, Integer.from_int(0))
    placed = ways.mul(falling(@first_size, x)).mul(falling(@second_size, y))
    by_total[x + y] = by_total[x + y].add(placed)
  }

  // This is the sum of by_total[t] × rest↓(fewer - t), by Horner's rule, so that the long product
  // that the terms share is only worked out once.
  var sum = Integer.from_int(0)
  for total, ways in by_total { sum = sum.mul_int(rest - (fewer - total)).add(ways) }
  shared_factors = falling(rest, fewer - (by_total.size - 1))

  // That's out of batch_size↓fewer, and the answer is out of batch_size↓factors.
  sum.mul(shared_factors).mul(falling(@batch_size - fewer, @factors - fewer))
}

// Returns n↓k. Multiplying halves of a similar length is much faster than a factor at a time.
fn falling(n: Int, k: Size) -> Integer {
  claim result.value() == falling_power(n, k)

  if k == 0 { return Integer.from_int(1) }
  if k == 1 { return Integer.from_int(n) }
  proof factorials.falling_splits(n, k / 2, k - k / 2)
  falling(n, k / 2).mul(falling(n - k / 2, k - k / 2))
}

// Returns n choose 0, n choose 1 and so on, up to n choose `most` or n choose n.
fn binomials(n: Size, most: Size) -> List<Integer> {
  claim result.size == min(n, most) + 1
  claim every k, ways in result { ways.value() == binomial(n, k) }

  var row: List<Integer> = [Integer.from_int(1)]
  for k in 1..=min(n, most) {
    invariant row.size == k
    invariant every done, ways in row { ways.value() == binomial(n, done) }

    proof factorials.binomial_ratio(n, k)
    division =
      row[k - 1].mul_int(n - k + 1).div_rem_floor(Integer.from_int(k)) else panic("k isn't 0")
    row.push(division.quotient)
  }

  row
}
