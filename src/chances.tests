import random
import ./defects { Sample }
import ./helpers { double_plan, stage }
import ./inspections { Inspection }

fn Chance.equals(self, numerator: Int, denominator: Int) -> Bool {
  @denominator.sign() > 0 and @numerator.mul_int(denominator) == @denominator.mul_int(numerator)
}

test "chances that can be worked out by hand" {
  // One bad piece in 10 escapes a sample of 3 seven times in 10.
  single = Plan { first: stage(3, (0, 1), (0, 1)) }
  expect acceptance(single, 10, Counts { major: 1 }).equals(7, 10)
  expect acceptance(single, 10, Counts { major: 1, minor: 1 }).equals(7 * 6, 10 * 9)
  expect acceptance(single, 10, Counts {}).equals(1, 1)
  expect acceptance(single, 10, Counts { critical: 8 }).equals(0, 1)
  expect acceptance(single, 2, Counts { minor: 1 }).equals(0, 1)

  // Two major pieces in 100 pass unless both are in the first 26 drawn and one is in the first 13.
  expect acceptance(double_plan(), 100, Counts { major: 2 })
    .equals(100 * 99 - (26 * 25 - 13 * 12), 100 * 99)
}

test "a batch can't have more bad pieces than pieces" {
  expect acceptance(double_plan(), 10, Counts { major: 6, minor: 5 }) fails TooManyBad {
    bad: 11,
    batch_size: 10,
  }
}

fn counts_in(pieces: [Severity?]) -> Counts {
  Counts {
    critical: pieces.count(piece => piece == :critical),
    major: pieces.count(piece => piece == :major),
    minor: pieces.count(piece => piece == :minor),
  }
}

// Runs the real inspection, taking its samples from the front of the batch.
fn is_accepted(plan: Plan, batch: [Severity?]) -> Bool {
  var inspection = Inspection.new(plan, batch.size)
  while inspection.verdict() is :sample(size) {
    drawn = batch[inspection.examined..inspection.examined + size]
    inspection.add(Sample { size, bad: counts_in(drawn) })
  }

  inspection.verdict() != :decided(:rejected)
}

// Inspects every distinct order of a batch's pieces, and returns (accepted, all).
fn try_every_order(plan: Plan, edit placed: List<Severity?>, left: [Severity?]) -> (Int, Int) {
  if left.is_empty() { return (Int(is_accepted(plan, placed)), 1) }

  var accepted = 0, orders = 0
  for at, piece in left {
    if left[..at].has(piece) { continue }
    var others = copy left
    _ = others.remove(at)
    placed.push(piece)
    (more_accepted, more_orders) = try_every_order(plan, edit placed, others)
    _ = placed.pop()
    accepted += more_accepted
    orders += more_orders
  }

  (accepted, orders)
}

// Each seed gives a plan and a batch that are small enough to try in every order.
test "the chance is the share of all orders that the real inspection accepts" {
  var rng = random.new(each(0..1500))
  var limits = List<(Limit, Limit)>()
  for _ in 0..3 {
    accept = rng.below(3)
    reject = accept + 1 + rng.below(3)
    later_accept = accept + rng.below(3)
    later_reject = max(reject, later_accept + 1) + rng.below(2)
    limits.push((Limit { accept, reject }, Limit { accept: later_accept, reject: later_reject }))
  }

  first = Stage {
    size: 1 + rng.below(5),
    critical: limits[0].0,
    major: limits[1].0,
    minor: limits[2].0,
  }

  second = Stage {
    size: 1 + rng.below(4),
    critical: limits[0].1,
    major: limits[1].1,
    minor: limits[2].1,
  }

  plan = Plan { first, second: if rng.below(4) == 0 { none } else { second } }

  kinds: [Severity?; 6] = [none, :critical, :major, :major, :minor, :minor]
  batch = List.filled_by(4 + rng.below(5), _ => kinds[rng.below(6)])

  var placed = List<Severity?>()
  (accepted, orders) = try_every_order(plan, edit placed, batch)
  expect acceptance(plan, batch.size, counts_in(batch)).equals(accepted, orders)
}

// The expected values come from summing the textbook formula over both samples in exact fractions,
// in another language.
test "real batch sizes agree with an outside calculation" {
  plan = Plan { first: stage(50, (1, 4), (3, 7)), second: stage(50, (4, 5), (8, 9)) }
  expect acceptance(plan, 120, Counts { major: 5, minor: 9 }).to_float() == 0.5015006719754226
  expect acceptance(plan, 2000, Counts { critical: 1, major: 40, minor: 100 }).to_float()
    == 0.8725785141316867
  expect acceptance(plan, 1_000_000, Counts { critical: 500, major: 30_000, minor: 70_000 })
      .to_float()
    == 0.5958943877698925
}

test "the chance falls from 1 to 0 as a batch's pieces turn bad one by one" {
  severity = each(Severity.all)
  var before = 1.0
  for count in 0..=40 {
    chance = acceptance(double_plan(), 40, counts_in(List.filled(count, some(severity)))).to_float()
    expect 0.0 <= chance <= before and (count > 0 or chance == 1.0)
    before = chance
  }

  expect before == 0.0
}

// `to_float` rests on a division that has no claims, so its panic is only ruled out by tests.
test "a fraction whose parts are too large for a float still converts" {
  waived = (1_000_000, 1_000_001)
  plan = Plan { first: stage(2000, (0, 1), waived) }
  expect acceptance(plan, 1 << 56, Counts { minor: 1 << 55 }).to_float() == 1.0
  expect acceptance(plan, 1 << 56, Counts { major: 1 << 55 }).to_float() == 0.0
}

test "a severity that's waived by huge limits is ignored, and quickly" {
  waived = (1_000_000, 1_000_001)
  plan = Plan { first: stage(5000, (1, 4), waived), second: stage(5000, (4, 5), waived) }
  expect acceptance(plan, 100_000, Counts { major: 40, minor: 50_000 }).to_float()
    == acceptance(plan, 100_000, Counts { major: 40 }).to_float()
}
