import ./helpers { double_plan, stage }

// Gives the inspection each sample that it asks for, with these bad pieces in them.
fn verdict_after(plan: Plan, batch_size: Positive, samples: [Counts]) -> Verdict {
  var inspection = Inspection.new(plan, batch_size)
  for bad in samples {
    :sample(size) = inspection.verdict() else panic("it was decided early")
    inspection.add(Sample { size, bad })
  }

  inspection.verdict()
}

test "the first sample accepts, rejects or asks for a second" {
  plan = double_plan()
  expect verdict_after(plan, 100, []) == :sample(13)
  expect verdict_after(plan, 100, [Counts { minor: 1 }]) == :decided(:accepted)
  expect verdict_after(plan, 100, [Counts { minor: 2 }]) == :sample(13)
  expect verdict_after(plan, 100, [Counts { major: 1, minor: 3 }]) == :sample(13)
  expect verdict_after(plan, 100, [Counts { major: 1, minor: 4 }]) == :decided(:rejected)
  expect verdict_after(plan, 100, [Counts { critical: 1 }]) == :decided(:rejected)
}

test "the second sample is judged together with the first, for every severity" {
  plan = double_plan()
  first = Counts { major: 1, minor: 1 }
  expect verdict_after(plan, 100, [first, Counts { minor: 3 }]) == :decided(:accepted)
  expect verdict_after(plan, 100, [first, Counts { minor: 4 }]) == :decided(:rejected)
  expect verdict_after(plan, 100, [first, Counts { major: 1 }]) == :decided(:rejected)
  expect verdict_after(plan, 100, [first, Counts { critical: 1 }]) == :decided(:rejected)
}

test "samples are cut down to the pieces that are left" {
  expect verdict_after(double_plan(), 5, []) == :sample(5)
  expect verdict_after(double_plan(), 14, [Counts { major: 1 }]) == :sample(1)
}

test "if no piece is left for a second sample, its limits decide at once" {
  expect verdict_after(double_plan(), 13, [Counts { major: 1 }]) == :decided(:accepted)
  expect verdict_after(double_plan(), 13, [Counts { minor: 4 }]) == :decided(:rejected)
}

test "a batch that ends between the two numbers is borderline" {
  plan = Plan { first: stage(8, (0, 2), (1, 3)) }
  expect verdict_after(plan, 100, [Counts { major: 1 }]) == :decided(:accepted_borderline)
  expect verdict_after(plan, 100, [Counts { major: 2 }]) == :decided(:rejected)
}

test "a sample that wasn't asked for is refused" {
  var inspection = Inspection.new(double_plan(), 100)
  expect inspection.add(Sample { size: 12, bad: Counts {} }) fails SampleError.wrong_size(13, 12)
  inspection.add(Sample { size: 13, bad: Counts { major: 2 } })
  expect inspection.add(Sample { size: 13, bad: Counts {} }) fails SampleError.already_decided
  expect inspection.verdict() == :decided(:rejected)
}

// This is the first open question in NOTES.md.
test "a piece that's counted as major isn't also counted as minor" {
  plan = Plan { first: stage(8, (1, 2), (2, 3)) }
  expect verdict_after(plan, 100, [Counts { minor: 3 }]) == :decided(:rejected)
  expect verdict_after(plan, 100, [Counts { major: 1, minor: 2 }]) == :decided(:accepted)
}
