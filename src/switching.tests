const usual = Rules {
  reduced_to_normal: PoorRun { rejected: 1, of_last: 1 },
  normal_to_tightened: PoorRun { rejected: 2, of_last: 5 },
  tightened_to_normal: GoodRun { accepted_in_a_row: 5 },
  normal_to_reduced: GoodRun { accepted_in_a_row: 10 },
}

// In `outcomes`, A is an accepted batch, B a borderline one and R a rejected one.
fn level_after(level: Level, outcomes: Str, rules: Rules = usual) -> Level {
  var standing = Standing { level }
  for letter in outcomes.bytes {
    standing.record(rules, match letter {
      'A' => :accepted
      'B' => :accepted_borderline
      else => :rejected
    })
  }

  standing.level
}

test "two rejections in five batches tighten inspection" {
  expect level_after(:normal, "R") == :normal
  expect level_after(:normal, "RR") == :tightened
  expect level_after(:normal, "RAAAR") == :tightened
  expect level_after(:normal, "RAAAAR") == :normal
  expect level_after(:normal, "RAAAARR") == :tightened
}

test "it takes an unbroken run of acceptances to relax inspection" {
  expect level_after(:tightened, "AAAA") == :tightened
  expect level_after(:tightened, "AAAAA") == :normal
  expect level_after(:tightened, "AAAARAAAA") == :tightened
  expect level_after(:tightened, "AAAABAAAA") == :tightened
  expect level_after(:normal, "A".repeat(9)) == :normal
  expect level_after(:normal, "A".repeat(10)) == :reduced
}

test "a rejected or borderline batch ends reduced inspection" {
  expect level_after(:reduced, "AAA") == :reduced
  expect level_after(:reduced, each("AR", "AB")) == :normal
}

test "a company may allow a rejection under reduced inspection" {
  lenient = Rules { ..usual, reduced_to_normal: PoorRun { rejected: 2, of_last: 3 } }
  expect level_after(:reduced, each("R", "B", "RAAR", "BAAR"), lenient) == :reduced
  expect level_after(:reduced, each("RAR", "BAR", "RAB", "BB"), lenient) == :normal
}

test "batches from before a switch don't count toward the next one" {
  expect level_after(:tightened, "A".repeat(14)) == :normal
  expect level_after(:tightened, "A".repeat(15)) == :reduced
  expect level_after(:reduced, "RR") == :normal
  expect level_after(:reduced, "RRR") == :tightened
}
