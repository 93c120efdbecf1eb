import ./helpers { example_policy }

// A sample whose first few pieces are cracked, which is a major defect.
fn sheet(examined: Positive, cracked: Size) -> SampleSheet {
  SampleSheet {
    examined,
    findings: List.filled_by(cracked, at => Finding { piece: at + 1, defect: "crack" }),
  }
}

fn batch(name: Str, size: Positive, take samples: List<SampleSheet>) -> Batch {
  Batch { name, size, samples }
}

test "after a poor run, the next batch gets the tightened plan" {
  poor = [batch("a", 50, [sheet(8, 1)]), batch("b", 50, [sheet(8, 1)]), batch("c", 50, [])]
  history = inspect_all(example_policy(), Standing {}, poor)
  expect history.reports.map(report => (report.level, report.inspection.verdict()))
    == [(:normal, :decided(:rejected)), (:normal, :decided(:rejected)), (:tightened, :sample(13))]
  expect history.standing == Standing { level: :tightened }
}

test "a batch that needs two samples is recorded once" {
  var standing = Standing {}, pending = batch("a", 500, [sheet(32, 1)])
  expect inspect(example_policy(), edit standing, pending).inspection.verdict() == :sample(32)

  // Piece 1 of the second sample isn't piece 1 of the first.
  pending.samples.push(sheet(32, 3))
  expect inspect(example_policy(), edit standing, pending).inspection.bad.major == 4
  expect standing.outcomes == [:rejected]
}

fn verdict_of(take samples: List<SampleSheet>) -> inspections.Verdict {
  var standing = Standing {}
  inspect(example_policy(), edit standing, batch("a", 500, samples)).inspection.verdict()
}

test "another bad piece on either sheet leaves a batch rejected" {
  expect verdict_of([sheet(32, 1), sheet(32, 3)]) == :decided(:rejected)
  expect verdict_of([sheet(32, 1), sheet(32, 4)]) == :decided(:rejected)
  expect verdict_of([sheet(32, 2), sheet(32, 3)]) == :decided(:rejected)

  // Once the first sheet rejects the batch by itself, the second has to be taken off its record.
  expect verdict_of([sheet(32, 3), sheet(32, 3)]) fails inspections.SampleError.already_decided
  expect verdict_of([sheet(32, 3)]) == :decided(:rejected)
}

// The level after one batch under reduced inspection, where the company allows a rejection.
fn level_after_stains(stained: Size) -> Level {
  var policy = example_policy()
  policy.switching.reduced_to_normal = switching.PoorRun { rejected: 2, of_last: 5 }
  findings = List.filled_by(stained, at => Finding { piece: at + 1, defect: "stain" })
  delivered = batch("a", 40, [SampleSheet { examined: 3, findings }])
  inspect_all(policy, Standing { level: :reduced }, [delivered]).standing.level
}

test "a rejected batch doesn't earn lighter inspection than a borderline one" {
  expect level_after_stains(2).strictness >= level_after_stains(1).strictness
}

fn refusal(batches: [Batch]) -> Text {
  _ = inspect_all(example_policy(), Standing {}, batches) catch e { return "{e}" }
  "it was accepted"
}

test "a record that doesn't follow the plan is refused" {
  expect refusal([batch("a", 50, [sheet(7, 0)])])
    == `batch "a": the plan asks for a sample of 8, not 7`
  expect refusal([batch("a", 50, [sheet(8, 1), sheet(8, 0)])])
    == `batch "a": the batch was already decided`
  expect refusal([batch("a", 50, [sheet(8, 9)])])
    == `batch "a": there's no piece 9 in a sample of 8`
  expect refusal([batch("a", 500, [sheet(32, 1)]), batch("b", 50, [sheet(8, 0)])])
    == `batch "b": its level isn't known until "a" is decided`
}

test "a batch that no row covers is refused, and leaves the standing alone" {
  var policy = example_policy(), standing = Standing { outcomes: [:rejected] }
  policy.table = policy.table.filter(row => row.from > 1)
  uncovered = batch("a", 50, [sheet(8, 1)])
  expect inspect(policy, edit standing, uncovered) fails policies.NoPlan { batch_size: 50 }
  expect standing == Standing { outcomes: [:rejected] }

  message = {
    _ = inspect_all(policy, standing, [uncovered])
    "it was accepted"
  } catch e {
    "{e}"
  }

  expect message == `batch "a": the table has no row for a batch of 50`
}

test "a sample with missing or misspelled findings isn't taken for a clean one" {
  expect parse_batches(`[{"name":"a","size":9,"samples":[{"examined":8}]}]`) fails json.Error { .. }
  expect parse_batches(
    `[{"name":"a","size":9,"samples":[{"examined":8,"finding":[]}]}]`
  ) fails json.Error { .. }
}
