import ./helpers { example_json, example_policy }

test "a plan is chosen by batch size and level" {
  policy = example_policy()
  expect policy.plan_for(each(1, 50), :normal).first.size == 8
  expect policy.plan_for(each(51, 500), :normal).first.size == 32
  expect policy.plan_for(each(501, 1_000_000_000), :normal).first.size == 50
  expect policy.plan_for(50, :reduced).first.size == 3
  expect policy.plan_for(50, :tightened).first.size == 13
}

// Reads the example policy with some of its text replaced.
fn edited(written: Str, instead: Str) -> Policy {
  expect example_json().contains(written)
  Policy.parse(example_json().replace(written, instead))
}

test "a batch that no row covers has no plan" {
  policy = edited(`"from": 51,`, `"from": 52,`)
  expect policy.plan_for(51, :normal) fails NoPlan { batch_size: 51 }
}

test "rows may come in any order" {
  var policy = example_policy()
  policy.table = policy.table.reversed()
  expect Policy.parse(json.encode(policy)).plan_for(50, :normal).first.size == 8
}

fn refusal(written: Str, instead: Str) -> Text {
  _ = edited(written, instead) catch e { return "{e}" }
  "it was accepted"
}

test "a policy that's ambiguous or mistyped is refused, with the place and the reason" {
  expect refusal(`"from": 51,`, `"from": 50,`) == `"table": two rows cover the same batch size`
  expect refusal(`, "to": 500`, "") == `"table": two rows cover the same batch size`
  expect refusal(`"to": 500`, `"to": 5`) == `"table[1]": from can't be above to`
  expect refusal(`"size": 3,`, `"size": 0,`) == `"table[0].reduced.first.size": must be at least 1`
  expect refusal(`"second"`, `"secnod"`)
    == `"table[1].normal": line 35: secnod isn't allowed here. Did you mean second?`
  expect refusal(`"stain": "minor"`, `"crack": "minor"`) == `"defects.*, line 5": appears twice`
  expect refusal(`"stain": "minor"`, `"stain": "slight"`)
    == `"defects.*, line 4": must be minor, major or critical`
  expect refusal(`"rejected": 2`, `"rejected": 6`)
    == `"switching.normal_to_tightened": rejected can't be more than of_last`
  expect refusal(`"accept": 8, "reject": 9`, `"accept": 9, "reject": 9`)
    == `"table[2].normal.second.minor": accept must be below reject`
  expect refusal(`"accept": 8, "reject": 9`, `"accept": 5, "reject": 6`)
    == `"table[2].normal": the second sample's limits count both samples, so they can't be below the first's`
  expect refusal(`"accept": 8, "reject": 9`, `"accept": 8, "reject": 10`)
    == `"table[2].normal": in this plan's last sample, each reject must be accept + 1`
}
