import lots { Counts, Finding, Inspection, Policy, Standing }

const policy_json: [u8] = embed "../examples/policy.json"

test "the library example in README.md" {
  policy = Policy.parse(policy_json)
  var standing = Standing {}  // Keep one for each supplier. It starts at normal.

  plan = policy.plan_for(400, standing.level)
  var inspection = Inspection.new(plan, 400)
  expect inspection.verdict() == :sample(32)

  findings = [Finding { piece: 7, defect: "scratch" }, Finding { piece: 7, defect: "stain" }]
  inspection.add(lots.classify(policy.defects, 32, findings))
  expect inspection.verdict() == :decided(:accepted)
  if inspection.verdict() is :decided(outcome) { standing.record(policy.switching, outcome) }

  expect lots.acceptance(plan, 400, Counts { critical: 400 }).to_float() == 0.0
}
