#!/bin/sh
# Adds the library to another project, as README.md says to, and calls it from there.
set -eu

library=$(cd "$(dirname "$0")/.." && pwd)
work=$(mktemp -d)
trap 'rm -rf "$work"' EXIT

stet new "$work/caller" tool empty
cd "$work/caller"
stet add "$library" acme/lots
cp "$library/examples/policy.json" src/
cat > src/main.stet <<'END'
import acme/lots { Batch, Counts, Policy, Standing }

const policy_json: [u8] = embed "policy.json"

fn main() {
  policy = Policy.parse(policy_json)
  var standing = Standing {}
  report = lots.inspect(policy, edit standing, Batch { name: "a", size: 50 })
  chance = lots.acceptance(report.inspection.plan, 50, Counts { critical: 1 })
  Console.print("{report.inspection.verdict() == :sample(8)} {chance.to_float()}")
}
END

answer=$(stet run)
[ "$answer" = "true 0.84" ] || { echo "expected 'true 0.84', but got: $answer"; exit 1; }
